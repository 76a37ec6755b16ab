// Finds the running groups that block a winner, and counts the winners that each experiment blocks.
import ./plan { Verdict }
import ./product { Group, Product }
import ./scopes { Scope, is_in_scope }
import ./terms { default_before, in_scope, override_at }
import ./winners { Winner }

// A running group, and the paths in its experiment's scope at which it would see a winner's
// promotion.
pub data Block { experiment: Size, group: Group, paths: List<Text> }

spec fn would_see(product: Product, winner: Winner, scope: Scope, group: Group, path: Str) -> Bool {
  winner.wishes.get(path) is some(wish)
    and in_scope(scope, path)
    and wish != default_before(product.defaults, path)
    and override_at(product.variants, group, path) is none
}

// Whether this is a running group, with just the paths at which it would see the promotion.
spec fn is_real_block(product: Product, winner: Winner, block: Block) -> Bool {
  product.experiments.get(block.experiment) is some(experiment)
    and experiment.stage is :running
    and experiment.groups.has(block.group)
    and block.paths.size > 0
    and every path: Text {
      block.paths.has(path) == would_see(product, winner, experiment.scope, block.group, path)
    }
}

spec fn accounts_for(
  product: Product,
  winner: Winner,
  blocks: [Block],
  at: Int,
  scope: Scope,
  groups: [Group],
) -> Bool {
  every group in groups {
    (any block in blocks { block.experiment == at and block.group == group })
      or every path: Text { not would_see(product, winner, scope, group, path) }
  }
}

// Whether these are all the running groups that would see the promotion, and no others.
pub spec fn are_blocks_of(product: Product, winner: Winner, blocks: [Block]) -> Bool {
  opaque

  (every block in blocks { is_real_block(product, winner, block) })
    and every at, experiment in product.experiments {
      if experiment.stage is :running {
        accounts_for(product, winner, blocks, at, experiment.scope, experiment.groups)
      }
    }
}

pub fn find_blocks(product: Product, winner: Winner) -> List<Block> {
  claim are_blocks_of(product, winner, result)

  changed = winner.wishes.keys().filter(path => winner.would_change(product, path))
  var blocks = List<Block>()
  for at, experiment in product.experiments {
    invariant every block in blocks { is_real_block(product, winner, block) }
    invariant every earlier, done in product.experiments[..at] {
      if done.stage is :running {
        accounts_for(product, winner, blocks, earlier, done.scope, done.groups)
      }
    }

    if experiment.stage is not :running { continue }
    scope = experiment.scope
    for position, group in experiment.groups {
      invariant every block in blocks { is_real_block(product, winner, block) }
      invariant accounts_for(product, winner, blocks, at, scope, experiment.groups[..position])
      invariant every earlier, done in product.experiments[..at] {
        if done.stage is :running {
          accounts_for(product, winner, blocks, earlier, done.scope, done.groups)
        }
      }

      paths =
        changed.filter(path => is_in_scope(scope, path) and product.override(group, path) is none)
      prove every path: Text {
        paths.has(path) == would_see(product, winner, scope, group, path)
      }

      if not paths.is_empty() { blocks.push(Block { experiment: at, group, paths }) }
    }
  }

  blocks
}

// A running experiment, and how many winners it blocks. `alone` counts those that nothing else
// holds back.
pub data Blocker { experiment: Size, winners: Int = 0, alone: Int = 0 }

spec fn is_blocked_by(verdict: Verdict, experiment: Size) -> Bool {
  any block in verdict.blocks { block.experiment == experiment }
}

spec fn only_waits_for(verdict: Verdict, experiment: Size) -> Bool {
  is_blocked_by(verdict, experiment)
    and verdict.is_safe_if_unblocked()
    and every block in verdict.blocks { block.experiment == experiment }
}

spec fn is_count_of(verdicts: [Verdict], blocker: Blocker) -> Bool {
  blocker.winners == verdicts.count(verdict => is_blocked_by(verdict, blocker.experiment))
    and blocker.alone == verdicts.count(verdict => only_waits_for(verdict, blocker.experiment))
}

// Returns the experiments that block a winner. Those that block most come first, and ties are in
// the register's order.
pub fn find_blockers(verdicts: [Verdict]) -> List<Blocker> {
  claim every blocker in result { blocker.winners > 0 and is_count_of(verdicts, blocker) }
  claim result.all_distinct(blocker => blocker.experiment)
  claim every at in 1..result.size {
    result[at - 1].winners > result[at].winners
      or (result[at - 1].winners == result[at].winners
        and result[at - 1].experiment < result[at].experiment)
  }

  claim every verdict in verdicts {
    every block in verdict.blocks {
      any blocker in result { blocker.experiment == block.experiment }
    }
  }

  var blockers = Map<Size, Blocker>()
  for at, verdict in verdicts {
    invariant every experiment, blocker in blockers {
      blocker.experiment == experiment and blocker.winners > 0
    }

    invariant every experiment: Size {
      is_count_of(verdicts[..at], blockers.get(experiment) else Blocker { experiment })
    }

    invariant every done in verdicts[..at] {
      every block in done.blocks { blockers.has(block.experiment) }
    }

    count_winner(edit blockers, verdict)
  }

  blockers.values().sorted_by(blocker => (-blocker.winners, blocker.experiment))
}

fn count_winner(edit blockers: Map<Size, Blocker>, verdict: Verdict) {
  claim every experiment: Size {
    if is_blocked_by(verdict, experiment) {
      blockers.get(experiment) is some(now)
        and counts_one_more(
          (old blockers).get(experiment) else Blocker { experiment },
          now,
          only_waits_for(verdict, experiment),
        )
    } else {
      blockers.get(experiment) == (old blockers).get(experiment)
    }
  }

  experiments = Set.of(verdict.blocks.map(block => block.experiment))
  is_alone = experiments.size == 1 and verdict.is_safe_if_unblocked()
  prove every experiment in experiments { is_alone == only_waits_for(verdict, experiment) }
  for experiment in experiments {
    edit blocker = blockers.get_or_insert(experiment, Blocker { experiment })
    blocker.winners += 1
    if is_alone { blocker.alone += 1 }
  }
}

spec fn counts_one_more(was: Blocker, now: Blocker, is_alone: Bool) -> Bool {
  now.experiment == was.experiment
    and now.winners == was.winners + 1
    and now.alone == was.alone + if is_alone { 1 } else { 0 }
}
