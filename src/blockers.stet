// Counts the winners that each running experiment blocks.
import ./plan { Verdict }

// `alone` counts those that nothing else holds back.
pub data Blocker { experiment: Size, winners: Int = 0, alone: Int = 0 }

spec fn is_blocked_by(verdict: Verdict, experiment: Size) -> Bool {
  any block in verdict.blocks { block.experiment == experiment }
}

spec fn only_waits_for(verdict: Verdict, experiment: Size) -> Bool {
  is_blocked_by(verdict, experiment)
    and verdict.is_safe_if_unblocked()
    and every block in verdict.blocks { block.experiment == experiment }
}

spec fn is_count_of(verdicts: [Verdict], blocker: Blocker) -> Bool {
  blocker.winners == verdicts.count(verdict => is_blocked_by(verdict, blocker.experiment))
    and blocker.alone == verdicts.count(verdict => only_waits_for(verdict, blocker.experiment))
}

// Returns the experiments that block a winner. Those that block most come first, and ties are in
// the register's order.
pub fn find_blockers(verdicts: [Verdict]) -> List<Blocker> {
  claim every blocker in result { blocker.winners > 0 and is_count_of(verdicts, blocker) }
  claim result.all_distinct(blocker => blocker.experiment)
  claim every at in 1..result.size {
    result[at - 1].winners > result[at].winners
      or (result[at - 1].winners == result[at].winners
        and result[at - 1].experiment < result[at].experiment)
  }

  claim every verdict in verdicts {
    every block in verdict.blocks {
      any blocker in result { blocker.experiment == block.experiment }
    }
  }

  var blockers = Map<Size, Blocker>()
  for at, verdict in verdicts {
    invariant every experiment, blocker in blockers {
      blocker.experiment == experiment and blocker.winners > 0
    }

    invariant every experiment: Size {
      is_count_of(verdicts[..at], blockers.get(experiment) else Blocker { experiment })
    }

    invariant every done in verdicts[..at] {
      every block in done.blocks { blockers.has(block.experiment) }
    }

    count_winner(edit blockers, verdict)
  }

  blockers.values().sorted_by(blocker => (-blocker.winners, blocker.experiment))
}

fn count_winner(edit blockers: Map<Size, Blocker>, verdict: Verdict) {
  claim every experiment: Size {
    if is_blocked_by(verdict, experiment) {
      blockers.get(experiment) is some(now)
        and counts_one_more(
          (old blockers).get(experiment) else Blocker { experiment },
          now,
          only_waits_for(verdict, experiment),
        )
    } else {
      blockers.get(experiment) == (old blockers).get(experiment)
    }
  }

  experiments = Set.of(verdict.blocks.map(block => block.experiment))
  is_alone = experiments.size == 1 and verdict.is_safe_if_unblocked()
  prove every experiment in experiments { is_alone == only_waits_for(verdict, experiment) }
  for experiment in experiments {
    edit blocker = blockers.get_or_insert(experiment, Blocker { experiment })
    blocker.winners += 1
    if is_alone { blocker.alone += 1 }
  }
}

spec fn counts_one_more(was: Blocker, now: Blocker, is_alone: Bool) -> Bool {
  now.experiment == was.experiment
    and now.winners == was.winners + 1
    and now.alone == was.alone + if is_alone { 1 } else { 0 }
}
