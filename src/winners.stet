// The winners of finished experiments, and the running groups that each would disturb.
import ./asset_paths { folders_above }
import ./product { Entries, Entry, Experiment, Group, Product }
import ./register
import ./scopes { Scope, is_in_scope }
import ./terms { default_before, has_folder, in_scope, override_at, shows_through }

pub type Winner {
  pub readonly experiment: Size,
  pub readonly group: Group,
  pub readonly wishes: Entries,  // What it needs the defaults to become, with what it inherits.
  pub readonly folders: Set<Text>,

  // The paths of its files that are the same as the defaults'. These aren't among its wishes.
  pub readonly copies: List<Text>,

  // Nor are these, which are the paths in its experiment's `leave_out`, where a person chose
  // against it, and the untouched files in that experiment's `old_copies`.
  pub readonly skipped: Set<Text>,
}
  claim every path: Text { @folders.has(path) == has_folder(@wishes, path) }

pub fn Winner.wants_file(self, path: Str) -> Bool { @wishes.get(path) is some(:file(_)) }

pub fn Winner.would_change(self, product: Product, path: Str) -> Bool {
  @wishes.get(path) is some(wish) and wish != product.default_entry(path)
}

// Returns every path at which it wants a file, a folder or nothing.
pub fn Winner.paths(self) -> List<Text> {
  claim every path: Text {
    result.has(path) == (@wishes.has(path) or @folders.has(path))
  }

  @wishes.keys() + @folders.keys().filter(path => not @wishes.has(path))
}

// A running group, and the paths in its experiment's scope at which it would see a winner's
// promotion.
pub data Block { experiment: Size, group: Group, paths: List<Text> }

// Whether a winner's entry is a file with the same bytes as the default at this path. That doesn't
// count if a cleanup has begun to write it there.
pub spec fn is_copy(product: Product, experiment: Experiment, path: Str, entry: Entry?) -> Bool {
  entry is some(:file(digest))
    and product.defaults.get(path) == digest
    and not experiment.writing.has(path)
}

// Whether a winner's entry is a file that became an old copy after its experiment had finished.
spec fn is_untouched(experiment: Experiment, path: Str, entry: Entry?) -> Bool {
  opaque

  experiment.old_copies.get(path) is some(note) and entry == :file(note.sha256)
}

// Whether this is the winner that the register names, with all of its files and hidden paths apart
// from those that it skips. Each is either a copy or a wish.
pub spec fn is_winner_of(product: Product, winner: Winner) -> Bool {
  product.experiments.get(winner.experiment) is some(experiment)
    and experiment.stage is :finished(group, leave_out)
    and winner.group == group
    and every path: Text {
      winner.skipped.has(path)
          == (leave_out.has(path)
            or is_untouched(experiment, path, override_at(product.variants, group, path)))
        and winner.copies.has(path)
          == (not winner.skipped.has(path)
            and is_copy(product, experiment, path, override_at(product.variants, group, path)))
        and winner.wishes.get(path)
          == if winner.skipped.has(path) or winner.copies.has(path) {
            none
          } else {
            override_at(product.variants, group, path)
          }
    }
}

// Whether each entry in a `leave_out` keeps one of its winner's files or hidden paths from being
// promoted.
pub spec fn leaves_out_own_paths(product: Product) -> Bool {
  every experiment in product.experiments {
    if experiment.stage is :finished(group, leave_out) {
      every path in leave_out { override_at(product.variants, group, path) is not none }
    }
  }
}

pub fn check_leave_out(product: Product) {
  claim succeeds == leaves_out_own_paths(product)

  for experiment in product.experiments {
    :finished(group, leave_out) = experiment.stage else continue
    for path in leave_out {
      if product.override(group, path) is none {
        fail register.Invalid {
          message: "experiment \"{experiment.name}\" leaves out \"{path}\", "
            + "which isn't a path that its winner has or hides",
        }
      }
    }
  }
}

pub fn find_winners(product: Product) -> List<Winner> {
  claim every winner in result { is_winner_of(product, winner) }
  claim result.all_distinct(winner => winner.experiment)
  claim every at, experiment in product.experiments {
    if experiment.stage is :finished(_, _) {
      any winner in result { winner.experiment == at }
    }
  }

  var winners = List<Winner>()
  for at, experiment in product.experiments {
    invariant every winner in winners { winner.experiment < at and is_winner_of(product, winner) }

    :finished(group, leave_out) = experiment.stage else continue
    var wishes = product.overrides(group)
    skipped = leave_out.union(untouched_old_copies(wishes, experiment))
    wishes.retain((path, _) => not skipped.has(path))
    copies = remove_copies(edit wishes, product, experiment)
    folders = folders_above(wishes.keys().filter(path => wishes[path] is :file(_)))
    winners.push(Winner { experiment: at, group, wishes, folders, copies, skipped })
  }

  winners
}

fn untouched_old_copies(entries: Entries, experiment: Experiment) -> Set<Text> {
  claim every path: Text {
    result.has(path) == is_untouched(experiment, path, entries.get(path))
  }

  notes = experiment.old_copies
  Set.of(notes.keys().filter(path => entries.get(path) == :file(notes[path].sha256)))
}

// Returns the paths that it removes.
fn remove_copies(edit entries: Entries, product: Product, experiment: Experiment) -> List<Text> {
  claim every path: Text {
    result.has(path) == is_copy(product, experiment, path, (old entries).get(path))
      and entries.get(path) == if result.has(path) { none } else { (old entries).get(path) }
  }

  copies = entries.keys().filter(path => {
    entries[path] is :file(_)
      and entries[path] == product.default_entry(path)
      and not experiment.writing.has(path)
  })

  for path in copies { _ = entries.swap_remove(path) }
  copies
}

pub spec fn would_disturb(product: Product, winner: Winner) -> Bool {
  any path, wish in winner.wishes {
    wish != default_before(product.defaults, path) and shows_through(product, path)
  }
}

spec fn covers(product: Product, scope: Scope, group: Group, paths: [Text]) -> Bool {
  every path in paths {
    not in_scope(scope, path) or override_at(product.variants, group, path) is not none
  }
}

spec fn would_see(product: Product, winner: Winner, scope: Scope, group: Group, path: Str) -> Bool {
  winner.wishes.get(path) is some(wish)
    and in_scope(scope, path)
    and wish != default_before(product.defaults, path)
    and override_at(product.variants, group, path) is none
}

// Whether this is a running group, with just the paths at which it would see the promotion.
spec fn is_real_block(product: Product, winner: Winner, block: Block) -> Bool {
  product.experiments.get(block.experiment) is some(experiment)
    and experiment.stage is :running
    and experiment.groups.has(block.group)
    and block.paths.size > 0
    and every path: Text {
      block.paths.has(path) == would_see(product, winner, experiment.scope, block.group, path)
    }
}

spec fn accounts_for(
  product: Product,
  winner: Winner,
  blocks: [Block],
  at: Int,
  scope: Scope,
  groups: [Group],
) -> Bool {
  every group in groups {
    (any block in blocks { block.experiment == at and block.group == group })
      or every path: Text { not would_see(product, winner, scope, group, path) }
  }
}

// Whether these are all the running groups that would see the promotion, and no others.
pub spec fn are_blocks_of(product: Product, winner: Winner, blocks: [Block]) -> Bool {
  opaque

  (every block in blocks { is_real_block(product, winner, block) })
    and every at, experiment in product.experiments {
      if experiment.stage is :running {
        accounts_for(product, winner, blocks, at, experiment.scope, experiment.groups)
      }
    }
}

pub fn find_blocks(product: Product, winner: Winner) -> List<Block> {
  claim result.is_empty() == not would_disturb(product, winner)
  claim are_blocks_of(product, winner, result)

  changed = winner.wishes.keys().filter(path => winner.would_change(product, path))
  var blocks = List<Block>()
  for at, experiment in product.experiments {
    invariant blocks.is_empty() == every done in product.experiments[..at] {
      if done.stage is :running {
        every group in done.groups { covers(product, done.scope, group, changed) }
      }
    }

    invariant every block in blocks { is_real_block(product, winner, block) }
    invariant every earlier, done in product.experiments[..at] {
      if done.stage is :running {
        accounts_for(product, winner, blocks, earlier, done.scope, done.groups)
      }
    }

    if experiment.stage is not :running { continue }
    scope = experiment.scope
    spec was_empty = blocks.is_empty()
    for position, group in experiment.groups {
      invariant blocks.is_empty()
        == (was_empty
          and every done in experiment.groups[..position] { covers(product, scope, done, changed) })
      invariant every block in blocks { is_real_block(product, winner, block) }
      invariant accounts_for(product, winner, blocks, at, scope, experiment.groups[..position])
      invariant every earlier, done in product.experiments[..at] {
        if done.stage is :running {
          accounts_for(product, winner, blocks, earlier, done.scope, done.groups)
        }
      }

      paths =
        changed.filter(path => is_in_scope(scope, path) and product.override(group, path) is none)
      prove every path: Text {
        paths.has(path) == would_see(product, winner, scope, group, path)
      }

      if not paths.is_empty() { blocks.push(Block { experiment: at, group, paths }) }
    }
  }

  blocks
}
