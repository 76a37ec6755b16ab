// The winners of finished experiments, and what each asks of the defaults.
import ./asset_paths { folders_above }
import ./product { Entries, Entry, Experiment, Group, Product }
import ./terms { has_folder, override_at }

pub type Winner {
  pub readonly experiment: Size,
  pub readonly group: Group,
  pub readonly wishes: Entries,  // What it needs the defaults to become, with what it inherits.
  pub readonly folders: Set<Text>,

  // The paths of its files that are the same as the defaults'. These aren't among its wishes.
  pub readonly copies: List<Text>,

  // Nor are these, which are the paths in its experiment's `leave_out`, where a person chose
  // against it, and the untouched files in that experiment's `old_copies`.
  pub readonly skipped: Set<Text>,
}
  claim every path: Text { @folders.has(path) == has_folder(@wishes, path) }

pub fn Winner.wants_file(self, path: Str) -> Bool { @wishes.get(path) is some(:file(_)) }

pub fn Winner.would_change(self, product: Product, path: Str) -> Bool {
  @wishes.get(path) is some(wish) and wish != product.default_entry(path)
}

// Returns every path at which it wants a file, a folder or nothing.
pub fn Winner.paths(self) -> List<Text> {
  claim every path: Text {
    result.has(path) == (@wishes.has(path) or @folders.has(path))
  }

  @wishes.keys() + @folders.keys().filter(path => not @wishes.has(path))
}

// Whether a winner's entry is a file with the same bytes as the default at this path. That doesn't
// count if a cleanup has begun to write it there.
pub spec fn is_copy(product: Product, experiment: Experiment, path: Str, entry: Entry?) -> Bool {
  entry is some(:file(digest))
    and product.defaults.get(path) == digest
    and not experiment.writing.has(path)
}

// Whether a winner's entry is a file that became an old copy after its experiment had finished.
spec fn is_untouched(experiment: Experiment, path: Str, entry: Entry?) -> Bool {
  opaque

  experiment.old_copies.get(path) is some(note) and entry == :file(note.sha256)
}

// Whether this is the winner that the register names, with all of its files and hidden paths apart
// from those that it skips. Each is either a copy or a wish.
pub spec fn is_winner_of(product: Product, winner: Winner) -> Bool {
  product.experiments.get(winner.experiment) is some(experiment)
    and experiment.stage is :finished(group, leave_out)
    and winner.group == group
    and every path: Text {
      winner.skipped.has(path)
          == (leave_out.has(path)
            or is_untouched(experiment, path, override_at(product.variants, group, path)))
        and winner.copies.has(path)
          == (not winner.skipped.has(path)
            and is_copy(product, experiment, path, override_at(product.variants, group, path)))
        and winner.wishes.get(path)
          == if winner.skipped.has(path) or winner.copies.has(path) {
            none
          } else {
            override_at(product.variants, group, path)
          }
    }
}

pub fn find_winners(product: Product) -> List<Winner> {
  claim every winner in result { is_winner_of(product, winner) }
  claim result.all_distinct(winner => winner.experiment)
  claim every at, experiment in product.experiments {
    if experiment.stage is :finished(_, _) {
      any winner in result { winner.experiment == at }
    }
  }

  var winners = List<Winner>()
  for at, experiment in product.experiments {
    invariant every winner in winners { winner.experiment < at and is_winner_of(product, winner) }

    :finished(group, leave_out) = experiment.stage else continue
    var wishes = product.overrides(group)
    skipped = leave_out.union(untouched_old_copies(wishes, experiment))
    wishes.retain((path, _) => not skipped.has(path))
    copies = remove_copies(edit wishes, product, experiment)
    folders = folders_above(wishes.keys().filter(path => wishes[path] is :file(_)))
    winner = Winner { experiment: at, group, wishes, folders, copies, skipped }

    // Without this step, the invariant takes a long search.
    prove is_winner_of(product, winner)
    winners.push(winner)
  }

  winners
}

fn untouched_old_copies(entries: Entries, experiment: Experiment) -> Set<Text> {
  claim every path: Text {
    result.has(path) == is_untouched(experiment, path, entries.get(path))
  }

  notes = experiment.old_copies
  Set.of(notes.keys().filter(path => entries.get(path) == :file(notes[path].sha256)))
}

// Returns the paths that it removes.
fn remove_copies(edit entries: Entries, product: Product, experiment: Experiment) -> List<Text> {
  claim every path: Text {
    result.has(path) == is_copy(product, experiment, path, (old entries).get(path))
      and entries.get(path) == if result.has(path) { none } else { (old entries).get(path) }
  }

  copies = entries.keys().filter(path => {
    entries[path] is :file(_)
      and entries[path] == product.default_entry(path)
      and not experiment.writing.has(path)
  })

  for path in copies { _ = entries.swap_remove(path) }
  copies
}
