// Paths at which winners can't all have their way. Besides wanting different contents, they may
// want a file and a folder of the same name, which a group can see but no one folder can hold.
import ./asset_paths { is_below }
import ./product { Entries, Entry, Product }
import ./terms {
  conflict_at, default_before, has_file, has_folder, lies_below, misfit_at, old_copy_at,
}
import ./winners { Winner }

// What a winner wants at one path.
data Stance { wish: Entry?, has_folder: Bool }

fn stance_at(winner: Winner, path: Str) -> Stance {
  Stance { wish: winner.wishes.get(path), has_folder: winner.folders.has(path) }
}

fn Stance.opposes(self, other: Stance) -> Bool {
  (@wish is not none and other.wish is not none and @wish != other.wish)
    or (@wish is some(:file(_)) and other.has_folder)
    or (@has_folder and other.wish is some(:file(_)))
}

fn disagree(one: Winner, other: Winner, path: Str) -> Bool {
  claim result == conflict_at(one.wishes, other.wishes, path)

  stance_at(one, path).opposes(stance_at(other, path))
}

pub spec fn differ(one: Winner, other: Winner) -> Bool {
  any path, wish in one.wishes {
    other.wishes.get(path) is some(rival_wish) and wish != rival_wish
  }
}

pub spec fn has_rival_at(winner: Winner, winners: [Winner], path: Str) -> Bool {
  any other in winners {
    other.experiment != winner.experiment and conflict_at(winner.wishes, other.wishes, path)
  }
}

// For each path, the experiments whose winners take each stance there. Winners that agree, as those
// on one base do, then count as one rival.
type Sides = Map<Text, Map<Stance, List<Size>>>

spec fn lists(sides: Sides, path: Str, stance: Stance, experiment: Size) -> Bool {
  sides.get(path) is some(stances)
    and stances.get(stance) is some(experiments)
    and experiments.has(experiment)
}

spec fn takes(winner: Winner, path: Str, stance: Stance, experiment: Size) -> Bool {
  winner.experiment == experiment
    and (winner.wishes.has(path) or winner.folders.has(path))
    and stance == stance_at(winner, path)
}

spec fn are_sides_of(winners: [Winner], sides: Sides) -> Bool {
  every path: Text, stance: Stance, experiment: Size {
    lists(sides, path, stance, experiment)
      == any winner in winners { takes(winner, path, stance, experiment) }
  }
}

fn find_sides(winners: [Winner]) -> Sides {
  claim are_sides_of(winners, result)

  var sides = Sides()
  for at, winner in winners {
    invariant are_sides_of(winners[..at], sides)

    add_stances(edit sides, winner)
  }

  sides
}

fn add_stances(edit sides: Sides, winner: Winner) {
  claim every path: Text, stance: Stance, experiment: Size {
    lists(sides, path, stance, experiment)
      == (lists(old sides, path, stance, experiment) or takes(winner, path, stance, experiment))
  }

  paths = winner.paths()
  for at, own in paths {
    invariant every path: Text, stance: Stance, experiment: Size {
      lists(sides, path, stance, experiment)
        == (lists(old sides, path, stance, experiment)
          or (paths[..at].has(path) and takes(winner, path, stance, experiment)))
    }

    edit stances = sides.get_or_insert(own, Map())
    stances.get_or_insert(stance_at(winner, own), []).push(winner.experiment)
  }
}

// Returns, for each winner, the paths at which it disagrees with another.
pub fn find_clashes(winners: [Winner]) -> List<List<Text>> {
  claim result.size == winners.size
  claim every at, winner in winners {
    every path: Text { result[at].has(path) == has_rival_at(winner, winners, path) }
  }

  claim every at, winner in winners {
    every other in winners {
      if other.experiment != winner.experiment and differ(winner, other) {
        not result[at].is_empty()
      }
    }
  }

  sides = find_sides(winners)
  winners.map(winner => clashes_of(sides, winner))
}

fn clashes_of(sides: Sides, winner: Winner) -> List<Text> {
  claim every winners: List<Winner> {
    if are_sides_of(winners, sides) {
      every path: Text { result.has(path) == has_rival_at(winner, winners, path) }
    }
  }

  claim every winners: List<Winner> {
    if are_sides_of(winners, sides) {
      every other in winners {
        if other.experiment != winner.experiment and differ(winner, other) { not result.is_empty() }
      }
    }
  }

  winner.paths().filter(path => is_opposed(sides, winner, path))
}

fn is_opposed(sides: Sides, winner: Winner, path: Str) -> Bool {
  claim every winners: List<Winner> {
    if are_sides_of(winners, sides) { result == has_rival_at(winner, winners, path) }
  }

  own = stance_at(winner, path)
  prove every winners: List<Winner> {
    if are_sides_of(winners, sides) {
      every other in winners {
        if conflict_at(winner.wishes, other.wishes, path) {
          takes(other, path, stance_at(other, path), other.experiment)
            and lists(sides, path, stance_at(other, path), other.experiment)
            and own.opposes(stance_at(other, path))
        }
      }
    }
  }

  sides[path].any((stance, experiments) => {
    own.opposes(stance) and experiments.any(other => other != winner.experiment)
  })
}

// Whether the winner's file at this path is an old copy that nobody has chosen to bring back.
pub spec fn is_unchosen_old_copy(product: Product, winner: Winner, path: Str) -> Bool {
  opaque

  old_copy_at(product.variants, winner.group, path) is some(note)
    and product.experiments.get(winner.experiment) is some(experiment)
    and experiment.restore.get(path) != note.sha256
}

// Whether the winner would change the defaults at a path that was promoted while its test ran or
// while it waited with a copy, or would change them back to an old copy.
pub spec fn reverses_at(product: Product, winner: Winner, path: Str) -> Bool {
  product.experiments.get(winner.experiment) is some(experiment)
    and (experiment.overtaken.has(path)
      or experiment.old_copies.has(path)
      or is_unchosen_old_copy(product, winner, path))
    and winner.wishes.get(path) is some(wish)
    and wish != default_before(product.defaults, path)
}

// Returns the paths at which the winner clashes with an earlier promotion.
pub fn find_reversals(product: Product, winner: Winner) -> List<Text> {
  claim every path: Text { result.has(path) == reverses_at(product, winner, path) }

  experiment = product.experiments[winner.experiment]
  var paths = product.noted_paths(winner.group)
  paths.extend(experiment.overtaken.keys() + experiment.old_copies.keys())
  prove every path: Text {
    if reverses_at(product, winner, path) { paths.has(path) }
  }

  paths.keys().filter(path => {
    winner.would_change(product, path) and earlier_promotion(product, winner, path) is not none
  })
}

// Returns the experiment whose promotion at this path the winner may not undo without a choice.
pub fn earlier_promotion(product: Product, winner: Winner, path: Str) -> Text? {
  claim product.experiments.get(winner.experiment) is some(own)
    and (result is not none)
      == (own.overtaken.has(path)
        or own.old_copies.has(path)
        or is_unchosen_old_copy(product, winner, path))

  experiment = product.experiments[winner.experiment]
  if product.old_copy(winner.group, path) is some(note)
      and experiment.restore.get(path) != note.sha256 {
    return note.replaced_by
  }

  if experiment.old_copies.get(path) is some(note) { return note.replaced_by }
  experiment.overtaken.get(path)
}

// Whether the winner hides `own` to make room for its file at `path`.
spec fn makes_room(winner: Winner, path: Str, own: Str) -> Bool {
  has_file(winner.wishes, path)
    and winner.wishes.get(own) is some(:hidden)
    and lies_below(own, path)
}

fn hides_below_file(winner: Winner, path: Str, own: Str) -> Bool {
  claim result == makes_room(winner, path, own)

  winner.wants_file(path) and winner.wishes.get(own) is some(:hidden) and is_below(own, path)
}

// Whether `other` loses its path `own`, if `chosen` has its way at `path`. That's the path itself,
// any file below it if it's to be a file, and what was hidden to make room if it's to be a folder.
pub spec fn gives_up(chosen: Winner, other: Winner, path: Str, own: Str) -> Bool {
  conflict_at(chosen.wishes, other.wishes, path)
    and other.wishes.has(own)
    and (own == path
      or if has_file(chosen.wishes, path) {
        has_file(other.wishes, own) and lies_below(own, path)
      } else {
        has_folder(chosen.wishes, path) and makes_room(other, path, own)
      })
}

// Returns the paths that `other` has to give up, for `chosen` to have its way at `path`.
pub fn concessions(chosen: Winner, other: Winner, path: Str) -> List<Text> {
  claim every own: Text { result.has(own) == gives_up(chosen, other, path, own) }

  // It's enough to settle the clash.
  claim every rest: Entries {
    if every own: Text {
      rest.get(own) == if result.has(own) { none } else { other.wishes.get(own) }
    } {
      not conflict_at(chosen.wishes, rest, path)
    }
  }

  if not disagree(chosen, other, path) { return [] }
  other.wishes.keys().filter(own => {
    own == path
      or if chosen.wants_file(path) {
        other.wants_file(own) and is_below(own, path)
      } else {
        chosen.folders.has(path) and hides_below_file(other, path, own)
      }
  })
}

// Whether the winner loses its path `own`, if the defaults stay as they are at `path`.
pub spec fn gives_up_to_default(product: Product, winner: Winner, path: Str, own: Str) -> Bool {
  winner.wishes.get(path) is some(wish)
    and wish != default_before(product.defaults, path)
    and (own == path
      or (makes_room(winner, path, own)
        and any below, _ in product.defaults { lies_below(below, path) }))
}

pub fn concessions_to_default(product: Product, winner: Winner, path: Str) -> List<Text> {
  claim every own: Text {
    result.has(own) == gives_up_to_default(product, winner, path, own)
  }

  if not winner.would_change(product, path) { return [] }
  is_folder = product.defaults.any((below, _) => is_below(below, path))
  winner.wishes.keys().filter(own => {
    own == path or (is_folder and hides_below_file(winner, path, own))
  })
}

// Returns the paths that this winner alone would make both a file and a folder in the defaults.
pub fn find_misfits(product: Product, default_folders: Set<Text>, winner: Winner) -> List<Text> {
  proved require every folder: Text {
    default_folders.has(folder) == any path, _ in product.defaults { lies_below(path, folder) }
  }

  claim every path: Text {
    result.has(path) == misfit_at(product.defaults, winner.wishes, path)
  }

  winner.paths().filter(path => {
    if not is_file_after(product, winner, path) { return false }
    if winner.folders.has(path) { return true }
    default_folders.has(path) and product.defaults.any((below, _) => {
      is_below(below, path) and is_file_after(product, winner, below)
    })
  })
}

fn is_file_after(product: Product, winner: Winner, path: Str) -> Bool {
  (winner.wishes.get(path) else product.default_entry(path)) is :file(_)
}
