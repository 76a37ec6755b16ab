// Paths at which winners can't all have their way. Besides wanting different contents, they may
// want a file and a folder of the same name, which a group can see but no one folder can hold.
import ./asset_paths { is_below }
import ./product { Entries, Product }
import ./terms { conflict_at, has_file, lies_below, misfit_at }
import ./winners { Winner }

pub fn disagree(one: Winner, other: Winner, path: Str) -> Bool {
  claim result == conflict_at(one.wishes, other.wishes, path)

  if one.wishes.get(path) is some(wish) and other.wishes.get(path) is some(rival_wish) {
    if wish != rival_wish { return true }
  }

  (one.wants_file(path) and other.folders.has(path))
    or (one.folders.has(path) and other.wants_file(path))
}

pub spec fn differ(one: Winner, other: Winner) -> Bool {
  any path, wish in one.wishes {
    other.wishes.get(path) is some(rival_wish) and wish != rival_wish
  }
}

pub spec fn has_rival_at(winner: Winner, winners: [Winner], path: Str) -> Bool {
  any other in winners {
    other.experiment != winner.experiment and conflict_at(winner.wishes, other.wishes, path)
  }
}

// Returns the paths at which this winner disagrees with another.
pub fn find_clashes(winner: Winner, winners: [Winner]) -> List<Text> {
  claim every path: Text { result.has(path) == has_rival_at(winner, winners, path) }
  claim every other in winners {
    if other.experiment != winner.experiment and differ(winner, other) { not result.is_empty() }
  }

  winner.paths().filter(path => {
    winners.any(other => other.experiment != winner.experiment and disagree(winner, other, path))
  })
}

// Whether `other` loses its path `own`, if `chosen` has its way at `path`. That's the path itself,
// and any file below it if it's to be a file.
pub spec fn gives_up(chosen: Winner, other: Winner, path: Str, own: Str) -> Bool {
  conflict_at(chosen.wishes, other.wishes, path)
    and other.wishes.has(own)
    and (own == path
      or (has_file(chosen.wishes, path) and has_file(other.wishes, own) and lies_below(own, path)))
}

// Returns the paths that `other` has to give up, for `chosen` to have its way at `path`.
pub fn concessions(chosen: Winner, other: Winner, path: Str) -> List<Text> {
  claim every own: Text { result.has(own) == gives_up(chosen, other, path, own) }

  // It's enough to settle the clash.
  claim every rest: Entries {
    if every own: Text {
      rest.get(own) == if result.has(own) { none } else { other.wishes.get(own) }
    } {
      not conflict_at(chosen.wishes, rest, path)
    }
  }

  if not disagree(chosen, other, path) { return [] }
  other.wishes.keys().filter(own => {
    own == path or (chosen.wants_file(path) and other.wants_file(own) and is_below(own, path))
  })
}

// Returns the paths that this winner alone would make both a file and a folder in the defaults.
pub fn find_misfits(product: Product, default_folders: Set<Text>, winner: Winner) -> List<Text> {
  proved require every folder: Text {
    default_folders.has(folder) == any path, _ in product.defaults { lies_below(path, folder) }
  }

  claim every path: Text {
    result.has(path) == misfit_at(product.defaults, winner.wishes, path)
  }

  winner.paths().filter(path => {
    if not is_file_after(product, winner, path) { return false }
    if winner.folders.has(path) { return true }
    default_folders.has(path) and product.defaults.any((below, _) => {
      is_below(below, path) and is_file_after(product, winner, below)
    })
  })
}

fn is_file_after(product: Product, winner: Winner, path: Str) -> Bool {
  (winner.wishes.get(path) else product.default_entry(path)) is :file(_)
}
