// What a choice takes from the winners that lose it.
import ./asset_paths { is_below }
import ./clashes { disagree }
import ./product { Entries, Product }
import ./terms { conflict_at, default_before, has_file, has_folder, lies_below }
import ./winners { Winner }

// Who a person chose to have their way at a path.
pub type Side = winner(Winner) | defaults

// Whether the winner loses its path `own`, if this side has its way at `path`.
pub spec fn gives_up(product: Product, side: Side, winner: Winner, path: Str, own: Str) -> Bool {
  opaque

  match side {
    :winner(chosen) =>
      chosen.experiment != winner.experiment and gives_up_to_winner(chosen, winner, path, own)
    :defaults => gives_up_to_default(product, winner, path, own)
  }
}

// Returns the paths that the winner has to give up, for this side to have its way at `path`.
pub fn concessions(product: Product, side: Side, winner: Winner, path: Str) -> List<Text> {
  claim every own: Text {
    result.has(own) == gives_up(product, side, winner, path, own)
  }

  match side {
    :winner(chosen) if chosen.experiment == winner.experiment => []
    :winner(chosen) => concessions_to_winner(chosen, winner, path)
    :defaults => concessions_to_default(product, winner, path)
  }
}

// Whether the winner hides `own` to make room for its file at `path`.
spec fn makes_room(winner: Winner, path: Str, own: Str) -> Bool {
  has_file(winner.wishes, path)
    and winner.wishes.get(own) is some(:hidden)
    and lies_below(own, path)
}

fn hides_below_file(winner: Winner, path: Str, own: Str) -> Bool {
  claim result == makes_room(winner, path, own)

  winner.wants_file(path) and winner.wishes.get(own) is some(:hidden) and is_below(own, path)
}

// Whether `other` loses its path `own`, if `chosen` has its way at `path`. That's the path itself,
// any file below it if it's to be a file, and what was hidden to make room if it's to be a folder.
spec fn gives_up_to_winner(chosen: Winner, other: Winner, path: Str, own: Str) -> Bool {
  conflict_at(chosen.wishes, other.wishes, path)
    and other.wishes.has(own)
    and (own == path
      or if has_file(chosen.wishes, path) {
        has_file(other.wishes, own) and lies_below(own, path)
      } else {
        has_folder(chosen.wishes, path) and makes_room(other, path, own)
      })
}

fn concessions_to_winner(chosen: Winner, other: Winner, path: Str) -> List<Text> {
  claim every own: Text {
    result.has(own) == gives_up_to_winner(chosen, other, path, own)
  }

  // It's enough to settle the clash.
  claim every rest: Entries {
    if every own: Text {
      rest.get(own) == if result.has(own) { none } else { other.wishes.get(own) }
    } {
      not conflict_at(chosen.wishes, rest, path)
    }
  }

  if not disagree(chosen, other, path) { return [] }
  other.wishes.keys().filter(own => {
    own == path
      or if chosen.wants_file(path) {
        other.wants_file(own) and is_below(own, path)
      } else {
        chosen.folders.has(path) and hides_below_file(other, path, own)
      }
  })
}

// Whether the winner loses its path `own`, if the defaults stay as they are at `path`. It needn't
// have had a clash there.
spec fn gives_up_to_default(product: Product, winner: Winner, path: Str, own: Str) -> Bool {
  winner.wishes.get(path) is some(wish)
    and wish != default_before(product.defaults, path)
    and (own == path
      or (makes_room(winner, path, own)
        and any below, _ in product.defaults { lies_below(below, path) }))
}

fn concessions_to_default(product: Product, winner: Winner, path: Str) -> List<Text> {
  claim every own: Text {
    result.has(own) == gives_up_to_default(product, winner, path, own)
  }

  if not winner.would_change(product, path) { return [] }
  is_folder = product.defaults.any((below, _) => is_below(below, path))
  winner.wishes.keys().filter(own => {
    own == path or (is_folder and hides_below_file(winner, path, own))
  })
}
