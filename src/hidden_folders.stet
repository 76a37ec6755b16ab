// Finds the folders that a winner hides, whose files its promotion would leave in the defaults.
import ./asset_paths { folders_above }
import ./product { Group, Product }
import ./terms { lies_below, rank, sees_from_under, source_at }
import ./winners { Winner }

// A winner whose promotion was cut short has passed this test already, and any file that's now in
// its way came from that same cleanup.
pub spec fn is_resumed(product: Product, winner: Winner) -> Bool {
  product.experiments.get(winner.experiment) is some(experiment) and experiment.is_promoting
}

pub spec fn hides_folder_at(product: Product, winner: Winner, path: Str) -> Bool {
  opaque

  not is_resumed(product, winner) and winner.wishes.get(path) is some(:hidden) and any below: Text {
    lies_below(below, path) and sees_from_under(product, winner.group, path, below)
  }
}

// Returns the paths that the winner hides, and below which it still sees a file from the defaults
// or from a base of the hiding variant.
pub fn find_hidden_folders(product: Product, winner: Winner) -> List<Text> {
  claim every path: Text { result.has(path) == hides_folder_at(product, winner, path) }

  hidden = Set.of(winner.wishes.keys().filter(path => winner.wishes[path] is :hidden))
  if hidden.is_empty() or product.experiments[winner.experiment].is_promoting { return [] }

  // Few winners hide a folder of the defaults, and the others needn't go through them.
  var paths = product.overrides(winner.group).keys()
  if hidden.has_any(product.default_folders) { paths.append(product.defaults.keys()) }

  prove every path: Text, below: Text {
    if hidden.has(path)
        and lies_below(below, path)
        and sees_from_under(product, winner.group, path, below) {
      paths.has(below)
    }
  }

  var found = Set<Text>()
  for at, below in paths {
    invariant every path: Text {
      found.has(path)
        == (hidden.has(path) and any done in paths[..at] {
          lies_below(done, path) and sees_from_under(product, winner.group, path, done)
        })
    }

    found.extend(folders_showing(product, winner.group, hidden, below))
  }

  found.keys()
}

// Returns the `hidden` paths below which the group still sees this file.
fn folders_showing(product: Product, group: Group, hidden: Set<Text>, below: Str) -> List<Text> {
  claim every path: Text {
    result.has(path)
      == (hidden.has(path)
        and lies_below(below, path)
        and sees_from_under(product, group, path, below))
  }

  folders_above([below]).keys().filter(folder => {
    hidden.has(folder) and shows_from_under(product, group, folder, below)
  })
}

fn shows_from_under(product: Product, group: Group, folder: Str, below: Str) -> Bool {
  claim result == sees_from_under(product, group, folder, below)

  (product.override(group, below) else product.default_entry(below)) is :file(_)
    and source_rank(product, group, below) < source_rank(product, group, folder)
}

// Ranks the nearest variant that has or hides the path above its bases, and the defaults lowest.
fn source_rank(product: Product, group: Group, path: Str) -> Int {
  claim result == rank(source_at(product.variants, group, path))

  if product.find_override(group, path) is some(found) { found.source + 1 } else { 0 }
}
