// The winners of finished experiments, and the running groups that each would disturb.
import ./asset_paths { folders_above }
import ./product { Entries, Group, Product }

pub data Winner {
  experiment: Size,
  group: Group,
  wishes: Entries,     // What it needs the defaults to become, including what it inherits.
  folders: Set<Text>,  // The folders that its files are in.
}

pub fn Winner.wants_file(self, path: Str) -> Bool { @wishes.get(path) is some(:file(_)) }

// Returns every path at which it wants a file, a folder or nothing.
pub fn Winner.paths(self) -> List<Text> {
  @wishes.keys() + @folders.keys().filter(path => not @wishes.has(path))
}

// A running group, and the paths at which it would see a winner's promotion.
pub data Block { experiment: Size, group: Group, paths: List<Text> }

pub fn find_winners(product: Product) -> List<Winner> {
  var winners = List<Winner>()
  for at, experiment in product.experiments {
    :finished(group, left_out) = experiment.stage else continue
    var wishes = product.overrides(group)
    wishes.retain((path, _) => not left_out.has(path))
    folders = folders_above(wishes.keys().filter(path => wishes[path] is :file(_)))
    winners.push(Winner { experiment: at, group, wishes, folders })
  }

  winners
}

pub fn find_blocks(product: Product, winner: Winner) -> List<Block> {
  changed = winner.wishes.keys().filter(path => winner.wishes[path] != product.default_entry(path))
  var blocks = List<Block>()
  for at, experiment in product.experiments {
    if experiment.stage is not :running { continue }
    for group in experiment.groups {
      paths = changed.filter(path => product.override(group, path) is none)
      if not paths.is_empty() { blocks.push(Block { experiment: at, group, paths }) }
    }
  }

  blocks
}
