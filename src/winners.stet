// The winners of finished experiments, and the running groups that each would disturb.
import ./product { Entries, Group, Product }

// `wishes` is what the winner needs the defaults to become, including what it inherits.
pub data Winner { experiment: Size, group: Group, wishes: Entries }

// A running group, and the paths at which it would see a winner's promotion.
pub data Block { experiment: Size, group: Group, paths: List<Text> }

pub fn find_winners(product: Product) -> List<Winner> {
  var winners = List<Winner>()
  for at, experiment in product.experiments {
    :finished(group) = experiment.stage else continue
    winners.push(Winner { experiment: at, group, wishes: product.overrides(group) })
  }

  winners
}

pub fn find_blocks(product: Product, winner: Winner) -> List<Block> {
  changed = winner.wishes.keys().filter(path => winner.wishes[path] != product.default_entry(path))
  var blocks = List<Block>()
  for at, experiment in product.experiments {
    if experiment.stage is not :running { continue }
    for group in experiment.groups {
      paths = changed.filter(path => product.override(group, path) is none)
      if not paths.is_empty() { blocks.push(Block { experiment: at, group, paths }) }
    }
  }

  blocks
}
