// The winners of finished experiments, and the running groups that each would disturb.
import ./asset_paths { folders_above }
import ./product { Entries, Group, Product }
import ./terms { default_before, has_folder, override_at, shows_through }

pub type Winner {
  pub readonly experiment: Size,
  pub readonly group: Group,
  pub readonly wishes: Entries,  // What it needs the defaults to become, with what it inherits.
  pub readonly folders: Set<Text>,
}
  claim every path: Text { @folders.has(path) == has_folder(@wishes, path) }

pub fn Winner.wants_file(self, path: Str) -> Bool { @wishes.get(path) is some(:file(_)) }

// Returns every path at which it wants a file, a folder or nothing.
pub fn Winner.paths(self) -> List<Text> {
  claim every path: Text {
    result.has(path) == (@wishes.has(path) or @folders.has(path))
  }

  @wishes.keys() + @folders.keys().filter(path => not @wishes.has(path))
}

// A running group, and the paths at which it would see a winner's promotion.
pub data Block { experiment: Size, group: Group, paths: List<Text> }

// Whether this is the winner that the register names, with all of its files and hidden paths apart
// from those that a person chose against.
pub spec fn is_winner_of(product: Product, winner: Winner) -> Bool {
  product.experiments.get(winner.experiment) is some(experiment)
    and experiment.stage is :finished(group, left_out)
    and winner.group == group
    and every path: Text {
      winner.wishes.get(path)
        == if left_out.has(path) { none } else { override_at(product.variants, group, path) }
    }
}

pub fn find_winners(product: Product) -> List<Winner> {
  claim every winner in result { is_winner_of(product, winner) }
  claim result.all_distinct(winner => winner.experiment)
  claim every at, experiment in product.experiments {
    if experiment.stage is :finished(_, _) {
      any winner in result { winner.experiment == at }
    }
  }

  var winners = List<Winner>()
  for at, experiment in product.experiments {
    invariant every winner in winners { winner.experiment < at and is_winner_of(product, winner) }

    :finished(group, left_out) = experiment.stage else continue
    var wishes = product.overrides(group)
    wishes.retain((path, _) => not left_out.has(path))
    folders = folders_above(wishes.keys().filter(path => wishes[path] is :file(_)))
    winners.push(Winner { experiment: at, group, wishes, folders })
  }

  winners
}

pub spec fn would_disturb(product: Product, winner: Winner) -> Bool {
  any path, wish in winner.wishes {
    wish != default_before(product.defaults, path) and shows_through(product, path)
  }
}

spec fn covers(product: Product, group: Group, paths: [Text]) -> Bool {
  every path in paths { override_at(product.variants, group, path) is not none }
}

pub fn find_blocks(product: Product, winner: Winner) -> List<Block> {
  claim result.is_empty() == not would_disturb(product, winner)

  changed = winner.wishes.keys().filter(path => winner.wishes[path] != product.default_entry(path))
  var blocks = List<Block>()
  for at, experiment in product.experiments {
    invariant blocks.is_empty() == every done in product.experiments[..at] {
      if done.stage is :running {
        every group in done.groups { covers(product, group, changed) }
      }
    }

    if experiment.stage is not :running { continue }
    spec was_empty = blocks.is_empty()
    for position, group in experiment.groups {
      invariant blocks.is_empty()
        == (was_empty
          and every done in experiment.groups[..position] { covers(product, done, changed) })

      paths = changed.filter(path => product.override(group, path) is none)
      if not paths.is_empty() { blocks.push(Block { experiment: at, group, paths }) }
    }
  }

  blocks
}
