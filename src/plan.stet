// Decides what a cleanup does.
import ./asset_paths { folders_above }
import ./clashes { differ, find_clashes, find_misfits }
import ./product { Entries, Group, Product }
import ./retirement { Fate, find_fates }
import ./terms {
  default_after, default_before, seen_after, seen_before, stays_whole, whole_keeps_overrides,
}
import ./winners { Block, Winner, find_blocks, find_winners, is_winner_of, would_disturb }

// A winner, and all that holds it back.
pub data Verdict { winner: Winner, blocks: List<Block>, clashes: List<Text>, misfits: List<Text> }

pub fn Verdict.is_safe(self) -> Bool {
  @blocks.is_empty() and @clashes.is_empty() and @misfits.is_empty()
}

pub type Plan {
  pub readonly verdicts: List<Verdict>,
  pub readonly changes: Entries,   // What to write to the defaults, and what to remove from them.
  pub readonly fates: List<Fate>,  // One for each of the product's variants.
}

pub fn Plan.new(product: Product) -> Plan {
  // Every running group sees the same at every path, and keeps every variant that it's built on.
  claim every experiment in product.experiments {
    if experiment.stage is :running {
      every group in experiment.groups {
        stays_whole(product.variants, result.fates, group) and every path: Text {
          seen_after(product, result.changes, result.fates, group, path)
            == seen_before(product, group, path)
        }
      }
    }
  }

  // The verdicts are about the register's winners, and none is missing.
  claim every verdict in result.verdicts { is_winner_of(product, verdict.winner) }
  claim every at, experiment in product.experiments {
    if experiment.stage is :finished(_, _) {
      any verdict in result.verdicts { verdict.winner.experiment == at }
    }
  }

  // Winners that want different things at one path both wait.
  claim every one in result.verdicts {
    every other in result.verdicts {
      if one.winner.experiment != other.winner.experiment and differ(one.winner, other.winner) {
        not one.is_safe()
      }
    }
  }

  // A winner is only said to be blocked if a running group would see its promotion.
  claim every verdict in result.verdicts {
    verdict.blocks.is_empty() == not would_disturb(product, verdict.winner)
  }

  // No winning work is lost: it's all in the defaults afterward, or its variants all stay.
  claim every verdict in result.verdicts {
    if verdict.is_safe() {
      every path, wish in verdict.winner.wishes {
        default_after(product.defaults, result.changes, path) == wish
      }
    } else {
      stays_whole(product.variants, result.fates, verdict.winner.group)
    }
  }

  // The defaults only change as a promoted winner asks.
  claim every path, change in result.changes {
    any verdict in result.verdicts {
      verdict.is_safe() and verdict.winner.wishes.get(path) == change
    }
  }

  winners = find_winners(product)
  default_folders = folders_above(product.defaults.keys())

  // A blocked winner still counts as a rival, or the first to be free would win with nobody asked.
  verdicts = winners.map(winner => Verdict {
    winner,
    blocks: find_blocks(product, winner),
    clashes: find_clashes(winner, winners),
    misfits: find_misfits(product, default_folders, winner),
  })

  waiting = verdicts.filter(verdict => not verdict.is_safe()).map(verdict => verdict.winner)
  fates = find_fates(product, waiting)
  prove every group: Group {
    if stays_whole(product.variants, fates, group) {
      every path: Text {
        terms.override_after(product.variants, fates, group, path)
          == terms.override_at(product.variants, group, path)
      }
    }
  } by {
    whole_keeps_overrides(product.variants, fates, group)
  }

  Plan { verdicts, changes: safe_changes(product, verdicts), fates }
}

fn safe_changes(product: Product, verdicts: [Verdict]) -> Entries {
  claim every path, change in result {
    change != default_before(product.defaults, path) and any verdict in verdicts {
      verdict.is_safe() and verdict.winner.wishes.get(path) == change
    }
  }

  claim every verdict in verdicts {
    if verdict.is_safe() {
      every path, wish in verdict.winner.wishes {
        wish == default_before(product.defaults, path) or result.has(path)
      }
    }
  }

  var changes = Entries()
  for verdict in verdicts {
    if not verdict.is_safe() { continue }
    for path, wish in verdict.winner.wishes {
      if wish != product.default_entry(path) { changes[path] = wish }
    }
  }

  changes
}

// Returns each path at which a promoted winner has or hides a file.
pub fn Plan.promoted_paths(self) -> List<Text> {
  @verdicts.flat_map(verdict => if verdict.is_safe() { verdict.winner.wishes.keys() } else { [] })
}

// Returns the product with the defaults that the cleanup would leave. Retired variants are still
// in it, so that every group keeps its position.
pub fn Plan.outcome(self, take product: Product) -> Product {
  for path, change in @changes {
    match change {
      :file(digest) => product.defaults[path] = digest
      :hidden => _ = product.defaults.swap_remove(path)
    }
  }

  product
}
