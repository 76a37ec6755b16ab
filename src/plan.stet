// Decides what a cleanup does.
import ./asset_paths { folders_above }
import ./clashes { find_clashes, find_misfits }
import ./product { Entries, Product }
import ./retirement { Fate, find_fates }
import ./winners { Block, Winner, find_blocks, find_winners }

// A winner, and all that holds it back.
pub data Verdict { winner: Winner, blocks: List<Block>, clashes: List<Text>, misfits: List<Text> }

pub fn Verdict.is_safe(self) -> Bool {
  @blocks.is_empty() and @clashes.is_empty() and @misfits.is_empty()
}

pub type Plan {
  pub readonly verdicts: List<Verdict>,
  pub readonly changes: Entries,   // What to write to the defaults, and what to remove from them.
  pub readonly fates: List<Fate>,  // One for each of the product's variants.
}

pub fn Plan.new(product: Product) -> Plan {
  winners = find_winners(product)
  default_folders = folders_above(product.defaults.keys())

  // A blocked winner still counts as a rival, or the first to be free would win with nobody asked.
  verdicts = winners.map(winner => Verdict {
    winner,
    blocks: find_blocks(product, winner),
    clashes: find_clashes(winner, winners),
    misfits: find_misfits(product, default_folders, winner),
  })

  waiting = verdicts.filter(verdict => not verdict.is_safe()).map(verdict => verdict.winner)
  Plan { verdicts, changes: safe_changes(product, verdicts), fates: find_fates(product, waiting) }
}

fn safe_changes(product: Product, verdicts: [Verdict]) -> Entries {
  var changes = Entries()
  for verdict in verdicts {
    if not verdict.is_safe() { continue }
    for path, wish in verdict.winner.wishes {
      if wish != product.default_entry(path) { changes[path] = wish }
    }
  }

  changes
}

// Returns each path at which a promoted winner has or hides a file.
pub fn Plan.promoted_paths(self) -> List<Text> {
  @verdicts.flat_map(verdict => if verdict.is_safe() { verdict.winner.wishes.keys() } else { [] })
}

// Returns the product with the defaults that the cleanup would leave. Retired variants are still
// in it, so that every group keeps its position.
pub fn Plan.outcome(self, take product: Product) -> Product {
  for path, change in @changes {
    match change {
      :file(digest) => product.defaults[path] = digest
      :hidden => _ = product.defaults.swap_remove(path)
    }
  }

  product
}
