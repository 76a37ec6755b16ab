// Decides what a cleanup does.
import ./asset_paths { folders_above }
import ./clashes { find_clashes, find_misfits }
import ./product { Product }
import ./retirement { Fate, find_fates }
import ./winners { Block, Winner, find_blocks, find_winners }

// A winner, and all that holds it back.
pub data Verdict { winner: Winner, blocks: List<Block>, clashes: List<Text>, misfits: List<Text> }

pub fn Verdict.is_safe(self) -> Bool {
  @blocks.is_empty() and @clashes.is_empty() and @misfits.is_empty()
}

pub type Plan {
  pub readonly verdicts: List<Verdict>,
  pub readonly fates: List<Fate>,  // One for each of the product's variants.
}

pub fn Plan.new(product: Product) -> Plan {
  winners = find_winners(product)
  default_folders = folders_above(product.defaults.keys())

  // A blocked winner still counts as a rival, or the first to be free would win with nobody asked.
  verdicts = winners.map(winner => Verdict {
    winner,
    blocks: find_blocks(product, winner),
    clashes: find_clashes(winner, winners),
    misfits: find_misfits(product, default_folders, winner),
  })

  waiting = verdicts.filter(verdict => not verdict.is_safe()).map(verdict => verdict.winner)
  Plan { verdicts, fates: find_fates(product, waiting) }
}
