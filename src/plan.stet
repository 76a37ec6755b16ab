// Decides what a cleanup does.
import ./product { Product }
import ./winners { Block, Winner, find_blocks, find_winners }

// A winner, and all that holds it back.
pub data Verdict { winner: Winner, blocks: List<Block> }

pub fn Verdict.is_safe(self) -> Bool { @blocks.is_empty() }

pub type Plan { pub readonly verdicts: List<Verdict> }

pub fn Plan.new(product: Product) -> Plan {
  winners = find_winners(product)
  Plan { verdicts: winners.map(winner => Verdict { winner, blocks: find_blocks(product, winner) }) }
}
