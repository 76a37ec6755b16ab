// Decides which variants go, and why each of the others stays.
import ./product { Group, Product }
import ./winners { Winner }

pub type Fate =
  | retired
  | running(experiment: Size)
  | waiting(experiment: Size)
  | inherited(heir: Size)
  | untested

// Returns a fate for each variant. `waiting` has the winners that are held back.
pub fn find_fates(product: Product, waiting: [Winner]) -> List<Fate> {
  // A variant may be in several experiments, so the reasons to keep it come last and prevail.
  var fates = List.filled(product.variants.size, Fate.untested)
  for experiment in product.experiments {
    for group in experiment.groups { mark(edit fates, group, :retired) }
  }

  for winner in waiting { mark(edit fates, winner.group, :waiting(winner.experiment)) }
  for at, experiment in product.experiments {
    if experiment.stage is not :running { continue }
    for group in experiment.groups { mark(edit fates, group, :running(at)) }
  }

  keep_bases(product, edit fates)
  fates
}

fn mark(edit fates: [Fate], group: Group, fate: Fate) {
  if group is some(at) { fates[at] = fate }
}

// Going backward meets each variant before its base, so one pass reaches the most distant base.
fn keep_bases(product: Product, edit fates: [Fate]) {
  for at, variant in reverse product.variants {
    base = variant.base else continue
    if fates[at] is not :retired and fates[base] is :retired | :untested {
      fates[base] = :inherited(at)
    }
  }
}
