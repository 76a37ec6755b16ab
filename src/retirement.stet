// Decides which variants go, and why each of the others stays.
import ./product { Group, Product }
import ./terms { bases_stay, group_stays, staying_is_whole, stays, stays_whole }
import ./winners { Winner }

pub type Fate =
  | retired
  | running(experiment: Size)
  | waiting(experiment: Size)
  | inherited(heir: Size)
  | untested

// Returns a fate for each variant. `waiting` has the winners that are held back.
pub fn find_fates(product: Product, waiting: [Winner]) -> List<Fate> {
  claim every experiment in product.experiments {
    if experiment.stage is :running {
      every group in experiment.groups { stays_whole(product.variants, result, group) }
    }
  }

  claim every winner in waiting { stays_whole(product.variants, result, winner.group) }

  // A variant may be in several experiments, so the reasons to keep it come last and prevail.
  var fates = List.filled(product.variants.size, Fate.untested)
  for experiment in product.experiments { mark(edit fates, experiment.groups, :retired) }

  for at, winner in waiting {
    invariant every done in waiting[..at] { group_stays(fates, done.group) }

    mark(edit fates, [winner.group], :waiting(winner.experiment))
  }

  for at, experiment in product.experiments {
    invariant every winner in waiting { group_stays(fates, winner.group) }
    invariant every done in product.experiments[..at] {
      if done.stage is :running {
        every group in done.groups { group_stays(fates, group) }
      }
    }

    if experiment.stage is :running { mark(edit fates, experiment.groups, :running(at)) }
  }

  keep_bases(product, edit fates)
  prove every group: Group {
    if group_stays(fates, group) { stays_whole(product.variants, fates, group) }
  } by {
    staying_is_whole(product, fates, group)
  }

  fates
}

fn mark(edit fates: [Fate], groups: [Group], fate: Fate) {
  claim if fate is not :retired {
    (every group in groups { group_stays(fates, group) }) and every at in 0..fates.size {
      if stays(old fates, at) { stays(fates, at) }
    }
  }

  for group in groups {
    if group is some(at) { fates[at] = fate }
  }
}

// Going backward meets each variant before its base, so one pass reaches the most distant base.
fn keep_bases(product: Product, edit fates: [Fate]) {
  require fates.size == product.variants.size
  claim bases_stay(product.variants, fates, 0)
  claim every at in 0..fates.size {
    if stays(old fates, at) { stays(fates, at) }
  }

  for at, variant in reverse product.variants {
    base = variant.base else continue
    if fates[at] is not :retired and fates[base] is :retired | :untested {
      fates[base] = :inherited(at)
    }
  }
}
