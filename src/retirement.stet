// Decides which variants go, and why each of the others stays.
import ./product { Experiment, Group, Product }
import ./terms { bases_stay, group_stays, staying_is_whole, stays, stays_whole }
import ./winners { Winner }

pub type Fate =
  | retired
  | running(experiment: Size)
  | waiting(experiment: Size)
  | inherited(heir: Size)
  | untested

spec fn is_tested(experiments: [Experiment], at: Size) -> Bool {
  any experiment in experiments { experiment.groups.has(at) }
}

spec fn is_true_of(
  product: Product,
  waiting: [Winner],
  fates: [Fate],
  at: Size,
  fate: Fate,
) -> Bool {
  match fate {
    :retired => is_tested(product.experiments, at)
    :running(position) => product.experiments.get(position) is some(experiment)
      and experiment.stage is :running
      and experiment.groups.has(at)
    :waiting(position) => any winner in waiting {
      winner.experiment == position and winner.group == at
    }
    :inherited(heir) => stays(fates, heir) and product.variants.get(heir)?.base == at
    :untested => not is_tested(product.experiments, at)
  }
}

// Whether each variant only stays for a reason that's true, and only goes if it was in an
// experiment. No variant is built on itself, so a line of heirs ends at one of the other reasons.
pub spec fn are_justified(product: Product, waiting: [Winner], fates: [Fate]) -> Bool {
  fates.size == product.variants.size
    and every at, fate in fates { is_true_of(product, waiting, fates, at, fate) }
}

// Returns a fate for each variant. `waiting` has the winners that are held back.
pub fn find_fates(product: Product, waiting: [Winner]) -> List<Fate> {
  claim every experiment in product.experiments {
    if experiment.stage is :running {
      every group in experiment.groups { stays_whole(product.variants, result, group) }
    }
  }

  claim every winner in waiting { stays_whole(product.variants, result, winner.group) }
  claim bases_stay(product.variants, result, 0)
  claim are_justified(product, waiting, result)

  // A variant may be in several experiments, so the reasons to keep it come last and prevail.
  var fates = List.filled(product.variants.size, Fate.untested)
  for position, experiment in product.experiments {
    invariant every at, fate in fates {
      fate == if is_tested(product.experiments[..position], at) { :retired } else { :untested }
    }

    mark(edit fates, experiment.groups, :retired)
  }

  for at, winner in waiting {
    invariant every done in waiting[..at] { group_stays(fates, done.group) }

    mark(edit fates, [winner.group], :waiting(winner.experiment))
  }

  for at, experiment in product.experiments {
    invariant are_justified(product, waiting, fates)
      and not fates.any(fate => fate is :inherited(_))
    invariant every winner in waiting { group_stays(fates, winner.group) }
    invariant every done in product.experiments[..at] {
      if done.stage is :running {
        every group in done.groups { group_stays(fates, group) }
      }
    }

    if experiment.stage is :running { mark(edit fates, experiment.groups, :running(at)) }
  }

  keep_bases(product, edit fates)
  prove every group: Group {
    if group_stays(fates, group) { stays_whole(product.variants, fates, group) }
  } by {
    staying_is_whole(product, fates, group)
  }

  fates
}

fn mark(edit fates: [Fate], groups: [Group], fate: Fate) {
  claim every at, now in fates {
    now == if groups.has(at) { fate } else { (old fates)[at] }
  }

  claim if fate is not :retired {
    (every group in groups { group_stays(fates, group) }) and every at in 0..fates.size {
      if stays(old fates, at) { stays(fates, at) }
    }
  }

  for group in groups {
    if group is some(at) { fates[at] = fate }
  }
}

// Going backward meets each variant before its base, so one pass reaches the most distant base.
fn keep_bases(product: Product, edit fates: [Fate]) {
  require fates.size == product.variants.size
  claim bases_stay(product.variants, fates, 0)
  claim every at, fate in fates {
    fate == (old fates)[at]
      or (fate is :inherited(heir)
        and stays(fates, heir)
        and product.variants.get(heir)?.base == at)
  }

  claim every at in 0..fates.size {
    if stays(old fates, at) { stays(fates, at) }
  }

  for at, variant in reverse product.variants {
    base = variant.base else continue
    if fates[at] is not :retired and fates[base] is :retired | :untested {
      fates[base] = :inherited(at)
    }
  }
}
