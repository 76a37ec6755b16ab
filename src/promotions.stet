// What `apply` records in the register once it has changed the defaults.
part proofs/promotions

import ./old_copies { notes_old_copies, only_tracks_old_copies, track_old_copies }
import ./plan { Plan, Verdict, are_verdicts_on, is_promoted }
import ./product { Group, Product }
import ./register { Experiment, Field, Register, default_name, is_asset_path }
import ./terms { is_overridden, stays }

// Returns the register for when the defaults have been changed, and the retired variants' folders
// are still to be removed. It starts from the register as it was read, without the preparations,
// because a cleanup has to know whether it will be saved before it changes anything.
pub fn after_promotions(take register: Register, product: Product, plan: Plan) -> Register {
  proved require register.is_valid() and product.is_read_from(register) and plan.is_for(product)
  claim result.is_valid()

  // The retired variants go, and each of the others keeps its base and what it hides.
  claim every at, variant in product.variants {
    result.variants.has(variant.name) == stays(plan.fates, at)
  }

  claim drops_only_variants(old register, result)

  // A running experiment is left as it was, except that it's overtaken at each promoted path that
  // one of its groups has or hides.
  claim marks_overtaken(old register, result, product, plan, product.experiments)

  // A promoted winner is never promoted again, and one that waits keeps just the choices against
  // it.
  claim records_verdicts(old register, result, product, plan)

  // Each file that matched a default which changes is noted, unless its variant is retired.
  claim notes_old_copies(old register, result, product, plan)

  // A variant that stays is in the same experiments as before, so a later cleanup can retire it.
  claim keeps_groups(old register, result)
  claim every name, _ in result.experiments { (old register).experiments.has(name) }

  spec before = register
  retired = retired_names(product, plan)
  mark_promoted(edit register, product, plan)
  proof retired_can_go(before, register, product, plan, retired)
  drop_variants(edit register, retired)
  prove every name, was in before.experiments {
    if was.status is :running {
      register.experiments.get(name) is some(now) and identical(now, was)
    }
  }

  prove records_verdicts(before, register, product, plan) and keeps_groups(before, register)
  mark_overtaken(edit register, product, plan)
  prove records_verdicts(before, register, product, plan) and keeps_groups(before, register)
  prove every name, now in register.experiments {
    if now.status is :finished {
      before.experiments.get(name) is some(was) and identical(now.old_copies, was.old_copies)
    }
  }

  spec marked = register
  track_old_copies(edit register, product, plan)
  proof tracking_keeps_verdicts(before, marked, register, product, plan)
  register
}

fn mark_promoted(edit register: Register, product: Product, plan: Plan) {
  claim marks_promoted(old register, register, product, plan)

  for verdict in plan.verdicts {
    if not verdict.is_safe() { continue }
    edit experiment = register.experiments[product.experiments[verdict.winner.experiment].name]
    experiment = Experiment {
      status: :promoted,
      groups: experiment.groups,
      scope: none,
      old_copies: Map(),
      restore: Map(),
      writing: [],
    }
  }
}

// A wish with "no change" counts too, since an interrupted run may have changed it already.
fn mark_overtaken(edit register: Register, product: Product, plan: Plan) {
  proved require register.is_valid()
    and product.experiments.all_distinct(experiment => experiment.name)
  proved require every experiment in product.experiments {
    if experiment.stage is :running {
      register.experiments.get(experiment.name) is some(own) and own.status is :running
    }
  }

  claim register.is_valid() and only_marks_overtaken(old register, register)
  claim marks_overtaken(old register, register, product, plan, product.experiments)

  spec before = register
  promoters = plan.promoters(product)
  for at, experiment in product.experiments {
    invariant marks_overtaken(before, register, product, plan, product.experiments[..at])
    invariant every later in product.experiments[at..] {
      identical(register.experiments.get(later.name), before.experiments.get(later.name))
    }

    if experiment.stage is not :running { continue }
    paths = experiment.groups.flat_map(group => product.overrides(group).keys())
    prove every path: Text {
      paths.has(path) == is_overridden(product.variants, experiment.groups, path)
    }

    overtake(edit register.experiments[experiment.name], paths, promoters)
    prove before.experiments.get(experiment.name) is some(was)
      and register.experiments.get(experiment.name) is some(now)
      and records_promotions(product, plan, experiment.groups, was, now)
  }
}

fn overtake(edit experiment: Experiment, paths: [Text], promoters: Map<Text, Text>) {
  claim only_adds_valid_paths(old experiment, experiment)
  claim every path: Text {
    experiment.overtaken.get(path)
      == if paths.has(path) and promoters.has(path) {
        promoters.get(path)
      } else {
        (old experiment).overtaken.get(path)
      }
  }

  for path in paths {
    name = promoters.get(path) else continue
    if not is_asset_path(path) { panic("a folder's listing has only valid paths") }
    experiment.overtaken[path] = name
  }
}

fn retired_names(product: Product, plan: Plan) -> Set<Text> {
  claim are_retired(product, plan, result)

  var retired = Set<Text>()
  for at, variant in product.variants {
    if plan.fates[at] is :retired { retired.add(variant.name) }
  }

  retired
}

fn drop_variants(edit register: Register, retired: Set<Text>) {
  proved require register.is_valid() and can_go(register, retired)
  claim register.is_valid() and drops_only_variants(old register, register)
  claim every name, _ in (old register).variants {
    register.variants.has(name) == not retired.has(name)
  }

  claim every name, now in register.variants { identical((old register).variants.get(name), now) }
  claim drops_groups((old register).experiments, register.experiments, retired)

  register.variants.retain((name, _) => not retired.has(name))
  register.clearing.extend(retired.keys())
  drop_groups(edit register.experiments, retired)
  prove every name, variant in register.variants {
    (old register).variants.get(name) == variant
      and (old register).is_valid_variant(name, variant)
      and register.is_valid_variant(name, variant)
  }

  prove every name, now in register.experiments { register.is_valid_experiment(now) } by {
    prove (old register).experiments.get(name) is some(was)
      and (old register).is_valid_experiment(was)
      and can_spare(was, retired)
      and is_left_of(was, now, retired)
      and not is_spent(now)
    prove now.groups.size > 0
  }
}

fn drop_groups(edit experiments: Map<Text, Experiment>, retired: Set<Text>) {
  claim drops_groups(old experiments, experiments, retired)

  for _, edit experiment in experiments { drop_from(edit experiment, retired) }
  prove every name, was in old experiments {
    experiments.get(name) is some(now) and is_left_of(was, now, retired)
  }

  experiments.retain((_, experiment) => not is_spent(experiment))
}

fn drop_from(edit experiment: Experiment, retired: Set<Text>) {
  claim is_left_of(old experiment, experiment, retired)

  experiment.groups.retain(group => not retired.has(group))
}

// A promoted experiment is only kept so that a later cleanup retires the variants it has left.
fn is_spent(experiment: Experiment) -> Bool {
  experiment.status is :promoted and experiment.groups.all(group => group == default_name)
}
