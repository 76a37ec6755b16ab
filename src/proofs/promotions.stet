// What the register has to say after the promotions, what each step does to it, and why it stays
// valid.
part of promotions

// Whether each promoted winner's experiment is marked or gone, and each other winner still waits.
spec fn records_verdicts(before: Register, after: Register, product: Product, plan: Plan) -> Bool {
  every verdict in plan.verdicts {
    product.experiments.get(verdict.winner.experiment) is some(experiment)
      and before.experiments.get(experiment.name) is some(was)
      and if verdict.is_safe() {
        after.experiments.get(experiment.name) is not some(now) or now.status is :promoted
      } else {
        after.experiments.get(experiment.name) is some(now)
          and now.status is :finished
          and now.only_changes(was, [:groups, :old_copies, :restore])
      }
  }
}

proof fn tracking_keeps_verdicts(
  before: Register,
  marked: Register,
  after: Register,
  product: Product,
  plan: Plan,
) {
  require records_verdicts(before, marked, product, plan), only_tracks_old_copies(marked, after)
  claim records_verdicts(before, after, product, plan)
}

spec fn keeps_groups(before: Register, after: Register) -> Bool {
  every name, was in before.experiments {
    every group, _ in after.variants {
      was.groups.has(group) == (after.experiments.get(name) is some(now) and now.groups.has(group))
    }
  }
}

spec fn marks_overtaken(
  before: Register,
  after: Register,
  product: Product,
  plan: Plan,
  experiments: [product.Experiment],
) -> Bool {
  every experiment in experiments {
    if experiment.stage is :running {
      before.experiments.get(experiment.name) is some(was)
        and after.experiments.get(experiment.name) is some(now)
        and records_promotions(product, plan, experiment.groups, was, now)
    }
  }
}

spec fn records_promotions(
  product: Product,
  plan: Plan,
  groups: [Group],
  was: Experiment,
  now: Experiment,
) -> Bool {
  opaque

  now.only_changes(was, [:overtaken]) and every path: Text {
    if plan.promotes(path) and is_overridden(product.variants, groups, path) {
      now.overtaken.get(path) is some(name) and plan.promotes_for(product, name, path)
    } else {
      now.overtaken.get(path) == was.overtaken.get(path)
    }
  }
}

// Whether no variant is added or has its base or hides changed, and those that are dropped join the
// ones to clear.
pub spec fn drops_only_variants(before: Register, after: Register) -> Bool {
  (every name, variant in after.variants {
    before.variants.get(name) is some(was)
      and variant.base == was.base
      and variant.hides == was.hides
  })
    and every name: Text {
      after.clearing.has(name)
        == (before.clearing.has(name)
          or (before.variants.has(name) and not after.variants.has(name)))
    }
}

const all_but_groups: List<Field> = [
  :status,
  :scope,
  :winner,
  :leave_out,
  :overtaken,
  :old_copies,
  :restore,
  :promoting,
  :writing,
]

// Whether the promoted winners' experiments keep only their groups, and nothing else changes.
spec fn marks_promoted(before: Register, after: Register, product: Product, plan: Plan) -> Bool {
  after.only_changes(before, all_but_groups) and every name, was in before.experiments {
    after.experiments.get(name) is some(now)
      and if is_promoted(product, plan.verdicts, name) {
        now.status is :promoted
          and now.scope is none
          and now.winner is none
          and now.overtaken.size == 0
          and now.has_no_winner_fields()
      } else {
        identical(now, was)
      }
  }
}

// Whether `now` only differs from `was` in where it's overtaken, and any new path there is valid.
spec fn only_adds_valid_paths(was: Experiment, now: Experiment) -> Bool {
  now.only_changes(was, [:overtaken])
    and every path, _ in now.overtaken { was.overtaken.has(path) or is_asset_path(path) }
}

spec fn only_marks_overtaken(before: Register, after: Register) -> Bool {
  after.only_changes(before, [:overtaken]) and every name, was in before.experiments {
    after.experiments.get(name) is some(now)
      and only_adds_valid_paths(was, now)
      and (was.status is :running or identical(now, was))
  }
}

spec fn are_retired(product: Product, plan: Plan, names: Set<Text>) -> Bool {
  every name: Text {
    names.has(name)
      == any at, variant in product.variants { variant.name == name and not stays(plan.fates, at) }
  }
}

// Whether these are variants that nothing which is left in the register needs.
spec fn can_go(register: Register, retired: Set<Text>) -> Bool {
  (every name in retired { register.variants.has(name) })
    and (every name, variant in register.variants {
      retired.has(name) or variant.base is not some(base) or not retired.has(base)
    })
    and every _, experiment in register.experiments { can_spare(experiment, retired) }
}

spec fn can_spare(experiment: Experiment, retired: Set<Text>) -> Bool {
  match experiment.status {
    :running => every group in experiment.groups { not retired.has(group) }
    :finished =>
      experiment.winner is some(winner) and winner != default_name and not retired.has(winner)
    :promoted => true
  }
}

// Whether `now` is `was` without its retired groups.
spec fn is_left_of(was: Experiment, now: Experiment, retired: Set<Text>) -> Bool {
  now.only_changes(was, [:groups])
    and (every group: Text {
      now.groups.has(group) == (was.groups.has(group) and not retired.has(group))
    })
    and (now.groups == was.groups or any group in was.groups { retired.has(group) })
}

spec fn drops_groups(
  before: Map<Text, Experiment>,
  after: Map<Text, Experiment>,
  retired: Set<Text>,
) -> Bool {
  (every name, _ in after { before.has(name) }) and every name, was in before {
    if after.get(name) is some(now) {
      is_left_of(was, now, retired) and not is_spent(now)
    } else {
      was.status is :promoted
        and every group in was.groups { group == default_name or retired.has(group) }
    }
  }
}

// A win by the defaults never waits, so it can't be left in the register with all its groups gone.
proof fn default_is_safe(product: Product, verdicts: [Verdict]) {
  require are_verdicts_on(product, verdicts)
  claim every verdict in verdicts {
    if verdict.winner.group is none { verdict.is_safe() }
  }

  prove every verdict in verdicts {
    if verdict.winner.group is none { verdict.is_safe() }
  } by {
    prove every path: Text { not verdict.winner.wishes.has(path) }
    prove every path: Text {
      not verdict.clashes.has(path)
        and not verdict.reversals.has(path)
        and not verdict.misfits.has(path)
        and not verdict.hidden_folders.has(path)
    }

    prove verdict.clashes.first() is none
  }
}

proof fn retired_can_go(
  before: Register,
  marked: Register,
  product: Product,
  plan: Plan,
  retired: Set<Text>,
) {
  require before.is_valid(), product.is_read_from(before), plan.is_for(product)
  require marks_promoted(before, marked, product, plan), are_retired(product, plan, retired)
  claim marked.is_valid() and can_go(marked, retired)
  claim every name, was in before.experiments {
    if was.status is :running { not is_promoted(product, plan.verdicts, name) }
  }

  prove every order: List<Text> {
    if before.has_bases_first_in(order) { marked.has_bases_first_in(order) }
  }

  prove marked.is_valid()

  prove every at, variant in product.variants {
    retired.has(variant.name) == not stays(plan.fates, at)
  }

  prove not retired.has(default_name)
  prove every at, experiment in product.experiments {
    before.experiments.get(experiment.name) is some(was)
      and (is_promoted(product, plan.verdicts, experiment.name) or can_spare(was, retired))
  } by {
    experiment_can_spare(before, product, plan, retired, at)
  }
}

proof fn experiment_can_spare(
  before: Register,
  product: Product,
  plan: Plan,
  retired: Set<Text>,
  at: Int,
) {
  require before.is_valid(), product.is_read_from(before), plan.is_for(product)
  require 0 <= at < product.experiments.size, not retired.has(default_name)
  require every position, variant in product.variants {
    retired.has(variant.name) == not stays(plan.fates, position)
  }

  claim before.experiments.get(product.experiments[at].name) is some(was)
    and (is_promoted(product, plan.verdicts, product.experiments[at].name)
      or can_spare(was, retired))

  if product.experiments[at].stage is :finished(_, _) {
    default_is_safe(product, plan.verdicts)
    prove every variant in product.variants { variant.name != default_name }
  }
}
