// What each step of an amendment does, and why the plan leaves a valid register.
part of promotions

spec fn is_promoted(product: Product, verdicts: [Verdict], name: Str) -> Bool {
  any verdict in verdicts {
    verdict.is_safe() and product.experiments.get(verdict.winner.experiment)?.name == name
  }
}

// Whether the only changes are to the promoted winners' `promoting` and `writing`.
spec fn marks_begun(
  before: Register,
  after: Register,
  product: Product,
  verdicts: [Verdict],
) -> Bool {
  identical(after, Register { ..before, experiments: after.experiments })
    and (every name, _ in after.experiments { before.experiments.has(name) })
    and every name, was in before.experiments {
      after.experiments.get(name) is some(now)
        and now == Experiment { ..was, promoting: now.promoting, writing: now.writing }
        and (is_promoted(product, verdicts, name)
          or (now.promoting == was.promoting and now.writing == was.writing))
        and every path: Text {
          now.writing.has(path)
            == (was.writing.has(path) or is_written(product, verdicts, name, path))
        }
    }
}

proof fn marks_are_valid(before: Register, after: Register, product: Product, plan: Plan) {
  require before.is_valid(), product.is_read_from(before), are_verdicts_on(product, plan.verdicts)
  require marks_begun(before, after, product, plan.verdicts)
  claim after.is_valid()
  claim every name, was in before.experiments {
    was.status is :finished or not any verdict in plan.verdicts {
      product.experiments.get(verdict.winner.experiment)?.name == name
    }
  }
}

spec fn marks_promoted(before: Register, after: Register, product: Product, plan: Plan) -> Bool {
  identical(after, Register { ..before, experiments: after.experiments })
    and (every name, _ in after.experiments { before.experiments.has(name) })
    and every name, was in before.experiments {
      after.experiments.get(name) is some(now)
        and now.groups == was.groups
        and if is_promoted(product, plan.verdicts, name) {
          now.status is :promoted
            and now.scope is none
            and now.winner is none
            and now.overtaken.size == 0
            and now.has_no_winner_fields()
        } else {
          identical(now, was)
        }
    }
}

// Whether `now` only differs from `was` in where it's overtaken, and any new path there is valid.
spec fn adds_notes(was: Experiment, now: Experiment) -> Bool {
  identical(now, Experiment { ..was, overtaken: now.overtaken })
    and every path, _ in now.overtaken { was.overtaken.has(path) or is_asset_path(path) }
}

spec fn only_marks_overtaken(before: Register, after: Register) -> Bool {
  identical(after, Register { ..before, experiments: after.experiments })
    and (every name, _ in after.experiments { before.experiments.has(name) })
    and every name, was in before.experiments {
      after.experiments.get(name) is some(now)
        and adds_notes(was, now)
        and (was.status is :running or identical(now, was))
    }
}

spec fn are_retired(product: Product, plan: Plan, names: Set<Text>) -> Bool {
  every name: Text {
    names.has(name)
      == any at, variant in product.variants { variant.name == name and not stays(plan.fates, at) }
  }
}

// Whether these are variants that nothing which is left in the register needs.
spec fn can_go(register: Register, retired: Set<Text>) -> Bool {
  (every name in retired { register.variants.has(name) })
    and (every name, variant in register.variants {
      retired.has(name) or variant.base is not some(base) or not retired.has(base)
    })
    and every _, experiment in register.experiments { can_spare(experiment, retired) }
}

spec fn can_spare(experiment: Experiment, retired: Set<Text>) -> Bool {
  match experiment.status {
    :running => every group in experiment.groups { not retired.has(group) }
    :finished =>
      experiment.winner is some(winner) and winner != default_name and not retired.has(winner)
    :promoted => true
  }
}

// Whether `now` is `was` without its retired groups.
spec fn is_left_of(was: Experiment, now: Experiment, retired: Set<Text>) -> Bool {
  now.status == was.status
    and now.scope == was.scope
    and now.winner == was.winner
    and now.leave_out == was.leave_out
    and identical(now.overtaken, was.overtaken)
    and identical(now.old_copies, was.old_copies)
    and identical(now.restore, was.restore)
    and now.promoting == was.promoting
    and now.writing == was.writing
    and (every group: Text {
      now.groups.has(group) == (was.groups.has(group) and not retired.has(group))
    })
    and (now.groups == was.groups or any group in was.groups { retired.has(group) })
}

spec fn drops_groups(
  before: Map<Text, Experiment>,
  after: Map<Text, Experiment>,
  retired: Set<Text>,
) -> Bool {
  (every name, _ in after { before.has(name) }) and every name, was in before {
    if after.get(name) is some(now) {
      is_left_of(was, now, retired) and not is_spent(now)
    } else {
      was.status is :promoted
        and every group in was.groups { group == default_name or retired.has(group) }
    }
  }
}

// A win by the defaults never waits, so it can't be left in the register with all its groups gone.
proof fn default_is_safe(product: Product, verdicts: [Verdict]) {
  require are_verdicts_on(product, verdicts)
  claim every verdict in verdicts {
    if verdict.winner.group is none { verdict.is_safe() }
  }

  prove every verdict in verdicts {
    if verdict.winner.group is none { verdict.is_safe() }
  } by {
    prove every path: Text { not verdict.winner.wishes.has(path) }
    prove every path: Text {
      not verdict.clashes.has(path)
        and not verdict.reversals.has(path)
        and not verdict.misfits.has(path)
        and not verdict.hidden_folders.has(path)
    }

    prove verdict.clashes.first() is none
  }
}

proof fn retired_can_go(
  before: Register,
  marked: Register,
  product: Product,
  plan: Plan,
  retired: Set<Text>,
) {
  require before.is_valid(), product.is_read_from(before), plan.is_for(product)
  require marks_promoted(before, marked, product, plan), are_retired(product, plan, retired)
  claim marked.is_valid() and can_go(marked, retired)
  claim every name, was in before.experiments {
    if was.status is :running { not is_promoted(product, plan.verdicts, name) }
  }

  prove every order: List<Text> {
    if before.has_bases_first_in(order) { marked.has_bases_first_in(order) }
  }

  prove marked.is_valid()

  prove every at, variant in product.variants {
    retired.has(variant.name) == not stays(plan.fates, at)
  }

  prove not retired.has(default_name)
  prove every at, experiment in product.experiments {
    before.experiments.get(experiment.name) is some(was)
      and (is_promoted(product, plan.verdicts, experiment.name) or can_spare(was, retired))
  } by {
    experiment_can_spare(before, product, plan, retired, at)
  }
}

proof fn experiment_can_spare(
  before: Register,
  product: Product,
  plan: Plan,
  retired: Set<Text>,
  at: Int,
) {
  require before.is_valid(), product.is_read_from(before), plan.is_for(product)
  require 0 <= at < product.experiments.size, not retired.has(default_name)
  require every position, variant in product.variants {
    retired.has(variant.name) == not stays(plan.fates, position)
  }

  claim before.experiments.get(product.experiments[at].name) is some(was)
    and (is_promoted(product, plan.verdicts, product.experiments[at].name)
      or can_spare(was, retired))

  if product.experiments[at].stage is :finished(_, _) {
    default_is_safe(product, plan.verdicts)
    prove every variant in product.variants { variant.name != default_name }
  }
}
