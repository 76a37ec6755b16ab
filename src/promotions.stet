// What `apply` records in the register, before it changes the defaults and afterward.
part proofs/promotions

import ./asset_paths { folders_above }
import ./hidden_folders { find_hidden_folders }
import ./old_copies { note_old_copies, notes_old_copies }
import ./plan { Plan, Verdict, are_verdicts_on }
import ./product { Group, Product }
import ./register { Experiment, Register, default_name, is_asset_path }
import ./terms { default_after, default_before, has_file, is_overridden, override_at, stays }
import ./winners { Winner, is_winner_of }

// Returns the register for while the defaults are being changed, so that a second run isn't misled
// by them. One winner may add a file below a path that another hides, which then looks like hiding
// a folder. A winner's file that has been written looks like a copy, and a copy of the file that it
// replaced looks like an edit.
pub fn before_promotions(take register: Register, product: Product, plan: Plan) -> Register {
  proved require register.is_valid() and product.is_read_from(register) and plan.is_for(product)
  claim result.is_valid() and result.only_prepares_promotions(old register)

  // No winner that's held back is let off.
  claim every name, now in result.experiments {
    if now.promoting {
      (old register).experiments.get(name)?.promoting == true
        or is_promoted(product, plan.verdicts, name)
    }
  }

  claim prepares_promotions(old register, result, product, plan)

  spec before = register
  outcome = plan.outcome(product)
  folders = folders_above(outcome.defaults.keys())
  for at, verdict in plan.verdicts {
    invariant marks_begun(before, register, product, plan.verdicts[..at])

    if not verdict.is_safe() { continue }
    winner = verdict.winner
    edit experiment = register.experiments[product.experiments[winner.experiment].name]
    if not find_hidden_folders(outcome, folders, winner).is_empty() { experiment.promoting = true }
    experiment.writing.append(unmarked_files(product, winner))
  }

  proof marks_are_valid(before, register, product, plan)
  note_old_copies(edit register, product, plan)
  register
}

// Whether `writing` gains just the promoted winners' files, the old copies are noted, and
// `leave_out` stays as it is.
pub spec fn prepares_promotions(
  before: Register,
  after: Register,
  product: Product,
  plan: Plan,
) -> Bool {
  notes_old_copies(before, after, product, plan) and every name, was in before.experiments {
    after.experiments.get(name) is some(now) and every path: Text {
      now.writing.has(path)
          == (was.writing.has(path) or is_written(product, plan.verdicts, name, path))
        and now.leave_out == was.leave_out
    }
  }
}

// Whether the experiment with this name has a promoted winner, which asks for a file at this path.
spec fn is_written(product: Product, verdicts: [Verdict], name: Str, path: Str) -> Bool {
  any verdict in verdicts {
    verdict.is_safe()
      and product.experiments.get(verdict.winner.experiment)?.name == name
      and has_file(verdict.winner.wishes, path)
  }
}

// Whichever of the defaults have changed when a cleanup stops, the winner that's read `again` asks
// for nothing new. If it was being promoted, it asks for all that it did.
pub proof fn stopping_keeps_wishes(
  before: Register,
  prepared: Register,
  product: Product,
  plan: Plan,
  at: Size,
  left: Product,
  again: Winner,
) {
  require product.is_read_from(before),
    are_verdicts_on(product, plan.verdicts),
    at < plan.verdicts.size
  require prepares_promotions(before, prepared, product, plan)
  require left.is_read_from(prepared)
  require every path: Text {
    override_at(left.variants, again.group, path)
      == override_at(product.variants, again.group, path)
  }

  require every path: Text {
    default_before(left.defaults, path) == default_before(product.defaults, path)
      or default_before(left.defaults, path) == default_after(product.defaults, plan.changes, path)
  }

  require is_winner_of(left, again), again.group == plan.verdicts[at].winner.group
  require left.experiments.get(again.experiment)?.name
    == product.experiments.get(plan.verdicts[at].winner.experiment)?.name
  claim every path: Text {
    again.wishes.get(path) == plan.verdicts[at].winner.wishes.get(path)
      or (not plan.verdicts[at].is_safe() and not again.wishes.has(path))
  }

  // The marks go by name, and no other winner's experiment has this one's.
  was = product.experiments[plan.verdicts[at].winner.experiment]
  prove every position, other in plan.verdicts {
    if product.experiments.get(other.winner.experiment)?.name == was.name { position == at }
  }
}

// Returns the paths of the files to write for the winner, unless an earlier run has marked them.
fn unmarked_files(product: Product, winner: Winner) -> List<Text> {
  claim product.experiments.get(winner.experiment) is some(experiment) and every path: Text {
    result.has(path) == (has_file(winner.wishes, path) and not experiment.writing.has(path))
  }

  marked = product.experiments[winner.experiment].writing
  winner.wishes.keys().filter(path => winner.wants_file(path) and not marked.has(path))
}

// Returns the register for when the defaults have been changed, and the retired variants' folders
// are still to be removed.
pub fn after_promotions(take register: Register, product: Product, plan: Plan) -> Register {
  proved require register.is_valid() and product.is_read_from(register) and plan.is_for(product)
  claim result.is_valid()

  // The retired variants go, and each of the others keeps its base and what it hides.
  claim every at, variant in product.variants {
    result.variants.has(variant.name) == stays(plan.fates, at)
  }

  claim drops_only_variants(old register, result)

  // A running experiment is left as it was, except that it's overtaken at each promoted path that
  // one of its groups has or hides.
  claim marks_overtaken(old register, result, product, plan, product.experiments)

  // A promoted winner is never promoted again, and one that waits keeps just the choices against
  // it.
  claim records_verdicts(old register, result, product, plan)

  // Each file that matched a default which changes is noted, unless its variant is retired.
  claim notes_old_copies(old register, result, product, plan)

  // A variant that stays is in the same experiments as before, so a later cleanup can retire it.
  claim keeps_groups(old register, result)
  claim every name, _ in result.experiments { (old register).experiments.has(name) }

  spec before = register
  retired = retired_names(product, plan)
  mark_promoted(edit register, product, plan)
  proof retired_can_go(before, register, product, plan, retired)
  drop_variants(edit register, retired)
  prove every name, was in before.experiments {
    if was.status is :running {
      register.experiments.get(name) is some(now) and identical(now, was)
    }
  }

  prove records_verdicts(before, register, product, plan) and keeps_groups(before, register)
  mark_overtaken(edit register, product, plan)
  prove keeps_groups(before, register)
  prove every name, now in register.experiments {
    if now.status is :finished {
      before.experiments.get(name) is some(was) and identical(now.old_copies, was.old_copies)
    }
  }

  note_old_copies(edit register, product, plan)
  register
}

spec fn records_verdicts(before: Register, after: Register, product: Product, plan: Plan) -> Bool {
  every verdict in plan.verdicts {
    product.experiments.get(verdict.winner.experiment) is some(experiment)
      and before.experiments.get(experiment.name) is some(was)
      and if verdict.is_safe() {
        after.experiments.get(experiment.name) is not some(now) or now.status is :promoted
      } else {
        after.experiments.get(experiment.name) is some(now)
          and now.status is :finished
          and now.scope == was.scope
          and now.winner == was.winner
          and now.leave_out == was.leave_out
          and identical(now.overtaken, was.overtaken)
          and now.promoting == was.promoting
          and now.writing == was.writing
      }
  }
}

spec fn keeps_groups(before: Register, after: Register) -> Bool {
  every name, was in before.experiments {
    every group, _ in after.variants {
      was.groups.has(group) == (after.experiments.get(name) is some(now) and now.groups.has(group))
    }
  }
}

spec fn marks_overtaken(
  before: Register,
  after: Register,
  product: Product,
  plan: Plan,
  experiments: [product.Experiment],
) -> Bool {
  every experiment in experiments {
    if experiment.stage is :running {
      before.experiments.get(experiment.name) is some(was)
        and after.experiments.get(experiment.name) is some(now)
        and records_promotions(product, plan, experiment.groups, was, now)
    }
  }
}

spec fn records_promotions(
  product: Product,
  plan: Plan,
  groups: [Group],
  was: Experiment,
  now: Experiment,
) -> Bool {
  opaque

  identical(now, Experiment { ..was, overtaken: now.overtaken }) and every path: Text {
    if plan.promotes(path) and is_overridden(product.variants, groups, path) {
      now.overtaken.get(path) is some(name) and plan.promotes_for(product, name, path)
    } else {
      now.overtaken.get(path) == was.overtaken.get(path)
    }
  }
}

// Whether no variant is added or has its base or hides changed, and those that are dropped join the
// ones to clear.
pub spec fn drops_only_variants(before: Register, after: Register) -> Bool {
  (every name, variant in after.variants {
    before.variants.get(name) is some(was)
      and variant.base == was.base
      and variant.hides == was.hides
  })
    and every name: Text {
      after.clearing.has(name)
        == (before.clearing.has(name)
          or (before.variants.has(name) and not after.variants.has(name)))
    }
}

fn mark_promoted(edit register: Register, product: Product, plan: Plan) {
  claim marks_promoted(old register, register, product, plan)

  for verdict in plan.verdicts {
    if not verdict.is_safe() { continue }
    edit experiment = register.experiments[product.experiments[verdict.winner.experiment].name]
    experiment = Experiment {
      status: :promoted,
      groups: experiment.groups,
      scope: none,
      old_copies: Map(),
      restore: Map(),
      writing: [],
    }
  }
}

// A wish with "no change" counts too, since an interrupted run may have changed it already.
fn mark_overtaken(edit register: Register, product: Product, plan: Plan) {
  proved require register.is_valid()
    and product.experiments.all_distinct(experiment => experiment.name)
  proved require every experiment in product.experiments {
    if experiment.stage is :running {
      register.experiments.get(experiment.name) is some(own) and own.status is :running
    }
  }

  claim register.is_valid() and only_marks_overtaken(old register, register)
  claim marks_overtaken(old register, register, product, plan, product.experiments)

  spec before = register
  promoters = plan.promoters(product)
  for at, experiment in product.experiments {
    invariant marks_overtaken(before, register, product, plan, product.experiments[..at])
    invariant every later in product.experiments[at..] {
      identical(register.experiments.get(later.name), before.experiments.get(later.name))
    }

    if experiment.stage is not :running { continue }
    paths = experiment.groups.flat_map(group => product.overrides(group).keys())
    prove every path: Text {
      paths.has(path) == is_overridden(product.variants, experiment.groups, path)
    }

    overtake(edit register.experiments[experiment.name], paths, promoters)
    prove before.experiments.get(experiment.name) is some(was)
      and register.experiments.get(experiment.name) is some(now)
      and records_promotions(product, plan, experiment.groups, was, now)
  }
}

fn overtake(edit experiment: Experiment, paths: [Text], promoters: Map<Text, Text>) {
  claim adds_notes(old experiment, experiment)
  claim every path: Text {
    experiment.overtaken.get(path)
      == if paths.has(path) and promoters.has(path) {
        promoters.get(path)
      } else {
        (old experiment).overtaken.get(path)
      }
  }

  for path in paths {
    name = promoters.get(path) else continue
    if not is_asset_path(path) { panic("a folder's listing has only valid paths") }
    experiment.overtaken[path] = name
  }
}

fn retired_names(product: Product, plan: Plan) -> Set<Text> {
  claim are_retired(product, plan, result)

  var retired = Set<Text>()
  for at, variant in product.variants {
    if plan.fates[at] is :retired { retired.add(variant.name) }
  }

  retired
}

fn drop_variants(edit register: Register, retired: Set<Text>) {
  proved require register.is_valid() and can_go(register, retired)
  claim register.is_valid() and drops_only_variants(old register, register)
  claim every name, _ in (old register).variants {
    register.variants.has(name) == not retired.has(name)
  }

  claim every name, now in register.variants { identical((old register).variants.get(name), now) }
  claim drops_groups((old register).experiments, register.experiments, retired)

  register.variants.retain((name, _) => not retired.has(name))
  register.clearing.extend(retired.keys())
  drop_groups(edit register.experiments, retired)
  prove every name, variant in register.variants {
    (old register).variants.get(name) == variant
      and (old register).is_valid_variant(name, variant)
      and register.is_valid_variant(name, variant)
  }

  prove every name, now in register.experiments { register.is_valid_experiment(now) } by {
    prove (old register).experiments.get(name) is some(was)
      and (old register).is_valid_experiment(was)
      and can_spare(was, retired)
      and is_left_of(was, now, retired)
      and not is_spent(now)
    prove now.groups.size > 0
  }
}

fn drop_groups(edit experiments: Map<Text, Experiment>, retired: Set<Text>) {
  claim drops_groups(old experiments, experiments, retired)

  for _, edit experiment in experiments { drop_from(edit experiment, retired) }
  prove every name, was in old experiments {
    experiments.get(name) is some(now) and is_left_of(was, now, retired)
  }

  experiments.retain((_, experiment) => not is_spent(experiment))
}

fn drop_from(edit experiment: Experiment, retired: Set<Text>) {
  claim is_left_of(old experiment, experiment, retired)

  experiment.groups.retain(group => not retired.has(group))
}

// A promoted experiment is only kept so that a later cleanup retires the variants it has left.
fn is_spent(experiment: Experiment) -> Bool {
  experiment.status is :promoted and experiment.groups.all(group => group == default_name)
}
