// The changes that the commands make to the register.
part proofs/amendments

import ./asset_paths { folders_above }
import ./concessions { concessions, concessions_to_default, gives_up, gives_up_to_default }
import ./hidden_folders { find_hidden_folders }
import ./old_copies { note_old_copies, notes_old_copies }
import ./plan { Plan, Verdict, are_verdicts_on }
import ./product { Group, Product }
import ./register { Experiment, OldCopy, Register, default_name, is_asset_path }
import ./terms {
  default_after, default_before, has_file, is_overridden, old_copy_at, override_at, stays,
}
import ./winners { Winner, is_winner_of }

// Records a choice on the winners that lost it. There it still holds if the chosen winner is
// promoted long before they are. It also lets the chosen winner undo an earlier promotion there.
pub fn after_choice(
  take register: Register,
  product: Product,
  winners: [Winner],
  chosen: Winner,
  path: Str,
) -> Register {
  proved require register.is_valid() and product.is_read_from(register)
  proved require every winner in winners { is_winner_of(product, winner) }
  claim result.is_valid()
  claim records_choice(old register, result, product, winners, chosen, path)

  spec before = register
  for at, other in winners {
    invariant records_choice(before, register, product, winners[..at], chosen, path)

    edit experiment = register.experiments[product.experiments[other.experiment].name]
    if other.experiment == chosen.experiment {
      free(edit experiment, path, product.old_copy(chosen.group, path))
    } else {
      experiment.leave_out.append(concessions(chosen, other, path))
    }

    // Only this winner's experiment is affected by going one further.
    prove every name: Text {
      is_chosen(product, winners[..at + 1], chosen, name)
        == (is_chosen(product, winners[..at], chosen, name)
          or (other.experiment == chosen.experiment
            and name == product.experiments[other.experiment].name))
    }
  }

  register
}

// Lets the winner undo an earlier promotion at this path, where it may have an old copy.
fn free(edit experiment: Experiment, path: Str, old_copy: OldCopy?) {
  claim identical(experiment, Experiment {
    ..old experiment,
    overtaken: experiment.overtaken,
    old_copies: experiment.old_copies,
    restore: experiment.restore,
  })

  claim is_freed(old experiment, experiment, path, old_copy)

  experiment.overtaken.retain((own, _) => own != path)
  experiment.old_copies.retain((own, _) => own != path)
  if old_copy is some(note) { experiment.restore[path] = note.sha256 }
}

// Whether the only changes are that the rivals leave out what they give up, and that the chosen
// winner is no longer overtaken at the path, and may restore the old copy that it has there.
spec fn records_choice(
  before: Register,
  after: Register,
  product: Product,
  winners: [Winner],
  chosen: Winner,
  path: Str,
) -> Bool {
  identical(after, Register { ..before, experiments: after.experiments })
    and (every name, _ in after.experiments { before.experiments.has(name) })
    and every name, was in before.experiments {
      after.experiments.get(name) is some(now)
        and now == Experiment {
          ..was,
          leave_out: now.leave_out,
          overtaken: now.overtaken,
          old_copies: now.old_copies,
          restore: now.restore,
        }
        and if is_chosen(product, winners, chosen, name) {
          is_freed(was, now, path, old_copy_at(product.variants, chosen.group, path))
        } else {
          now.overtaken == was.overtaken
            and now.old_copies == was.old_copies
            and now.restore == was.restore
        }
        and every own: Text {
          now.leave_out.has(own)
            == (was.leave_out.has(own) or is_lost(product, winners, chosen, path, name, own))
        }
    }
}

spec fn is_freed(was: Experiment, now: Experiment, path: Str, old_copy: OldCopy?) -> Bool {
  every own: Text {
    if own == path {
      not now.overtaken.has(own)
        and not now.old_copies.has(own)
        and now.restore.get(own) == (old_copy?.sha256 else was.restore.get(own))
    } else {
      now.overtaken.get(own) == was.overtaken.get(own)
        and now.old_copies.get(own) == was.old_copies.get(own)
        and now.restore.get(own) == was.restore.get(own)
    }
  }
}

spec fn is_chosen(product: Product, winners: [Winner], chosen: Winner, name: Str) -> Bool {
  any winner in winners {
    winner.experiment == chosen.experiment
      and product.experiments.get(winner.experiment)?.name == name
  }
}

// Whether the choice takes the path `own` from the experiment with this name.
spec fn is_lost(
  product: Product,
  winners: [Winner],
  chosen: Winner,
  path: Str,
  name: Str,
  own: Str,
) -> Bool {
  any other in winners {
    other.experiment != chosen.experiment
      and product.experiments.get(other.experiment)?.name == name
      and gives_up(chosen, other, path, own)
  }
}

// Takes the path from every winner that would change it, even one that clashes with nothing.
pub fn after_keeping_default(
  take register: Register,
  product: Product,
  winners: [Winner],
  path: Str,
) -> Register {
  proved require register.is_valid() and product.is_read_from(register)
  proved require every winner in winners { is_winner_of(product, winner) }
  claim result.is_valid()
  claim keeps_default(old register, result, product, winners, path)

  spec before = register
  for at, winner in winners {
    invariant keeps_default(before, register, product, winners[..at], path)
    invariant every _, now in register.experiments {
      now.status is :finished or now.has_no_winner_fields()
    }

    edit experiment = register.experiments[product.experiments[winner.experiment].name]
    experiment.leave_out.append(concessions_to_default(product, winner, path))
  }

  register
}

// Whether the only change is that the winners leave out what they give up.
spec fn keeps_default(
  before: Register,
  after: Register,
  product: Product,
  winners: [Winner],
  path: Str,
) -> Bool {
  identical(after, Register { ..before, experiments: after.experiments })
    and (every name, _ in after.experiments { before.experiments.has(name) })
    and every name, was in before.experiments {
      after.experiments.get(name) is some(now)
        and now == Experiment { ..was, leave_out: now.leave_out }
        and every own: Text {
          now.leave_out.has(own)
            == (was.leave_out.has(own) or is_lost_to_default(product, winners, path, name, own))
        }
    }
}

spec fn is_lost_to_default(
  product: Product,
  winners: [Winner],
  path: Str,
  name: Str,
  own: Str,
) -> Bool {
  any winner in winners {
    product.experiments.get(winner.experiment)?.name == name
      and gives_up_to_default(product, winner, path, own)
  }
}

// Returns the register for while the defaults are being changed, so that a second run isn't misled
// by them. One winner may add a file below a path that another hides, which then looks like hiding
// a folder. A winner's file that has been written looks like a copy, and a copy of the file that it
// replaced looks like an edit.
pub fn before_promotions(take register: Register, product: Product, plan: Plan) -> Register {
  proved require register.is_valid() and product.is_read_from(register) and plan.is_for(product)
  claim result.is_valid() and result.only_prepares_promotions(old register)

  // No winner that's held back is let off.
  claim every name, now in result.experiments {
    if now.promoting {
      (old register).experiments.get(name)?.promoting == true
        or is_promoted(product, plan.verdicts, name)
    }
  }

  claim prepares_promotions(old register, result, product, plan)

  spec before = register
  outcome = plan.outcome(product)
  folders = folders_above(outcome.defaults.keys())
  for at, verdict in plan.verdicts {
    invariant marks_begun(before, register, product, plan.verdicts[..at])

    if not verdict.is_safe() { continue }
    winner = verdict.winner
    edit experiment = register.experiments[product.experiments[winner.experiment].name]
    if not find_hidden_folders(outcome, folders, winner).is_empty() { experiment.promoting = true }
    experiment.writing.append(unmarked_files(product, winner))
  }

  proof marks_are_valid(before, register, product, plan)
  note_old_copies(edit register, product, plan)
  register
}

// Whether `writing` gains just the promoted winners' files, the old copies are noted, and
// `leave_out` stays as it is.
pub spec fn prepares_promotions(
  before: Register,
  after: Register,
  product: Product,
  plan: Plan,
) -> Bool {
  notes_old_copies(before, after, product, plan) and every name, was in before.experiments {
    after.experiments.get(name) is some(now) and every path: Text {
      now.writing.has(path)
          == (was.writing.has(path) or is_written(product, plan.verdicts, name, path))
        and now.leave_out == was.leave_out
    }
  }
}

// Whether the experiment with this name has a promoted winner, which asks for a file at this path.
spec fn is_written(product: Product, verdicts: [Verdict], name: Str, path: Str) -> Bool {
  any verdict in verdicts {
    verdict.is_safe()
      and product.experiments.get(verdict.winner.experiment)?.name == name
      and has_file(verdict.winner.wishes, path)
  }
}

// Whichever of the defaults have changed when a cleanup stops, the winner that's read `again` asks
// for nothing new. If it was being promoted, it asks for all that it did.
pub proof fn stopping_keeps_wishes(
  before: Register,
  prepared: Register,
  product: Product,
  plan: Plan,
  at: Size,
  left: Product,
  again: Winner,
) {
  require product.is_read_from(before),
    are_verdicts_on(product, plan.verdicts),
    at < plan.verdicts.size
  require prepares_promotions(before, prepared, product, plan)
  require left.is_read_from(prepared)
  require every path: Text {
    override_at(left.variants, again.group, path)
      == override_at(product.variants, again.group, path)
  }

  require every path: Text {
    default_before(left.defaults, path) == default_before(product.defaults, path)
      or default_before(left.defaults, path) == default_after(product.defaults, plan.changes, path)
  }

  require is_winner_of(left, again), again.group == plan.verdicts[at].winner.group
  require left.experiments.get(again.experiment)?.name
    == product.experiments.get(plan.verdicts[at].winner.experiment)?.name
  claim every path: Text {
    again.wishes.get(path) == plan.verdicts[at].winner.wishes.get(path)
      or (not plan.verdicts[at].is_safe() and not again.wishes.has(path))
  }

  // The marks go by name, and no other winner's experiment has this one's.
  was = product.experiments[plan.verdicts[at].winner.experiment]
  prove every position, other in plan.verdicts {
    if product.experiments.get(other.winner.experiment)?.name == was.name { position == at }
  }
}

// Returns the paths of the files to write for the winner, unless an earlier run has marked them.
fn unmarked_files(product: Product, winner: Winner) -> List<Text> {
  claim product.experiments.get(winner.experiment) is some(experiment) and every path: Text {
    result.has(path) == (has_file(winner.wishes, path) and not experiment.writing.has(path))
  }

  marked = product.experiments[winner.experiment].writing
  winner.wishes.keys().filter(path => winner.wants_file(path) and not marked.has(path))
}

// Returns the register for when the defaults have been changed, and the retired variants' folders
// are still to be removed.
pub fn after_promotions(take register: Register, product: Product, plan: Plan) -> Register {
  proved require register.is_valid() and product.is_read_from(register) and plan.is_for(product)
  claim result.is_valid()

  // The retired variants go, and each of the others keeps its base and what it hides.
  claim every at, variant in product.variants {
    result.variants.has(variant.name) == stays(plan.fates, at)
  }

  claim drops_only_variants(old register, result)

  // A running experiment is left as it was, except that it's overtaken at each promoted path that
  // one of its groups has or hides.
  claim marks_overtaken(old register, result, product, plan, product.experiments)

  // A promoted winner is never promoted again, and one that waits keeps just the choices against
  // it.
  claim records_verdicts(old register, result, product, plan)

  // Each file that matched a default which changes is noted, unless its variant is retired.
  claim notes_old_copies(old register, result, product, plan)

  // A variant that stays is in the same experiments as before, so a later cleanup can retire it.
  claim keeps_groups(old register, result)
  claim every name, _ in result.experiments { (old register).experiments.has(name) }

  spec before = register
  retired = retired_names(product, plan)
  mark_promoted(edit register, product, plan)
  proof retired_can_go(before, register, product, plan, retired)
  drop_variants(edit register, retired)
  prove every name, was in before.experiments {
    if was.status is :running {
      register.experiments.get(name) is some(now) and identical(now, was)
    }
  }

  prove records_verdicts(before, register, product, plan) and keeps_groups(before, register)
  mark_overtaken(edit register, product, plan)
  prove keeps_groups(before, register)
  prove every name, now in register.experiments {
    if now.status is :finished {
      before.experiments.get(name) is some(was) and identical(now.old_copies, was.old_copies)
    }
  }

  note_old_copies(edit register, product, plan)
  register
}

spec fn records_verdicts(before: Register, after: Register, product: Product, plan: Plan) -> Bool {
  every verdict in plan.verdicts {
    product.experiments.get(verdict.winner.experiment) is some(experiment)
      and before.experiments.get(experiment.name) is some(was)
      and if verdict.is_safe() {
        after.experiments.get(experiment.name) is not some(now) or now.status is :promoted
      } else {
        after.experiments.get(experiment.name) is some(now)
          and now.status is :finished
          and now.scope == was.scope
          and now.winner == was.winner
          and now.leave_out == was.leave_out
          and identical(now.overtaken, was.overtaken)
          and now.promoting == was.promoting
          and now.writing == was.writing
      }
  }
}

spec fn keeps_groups(before: Register, after: Register) -> Bool {
  every name, was in before.experiments {
    every group, _ in after.variants {
      was.groups.has(group) == (after.experiments.get(name) is some(now) and now.groups.has(group))
    }
  }
}

spec fn marks_overtaken(
  before: Register,
  after: Register,
  product: Product,
  plan: Plan,
  experiments: [product.Experiment],
) -> Bool {
  every experiment in experiments {
    if experiment.stage is :running {
      before.experiments.get(experiment.name) is some(was)
        and after.experiments.get(experiment.name) is some(now)
        and records_promotions(product, plan, experiment.groups, was, now)
    }
  }
}

spec fn records_promotions(
  product: Product,
  plan: Plan,
  groups: [Group],
  was: Experiment,
  now: Experiment,
) -> Bool {
  opaque

  identical(now, Experiment { ..was, overtaken: now.overtaken }) and every path: Text {
    if plan.promotes(path) and is_overridden(product.variants, groups, path) {
      now.overtaken.get(path) is some(name) and plan.promotes_for(product, name, path)
    } else {
      now.overtaken.get(path) == was.overtaken.get(path)
    }
  }
}

// Whether no variant is added or has its base or hides changed, and those that are dropped join the
// ones to clear.
pub spec fn drops_only_variants(before: Register, after: Register) -> Bool {
  (every name, variant in after.variants {
    before.variants.get(name) is some(was)
      and variant.base == was.base
      and variant.hides == was.hides
  })
    and every name: Text {
      after.clearing.has(name)
        == (before.clearing.has(name)
          or (before.variants.has(name) and not after.variants.has(name)))
    }
}

fn mark_promoted(edit register: Register, product: Product, plan: Plan) {
  claim marks_promoted(old register, register, product, plan)

  for verdict in plan.verdicts {
    if not verdict.is_safe() { continue }
    edit experiment = register.experiments[product.experiments[verdict.winner.experiment].name]
    experiment = Experiment {
      status: :promoted,
      groups: experiment.groups,
      scope: none,
      old_copies: Map(),
      restore: Map(),
      writing: [],
    }
  }
}

// A wish with "no change" counts too, since an interrupted run may have changed it already.
fn mark_overtaken(edit register: Register, product: Product, plan: Plan) {
  proved require register.is_valid()
    and product.experiments.all_distinct(experiment => experiment.name)
  proved require every experiment in product.experiments {
    if experiment.stage is :running {
      register.experiments.get(experiment.name) is some(own) and own.status is :running
    }
  }

  claim register.is_valid() and only_marks_overtaken(old register, register)
  claim marks_overtaken(old register, register, product, plan, product.experiments)

  spec before = register
  promoters = plan.promoters(product)
  for at, experiment in product.experiments {
    invariant marks_overtaken(before, register, product, plan, product.experiments[..at])
    invariant every later in product.experiments[at..] {
      identical(register.experiments.get(later.name), before.experiments.get(later.name))
    }

    if experiment.stage is not :running { continue }
    paths = experiment.groups.flat_map(group => product.overrides(group).keys())
    prove every path: Text {
      paths.has(path) == is_overridden(product.variants, experiment.groups, path)
    }

    overtake(edit register.experiments[experiment.name], paths, promoters)
    prove before.experiments.get(experiment.name) is some(was)
      and register.experiments.get(experiment.name) is some(now)
      and records_promotions(product, plan, experiment.groups, was, now)
  }
}

fn overtake(edit experiment: Experiment, paths: [Text], promoters: Map<Text, Text>) {
  claim adds_notes(old experiment, experiment)
  claim every path: Text {
    experiment.overtaken.get(path)
      == if paths.has(path) and promoters.has(path) {
        promoters.get(path)
      } else {
        (old experiment).overtaken.get(path)
      }
  }

  for path in paths {
    name = promoters.get(path) else continue
    if not is_asset_path(path) { panic("a folder's listing has only valid paths") }
    experiment.overtaken[path] = name
  }
}

fn retired_names(product: Product, plan: Plan) -> Set<Text> {
  claim are_retired(product, plan, result)

  var retired = Set<Text>()
  for at, variant in product.variants {
    if plan.fates[at] is :retired { retired.add(variant.name) }
  }

  retired
}

fn drop_variants(edit register: Register, retired: Set<Text>) {
  proved require register.is_valid() and can_go(register, retired)
  claim register.is_valid() and drops_only_variants(old register, register)
  claim every name, _ in (old register).variants {
    register.variants.has(name) == not retired.has(name)
  }

  claim every name, now in register.variants { identical((old register).variants.get(name), now) }
  claim drops_groups((old register).experiments, register.experiments, retired)

  register.variants.retain((name, _) => not retired.has(name))
  register.clearing.extend(retired.keys())
  drop_groups(edit register.experiments, retired)
  prove every name, variant in register.variants {
    (old register).variants.get(name) == variant
      and (old register).is_valid_variant(name, variant)
      and register.is_valid_variant(name, variant)
  }

  prove every name, now in register.experiments { register.is_valid_experiment(now) } by {
    prove (old register).experiments.get(name) is some(was)
      and (old register).is_valid_experiment(was)
      and can_spare(was, retired)
      and is_left_of(was, now, retired)
      and not is_spent(now)
    prove now.groups.size > 0
  }
}

fn drop_groups(edit experiments: Map<Text, Experiment>, retired: Set<Text>) {
  claim drops_groups(old experiments, experiments, retired)

  for _, edit experiment in experiments { drop_from(edit experiment, retired) }
  prove every name, was in old experiments {
    experiments.get(name) is some(now) and is_left_of(was, now, retired)
  }

  experiments.retain((_, experiment) => not is_spent(experiment))
}

fn drop_from(edit experiment: Experiment, retired: Set<Text>) {
  claim is_left_of(old experiment, experiment, retired)

  experiment.groups.retain(group => not retired.has(group))
}

// A promoted experiment is only kept so that a later cleanup retires the variants it has left.
fn is_spent(experiment: Experiment) -> Bool {
  experiment.status is :promoted and experiment.groups.all(group => group == default_name)
}
