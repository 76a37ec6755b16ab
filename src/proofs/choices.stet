// What a choice has to leave in the register.
part of choices

// Whether the only changes are that the rivals leave out what they give up, and that the chosen
// winner is no longer overtaken at the path, and may restore the old copy that it has there.
spec fn records_choice(
  before: Register,
  after: Register,
  product: Product,
  winners: [Winner],
  chosen: Winner,
  path: Str,
) -> Bool {
  identical(after, Register { ..before, experiments: after.experiments })
    and (every name, _ in after.experiments { before.experiments.has(name) })
    and every name, was in before.experiments {
      after.experiments.get(name) is some(now)
        and now == Experiment {
          ..was,
          leave_out: now.leave_out,
          overtaken: now.overtaken,
          old_copies: now.old_copies,
          restore: now.restore,
        }
        and if is_chosen(product, winners, chosen, name) {
          is_freed(was, now, path, old_copy_at(product.variants, chosen.group, path))
        } else {
          now.overtaken == was.overtaken
            and now.old_copies == was.old_copies
            and now.restore == was.restore
        }
        and every own: Text {
          now.leave_out.has(own)
            == (was.leave_out.has(own) or is_lost(product, winners, chosen, path, name, own))
        }
    }
}

spec fn is_freed(was: Experiment, now: Experiment, path: Str, old_copy: OldCopy?) -> Bool {
  every own: Text {
    if own == path {
      not now.overtaken.has(own)
        and not now.old_copies.has(own)
        and now.restore.get(own) == (old_copy?.sha256 else was.restore.get(own))
    } else {
      now.overtaken.get(own) == was.overtaken.get(own)
        and now.old_copies.get(own) == was.old_copies.get(own)
        and now.restore.get(own) == was.restore.get(own)
    }
  }
}

spec fn is_chosen(product: Product, winners: [Winner], chosen: Winner, name: Str) -> Bool {
  any winner in winners {
    winner.experiment == chosen.experiment
      and product.experiments.get(winner.experiment)?.name == name
  }
}

// Whether the choice takes the path `own` from the experiment with this name.
spec fn is_lost(
  product: Product,
  winners: [Winner],
  chosen: Winner,
  path: Str,
  name: Str,
  own: Str,
) -> Bool {
  any other in winners {
    other.experiment != chosen.experiment
      and product.experiments.get(other.experiment)?.name == name
      and gives_up(chosen, other, path, own)
  }
}

// Whether the only change is that the winners leave out what they give up.
spec fn keeps_default(
  before: Register,
  after: Register,
  product: Product,
  winners: [Winner],
  path: Str,
) -> Bool {
  identical(after, Register { ..before, experiments: after.experiments })
    and (every name, _ in after.experiments { before.experiments.has(name) })
    and every name, was in before.experiments {
      after.experiments.get(name) is some(now)
        and now == Experiment { ..was, leave_out: now.leave_out }
        and every own: Text {
          now.leave_out.has(own)
            == (was.leave_out.has(own) or is_lost_to_default(product, winners, path, name, own))
        }
    }
}

spec fn is_lost_to_default(
  product: Product,
  winners: [Winner],
  path: Str,
  name: Str,
  own: Str,
) -> Bool {
  any winner in winners {
    product.experiments.get(winner.experiment)?.name == name
      and gives_up_to_default(product, winner, path, own)
  }
}
