// What a choice has to leave in the register.
part of choices

// Whether the only changes are that the winners leave out what they give up, and that a chosen
// winner is no longer overtaken at the path, and may restore the old copy that it has there.
spec fn records_choice(
  before: Register,
  after: Register,
  product: Product,
  winners: [Winner],
  side: Side,
  path: Str,
) -> Bool {
  after.only_changes(before, [:leave_out, :overtaken, :old_copies, :restore])
    and records_losses(before, after, product, winners, side, path)
    and every name, was in before.experiments {
      after.experiments.get(name) is some(now)
        and if side is :winner(chosen)
            and product.experiments.get(chosen.experiment)?.name == name {
              is_freed(was, now, path, old_copy_at(product.variants, chosen.group, path))
            } else {
              now.only_changes(was, [:leave_out])
            }
    }
}

// Whether each `leave_out` gains just what its winner gives up.
spec fn records_losses(
  before: Register,
  after: Register,
  product: Product,
  winners: [Winner],
  side: Side,
  path: Str,
) -> Bool {
  every name, was in before.experiments {
    after.experiments.get(name) is some(now) and every own: Text {
      now.leave_out.has(own)
        == (was.leave_out.has(own) or is_lost(product, winners, side, path, name, own))
    }
  }
}

// Whether the choice takes the path `own` from the experiment with this name.
spec fn is_lost(
  product: Product,
  winners: [Winner],
  side: Side,
  path: Str,
  name: Str,
  own: Str,
) -> Bool {
  any winner in winners {
    product.experiments.get(winner.experiment)?.name == name
      and gives_up(product, side, winner, path, own)
  }
}

spec fn is_freed(was: Experiment, now: Experiment, path: Str, old_copy: OldCopy?) -> Bool {
  every own: Text {
    if own == path {
      not now.overtaken.has(own)
        and not now.old_copies.has(own)
        and now.restore.get(own) == (old_copy?.sha256 else was.restore.get(own))
    } else {
      now.overtaken.get(own) == was.overtaken.get(own)
        and now.old_copies.get(own) == was.old_copies.get(own)
        and now.restore.get(own) == was.restore.get(own)
    }
  }
}
