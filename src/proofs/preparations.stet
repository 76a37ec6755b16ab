// What the preparations have to say, and why they're enough for a second run.
part of preparations

// Whether `writing` gains just the promoted winners' files, the old copies are noted, and
// `leave_out` stays as it is.
pub spec fn prepares_promotions(
  before: Register,
  after: Register,
  product: Product,
  plan: Plan,
) -> Bool {
  notes_old_copies(before, after, product, plan) and every name, was in before.experiments {
    after.experiments.get(name) is some(now) and every path: Text {
      now.writing.has(path)
          == (was.writing.has(path) or is_written(product, plan.verdicts, name, path))
        and now.leave_out == was.leave_out
    }
  }
}

// Whether the experiment with this name has a promoted winner, which asks for a file at this path.
spec fn is_written(product: Product, verdicts: [Verdict], name: Str, path: Str) -> Bool {
  any verdict in verdicts {
    verdict.is_safe()
      and product.experiments.get(verdict.winner.experiment)?.name == name
      and has_file(verdict.winner.wishes, path)
  }
}

// Whether the only changes are to the promoted winners' `promoting` and `writing`.
spec fn marks_begun(
  before: Register,
  after: Register,
  product: Product,
  verdicts: [Verdict],
) -> Bool {
  after.only_changes(before, [:promoting, :writing]) and every name, was in before.experiments {
    after.experiments.get(name) is some(now)
      and (is_promoted(product, verdicts, name) or identical(now, was))
      and every path: Text {
        now.writing.has(path)
          == (was.writing.has(path) or is_written(product, verdicts, name, path))
      }
  }
}

proof fn marks_are_valid(before: Register, after: Register, product: Product, plan: Plan) {
  require before.is_valid(), product.is_read_from(before), are_verdicts_on(product, plan.verdicts)
  require marks_begun(before, after, product, plan.verdicts)
  claim after.is_valid()
  claim every name, was in before.experiments {
    was.status is :finished or not any verdict in plan.verdicts {
      product.experiments.get(verdict.winner.experiment)?.name == name
    }
  }
}

// Whichever of the defaults have changed when a cleanup stops, the winner that's read `again` asks
// for nothing new. If it was being promoted, it asks for all that it did.
pub proof fn stopping_keeps_wishes(
  before: Register,
  prepared: Register,
  product: Product,
  plan: Plan,
  at: Size,
  left: Product,
  again: Winner,
) {
  require product.is_read_from(before),
    are_verdicts_on(product, plan.verdicts),
    at < plan.verdicts.size
  require prepares_promotions(before, prepared, product, plan)
  require left.is_read_from(prepared)
  require every path: Text {
    override_at(left.variants, again.group, path)
      == override_at(product.variants, again.group, path)
  }

  require every path: Text {
    default_before(left.defaults, path) == default_before(product.defaults, path)
      or default_before(left.defaults, path) == default_after(product.defaults, plan.changes, path)
  }

  require is_winner_of(left, again), again.group == plan.verdicts[at].winner.group
  require left.experiments.get(again.experiment)?.name
    == product.experiments.get(plan.verdicts[at].winner.experiment)?.name
  claim every path: Text {
    again.wishes.get(path) == plan.verdicts[at].winner.wishes.get(path)
      or (not plan.verdicts[at].is_safe() and not again.wishes.has(path))
  }

  // The marks go by name, and no other winner's experiment has this one's.
  was = product.experiments[plan.verdicts[at].winner.experiment]
  prove every position, other in plan.verdicts {
    if product.experiments.get(other.winner.experiment)?.name == was.name { position == at }
  }
}
