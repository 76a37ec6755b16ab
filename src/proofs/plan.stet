// The lemmas behind the plan's claims.
part of plan

// A file and one below it would come from one winner, which is a misfit, or from two that clash.
proof fn promotions_fit(product: Product, verdicts: [Verdict], changes: Entries, path: Text) {
  require are_verdicts_on(product, verdicts), is_asked_for(verdicts, changes)
  require every verdict in verdicts {
    if verdict.is_safe() { is_granted(product.defaults, changes, verdict.winner) }
  }

  claim not misfit_at(product.defaults, changes, path)

  prove every verdict in verdicts {
    if verdict.is_safe() {
      not misfit_at(product.defaults, verdict.winner.wishes, path)
        and not has_rival_among(verdicts, verdict.winner, path)
    }
  }

  prove every below: Text {
    if lies_below(below, path)
        and is_file_with(product.defaults, changes, path)
        and is_file_with(product.defaults, changes, below) {
      not changes.has(path) and not changes.has(below)
    }
  } by {
    prove every one in verdicts {
      if one.is_safe() {
        not (has_file(one.winner.wishes, path)
            and is_file_with(product.defaults, one.winner.wishes, below))
          and not (has_file(one.winner.wishes, below)
            and is_file_with(product.defaults, one.winner.wishes, path))
      }
    }

    prove every one in verdicts {
      every other in verdicts {
        if one.is_safe()
            and has_file(one.winner.wishes, path)
            and has_file(other.winner.wishes, below) {
          one.winner.experiment == other.winner.experiment
        }
      }
    }

    prove every one in verdicts {
      every other in verdicts {
        if one.is_safe() and has_file(one.winner.wishes, path) {
          not has_file(other.winner.wishes, below)
        }
      }
    }

    prove not changes.has(path)
  }
}
