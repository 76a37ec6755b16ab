// What `apply` records in the register before it changes the defaults.
part proofs/preparations

import ./hidden_folders { find_hidden_folders }
import ./old_copies { notes_old_copies, track_old_copies }
import ./plan { Plan, Verdict, are_verdicts_on, is_promoted }
import ./product { Product }
import ./register { Experiment, Register }
import ./terms { default_after, default_before, has_file, override_at }
import ./winners { Winner, is_winner_of }

// Returns the register for while the defaults are being changed, so that a second run isn't misled
// by them. One winner may add a file below a path that another hides, which then looks like hiding
// a folder. A winner's file that has been written looks like a copy, and a copy of the file that it
// replaced looks like an edit.
pub fn before_promotions(take register: Register, product: Product, plan: Plan) -> Register {
  proved require register.is_valid() and product.is_read_from(register) and plan.is_for(product)
  claim result.is_valid() and result.only_prepares_promotions(old register)

  // No winner that's held back is let off.
  claim every name, now in result.experiments {
    if now.promoting {
      (old register).experiments.get(name)?.promoting == true
        or is_promoted(product, plan.verdicts, name)
    }
  }

  claim prepares_promotions(old register, result, product, plan)

  spec before = register
  outcome = plan.outcome(product)
  for at, verdict in plan.verdicts {
    invariant marks_begun(before, register, product, plan.verdicts[..at])

    if not verdict.is_safe() { continue }
    winner = verdict.winner
    edit experiment = register.experiments[product.experiments[winner.experiment].name]
    if not find_hidden_folders(outcome, winner).is_empty() { experiment.promoting = true }
    experiment.writing.append(unmarked_files(product, winner))
  }

  proof marks_are_valid(before, register, product, plan)
  track_old_copies(edit register, product, plan)
  register
}

// Returns the paths of the files to write for the winner, unless an earlier run has marked them.
fn unmarked_files(product: Product, winner: Winner) -> List<Text> {
  claim product.experiments.get(winner.experiment) is some(experiment) and every path: Text {
    result.has(path) == (has_file(winner.wishes, path) and not experiment.writing.has(path))
  }

  marked = product.experiments[winner.experiment].writing
  winner.wishes.keys().filter(path => winner.wants_file(path) and not marked.has(path))
}
