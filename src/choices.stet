// What `choose` records in the register.
part proofs/choices

import ./concessions { concessions, concessions_to_default, gives_up, gives_up_to_default }
import ./product { Product }
import ./register { Experiment, OldCopy, Register }
import ./terms { old_copy_at }
import ./winners { Winner, is_winner_of }

// Records a choice on the winners that lost it. There it still holds if the chosen winner is
// promoted long before they are. It also lets the chosen winner undo an earlier promotion there.
pub fn after_choice(
  take register: Register,
  product: Product,
  winners: [Winner],
  chosen: Winner,
  path: Str,
) -> Register {
  proved require register.is_valid() and product.is_read_from(register)
  proved require every winner in winners { is_winner_of(product, winner) }
  claim result.is_valid()
  claim records_choice(old register, result, product, winners, chosen, path)

  spec before = register
  for at, other in winners {
    invariant records_choice(before, register, product, winners[..at], chosen, path)

    edit experiment = register.experiments[product.experiments[other.experiment].name]
    if other.experiment == chosen.experiment {
      free(edit experiment, path, product.old_copy(chosen.group, path))
    } else {
      experiment.leave_out.append(concessions(chosen, other, path))
    }

    // Only this winner's experiment is affected by going one further.
    prove every name: Text {
      is_chosen(product, winners[..at + 1], chosen, name)
        == (is_chosen(product, winners[..at], chosen, name)
          or (other.experiment == chosen.experiment
            and name == product.experiments[other.experiment].name))
    }
  }

  register
}

// Lets the winner undo an earlier promotion at this path, where it may have an old copy.
fn free(edit experiment: Experiment, path: Str, old_copy: OldCopy?) {
  claim identical(experiment, Experiment {
    ..old experiment,
    overtaken: experiment.overtaken,
    old_copies: experiment.old_copies,
    restore: experiment.restore,
  })

  claim is_freed(old experiment, experiment, path, old_copy)

  experiment.overtaken.retain((own, _) => own != path)
  experiment.old_copies.retain((own, _) => own != path)
  if old_copy is some(note) { experiment.restore[path] = note.sha256 }
}

// Takes the path from every winner that would change it, even one that clashes with nothing.
pub fn after_keeping_default(
  take register: Register,
  product: Product,
  winners: [Winner],
  path: Str,
) -> Register {
  proved require register.is_valid() and product.is_read_from(register)
  proved require every winner in winners { is_winner_of(product, winner) }
  claim result.is_valid()
  claim keeps_default(old register, result, product, winners, path)

  spec before = register
  for at, winner in winners {
    invariant keeps_default(before, register, product, winners[..at], path)
    invariant every _, now in register.experiments {
      now.status is :finished or now.has_no_winner_fields()
    }

    edit experiment = register.experiments[product.experiments[winner.experiment].name]
    experiment.leave_out.append(concessions_to_default(product, winner, path))
  }

  register
}
