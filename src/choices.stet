// What `choose` records in the register.
part proofs/choices

import ./concessions { Side, concessions, gives_up }
import ./product { Product }
import ./register { Experiment, OldCopy, Register }
import ./terms { old_copy_at }
import ./winners { Winner, is_winner_of }

// Records a choice on the winners that lost it. There it still holds if the chosen winner is
// promoted long before they are. It also lets a chosen winner undo an earlier promotion there.
pub fn after_choice(
  take register: Register,
  product: Product,
  winners: [Winner],
  side: Side,
  path: Str,
) -> Register {
  proved require register.is_valid() and product.is_read_from(register)
  proved require every winner in winners { is_winner_of(product, winner) }
  proved require side is not :winner(chosen) or is_winner_of(product, chosen)
  claim result.is_valid()
  claim records_choice(old register, result, product, winners, side, path)

  spec before = register
  for at, winner in winners {
    invariant register.only_changes(before, [:leave_out])
    invariant records_losses(before, register, product, winners[..at], side, path)

    edit experiment = register.experiments[product.experiments[winner.experiment].name]
    experiment.leave_out.append(concessions(product, side, winner, path))
  }

  if side is :winner(chosen) {
    edit experiment = register.experiments[product.experiments[chosen.experiment].name]
    free(edit experiment, path, product.old_copy(chosen.group, path))
  }

  register
}

// Lets the winner undo an earlier promotion at this path, where it may have an old copy.
fn free(edit experiment: Experiment, path: Str, old_copy: OldCopy?) {
  claim experiment.only_changes(old experiment, [:overtaken, :old_copies, :restore])
  claim is_freed(old experiment, experiment, path, old_copy)

  experiment.overtaken.retain((own, _) => own != path)
  experiment.old_copies.retain((own, _) => own != path)
  if old_copy is some(note) { experiment.restore[path] = note.sha256 }
}
