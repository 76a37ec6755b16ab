// The changes that the commands make to the register.
import ./clashes { concessions }
import ./plan { Plan }
import ./product { Product }
import ./register { Experiment, Register, default_name }
import ./winners { Winner }

// Records a choice on the winners that lost it. There it still holds if the chosen winner is
// promoted long before they are.
pub fn after_choice(
  take register: Register,
  product: Product,
  winners: [Winner],
  chosen: Winner,
  path: Str,
) -> Register {
  for other in winners {
    if other.experiment == chosen.experiment { continue }
    edit experiment = register.experiments[product.experiments[other.experiment].name]
    experiment.leave_out.append(concessions(chosen, other, path))
  }

  register
}

// Returns the register for when the defaults have been changed, and the retired variants' folders
// are still to be removed.
pub fn after_promotions(take register: Register, product: Product, plan: Plan) -> Register {
  for verdict in plan.verdicts {
    if not verdict.is_safe() { continue }
    edit experiment = register.experiments[product.experiments[verdict.winner.experiment].name]
    experiment = Experiment { status: :promoted, groups: experiment.groups }
  }

  var retired = Set<Text>()
  for at, variant in product.variants {
    if plan.fates[at] is :retired { retired.add(variant.name) }
  }

  register.variants.retain((name, _) => not retired.has(name))
  register.clearing.extend(retired.keys())
  for _, edit experiment in register.experiments {
    experiment.groups.retain(group => not retired.has(group))
  }

  register.experiments.retain((_, experiment) => not is_spent(experiment))
  register
}

// A promoted experiment is only kept so that a later cleanup retires the variants it has left.
fn is_spent(experiment: Experiment) -> Bool {
  experiment.status is :promoted and experiment.groups.all(group => group == default_name)
}
