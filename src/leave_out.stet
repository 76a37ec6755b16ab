// The check on each experiment's `leave_out`, which people may edit by hand.
import ./product { Product }
import ./register
import ./terms { override_at }

// Whether each entry in a `leave_out` keeps one of its winner's files or hidden paths from being
// promoted.
pub spec fn leaves_out_own_paths(product: Product) -> Bool {
  every experiment in product.experiments {
    if experiment.stage is :finished(group, leave_out) {
      every path in leave_out { override_at(product.variants, group, path) is not none }
    }
  }
}

pub fn check_leave_out(product: Product) {
  claim succeeds == leaves_out_own_paths(product)

  for experiment in product.experiments {
    :finished(group, leave_out) = experiment.stage else continue
    for path in leave_out {
      if product.override(group, path) is none {
        fail register.Invalid {
          message: "experiment \"{experiment.name}\" leaves out \"{path}\", "
            + "which isn't a path that its winner has or hides",
        }
      }
    }
  }
}
