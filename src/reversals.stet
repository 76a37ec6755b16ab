// Paths at which a winner would undo an earlier promotion, which it may only do by a person's
// choice.
import ./product { Product }
import ./terms { default_before, old_copy_at }
import ./winners { Winner }

// Whether the winner's file at this path is an old copy that nobody has chosen to bring back.
pub spec fn is_unchosen_old_copy(product: Product, winner: Winner, path: Str) -> Bool {
  opaque

  old_copy_at(product.variants, winner.group, path) is some(note)
    and product.experiments.get(winner.experiment) is some(experiment)
    and experiment.restore.get(path) != note.sha256
}

// Whether the winner would change the defaults at a path that was promoted while its test ran or
// while it waited with a copy, or would change them back to an old copy.
pub spec fn reverses_at(product: Product, winner: Winner, path: Str) -> Bool {
  product.experiments.get(winner.experiment) is some(experiment)
    and (experiment.overtaken.has(path)
      or experiment.old_copies.has(path)
      or is_unchosen_old_copy(product, winner, path))
    and winner.wishes.get(path) is some(wish)
    and wish != default_before(product.defaults, path)
}

// Returns the paths at which the winner clashes with an earlier promotion.
pub fn find_reversals(product: Product, winner: Winner) -> List<Text> {
  claim every path: Text { result.has(path) == reverses_at(product, winner, path) }

  experiment = product.experiments[winner.experiment]
  var paths = product.noted_paths(winner.group)
  paths.extend(experiment.overtaken.keys() + experiment.old_copies.keys())
  prove every path: Text {
    if reverses_at(product, winner, path) { paths.has(path) }
  }

  paths.keys().filter(path => {
    winner.would_change(product, path) and earlier_promotion(product, winner, path) is not none
  })
}

// Returns the experiment whose promotion at this path the winner may not undo without a choice.
pub fn earlier_promotion(product: Product, winner: Winner, path: Str) -> Text? {
  claim product.experiments.get(winner.experiment) is some(own)
    and (result is not none)
      == (own.overtaken.has(path)
        or own.old_copies.has(path)
        or is_unchosen_old_copy(product, winner, path))

  experiment = product.experiments[winner.experiment]
  if product.old_copy(winner.group, path) is some(note)
      and experiment.restore.get(path) != note.sha256 {
    return note.replaced_by
  }

  if experiment.old_copies.get(path) is some(note) { return note.replaced_by }
  experiment.overtaken.get(path)
}
