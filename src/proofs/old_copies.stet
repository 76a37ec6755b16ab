// What the notes on old copies have to say.
part of old_copies

// Whether this is a file with the bytes of a default that's about to change.
spec fn is_outdated(defaults: Files, changes: Entries, path: Str, entry: Entry?) -> Bool {
  changes.has(path) and entry is some(:file(digest)) and defaults.get(path) == digest
}

// Whether the variant's notes gain just its files that match a default which changes.
spec fn notes_variant(
  product: Product,
  changes: Entries,
  variant: Variant,
  was: OldCopies,
  now: OldCopies,
) -> Bool {
  opaque

  every path: Text {
    now.get(path)?.sha256
      == if is_outdated(product.defaults, changes, path, variant.entries.get(path)) {
        product.defaults.get(path)
      } else {
        was.get(path)?.sha256
      }
  }
}

// Whether the experiment's notes gain just its winner's copies of the defaults that change.
spec fn notes_winner(
  product: Product,
  changes: Entries,
  experiment: Experiment,
  group: Group,
  was: OldCopies,
  now: OldCopies,
) -> Bool {
  opaque

  every path: Text {
    now.get(path)?.sha256
      == if changes.has(path)
          and is_copy(product, experiment, path, override_at(product.variants, group, path)) {
            product.defaults.get(path)
          } else {
            was.get(path)?.sha256
          }
  }
}

spec fn notes_variants(
  before: Register,
  after: Register,
  product: Product,
  changes: Entries,
  variants: [Variant],
) -> Bool {
  every variant in variants {
    if after.variants.get(variant.name) is some(now) {
      before.variants.get(variant.name) is some(was)
        and notes_variant(product, changes, variant, was.old_copies, now.old_copies)
    }
  }
}

spec fn notes_winners(
  before: Register,
  after: Register,
  product: Product,
  changes: Entries,
  experiments: [Experiment],
) -> Bool {
  every experiment in experiments {
    if experiment.stage is :finished(group, _)
        and after.experiments.get(experiment.name) is some(now)
        and now.status is :finished {
      before.experiments.get(experiment.name) is some(was)
        and notes_winner(product, changes, experiment, group, was.old_copies, now.old_copies)
    }
  }
}

// Whether each variant and finished experiment that's left has its new old copies noted, and loses
// no note that it had.
pub spec fn notes_old_copies(
  before: Register,
  after: Register,
  product: Product,
  plan: Plan,
) -> Bool {
  notes_variants(before, after, product, plan.changes, product.variants)
    and notes_winners(before, after, product, plan.changes, product.experiments)
}

// Whether only the notes on old copies differ, and nothing is to be restored that wasn't.
pub spec fn only_tracks_old_copies(before: Register, after: Register) -> Bool {
  after.only_changes(before, [:old_copies, :variant_old_copies, :restore])
    and every name, was in before.experiments {
      after.experiments.get(name) is some(now)
        and (was.status is :finished or identical(now, was))
        and every path, digest in now.restore { was.restore.get(path) == digest }
    }
}
