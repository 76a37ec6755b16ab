// Notes the files that match a default as a cleanup replaces or removes it. Afterward nothing else
// could tell them from edits.
part proofs/old_copies

import ./plan { Plan }
import ./product { Entries, Entry, Experiment, Files, Group, Product, Variant }
import ./register { OldCopies, OldCopy, Register }
import ./terms { override_at }
import ./winners { is_copy }

// Updates all that the register says of old copies, for the defaults that the plan changes.
//
// A cleanup does this to both of the registers that it works out. The first is saved before the
// defaults change, since a run that was cut short couldn't find the old copies again. The second
// replaces it, and is made from the register as it was read, so it would otherwise lose the notes.
pub fn track_old_copies(edit register: Register, product: Product, plan: Plan) {
  proved require register.is_valid()
    and product.variants.all_distinct(variant => variant.name)
    and product.experiments.all_distinct(experiment => experiment.name)
  claim register.is_valid() and only_tracks_old_copies(old register, register)
  claim notes_old_copies(old register, register, product, plan)

  note_old_copies(edit register, product, plan)
  lapse_restores(edit register, plan.changes)
}

// A choice to bring back a file wasn't a choice against whatever is promoted there later.
fn lapse_restores(edit register: Register, changes: Entries) {
  claim register.only_changes(old register, [:restore])
  claim only_tracks_old_copies(old register, register)

  for _, edit experiment in register.experiments {
    if experiment.status is not :finished { continue }
    experiment.restore.retain(
      (path, digest) => (changes.get(path) else :file(digest)) == :file(digest)
    )
  }
}

// A variant's note makes any winner wait that would bring the file back. A finished experiment gets
// one too, so that its winner leaves the file out.
fn note_old_copies(edit register: Register, product: Product, plan: Plan) {
  proved require product.variants.all_distinct(variant => variant.name)
    and product.experiments.all_distinct(experiment => experiment.name)
  claim only_tracks_old_copies(old register, register)
  claim notes_old_copies(old register, register, product, plan)

  spec before = register
  promoters = plan.promoters(product)
  for at, variant in product.variants {
    invariant identical(register, Register { ..before, variants: register.variants })
    invariant register.has_variants_of(before)
    invariant notes_variants(before, register, product, plan.changes, product.variants[..at])
    invariant every later in product.variants[at..] {
      identical(register.variants.get(later.name), before.variants.get(later.name))
    }

    if edit register.variants.get(variant.name) is some(own) {
      paths = outdated_files(product.defaults, plan.changes, variant.entries)
      add_notes(edit own.old_copies, paths, product.defaults, promoters)
    }
  }

  spec halfway = register
  for at, experiment in product.experiments {
    invariant identical(register.variants, halfway.variants)
      and only_tracks_old_copies(before, register)
    invariant notes_winners(before, register, product, plan.changes, product.experiments[..at])
    invariant every later in product.experiments[at..] {
      identical(register.experiments.get(later.name), before.experiments.get(later.name))
    }

    :finished(group, _) = experiment.stage else continue
    if edit register.experiments.get(experiment.name) is some(own) and own.status is :finished {
      paths = outdated_files(product.defaults, plan.changes, product.overrides(group))
        .filter(path => not experiment.writing.has(path))
      add_notes(edit own.old_copies, paths, product.defaults, promoters)
    }
  }
}

// Returns the paths of the files that have the bytes of a default which is about to change.
fn outdated_files(defaults: Files, changes: Entries, entries: Entries) -> List<Text> {
  claim every path: Text {
    result.has(path) == is_outdated(defaults, changes, path, entries.get(path))
  }

  entries.filter_map((path, entry) => {
    if changes.has(path) and entry is :file(digest) and defaults.get(path) == digest {
      path
    } else {
      none
    }
  })
}

// An earlier note also comes to name the experiment that's now promoted at its path.
fn add_notes(edit notes: OldCopies, paths: [Text], defaults: Files, promoters: Map<Text, Text>) {
  claim every path: Text {
    notes.get(path)?.sha256
      == if paths.has(path) { defaults.get(path) } else { (old notes).get(path)?.sha256 }
  }

  for path, edit note in notes {
    if promoters.get(path) is some(name) { note.replaced_by = name }
  }

  ordered = paths.sorted()
  for at, path in ordered {
    invariant every own: Text {
      notes.get(own)?.sha256
        == if ordered[..at].has(own) { defaults.get(own) } else { (old notes).get(own)?.sha256 }
    }

    notes[path] = OldCopy { sha256: defaults[path], replaced_by: promoters[path] }
  }
}
