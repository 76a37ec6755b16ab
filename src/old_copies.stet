// Notes the files that match a default as a cleanup replaces or removes it. Afterward nothing else
// could tell them from edits.
import ./plan { Plan }
import ./product { Entries, Files, Product }
import ./register { OldCopies, OldCopy, Register }

// A variant's note makes any winner wait that would bring the file back. A finished experiment gets
// one too, so that its winner leaves the file out.
pub fn note_old_copies(edit register: Register, product: Product, plan: Plan) {
  promoters = plan.promoters(product)
  for variant in product.variants {
    if edit register.variants.get(variant.name) is some(own) {
      paths = outdated_files(product.defaults, plan.changes, variant.entries)
      add_notes(edit own.old_copies, paths, product.defaults, promoters)
    }
  }

  for experiment in product.experiments {
    :finished(group, _) = experiment.stage else continue
    if edit register.experiments.get(experiment.name) is some(own) and own.status is :finished {
      paths = outdated_files(product.defaults, plan.changes, product.overrides(group))
        .filter(path => not experiment.writing.has(path))
      add_notes(edit own.old_copies, paths, product.defaults, promoters)

      // A choice to bring back a file wasn't a choice against whatever is promoted there later.
      own.restore.retain(
        (path, digest) => (plan.changes.get(path) else :file(digest)) == :file(digest)
      )
    }
  }
}

// Returns the paths of the files that have the bytes of a default which is about to change.
fn outdated_files(defaults: Files, changes: Entries, entries: Entries) -> List<Text> {
  entries.filter_map((path, entry) => {
    if changes.has(path) and entry is :file(digest) and defaults.get(path) == digest {
      path
    } else {
      none
    }
  })
}

fn add_notes(edit notes: OldCopies, paths: [Text], defaults: Files, promoters: Map<Text, Text>) {
  for path, edit note in notes {
    if promoters.get(path) is some(name) { note.replaced_by = name }
  }

  for path in paths.sorted() {
    notes[path] = OldCopy { sha256: defaults[path], replaced_by: promoters[path] }
  }
}
