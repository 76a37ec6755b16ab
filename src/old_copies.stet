// Notes the files that match a default as a cleanup replaces or removes it. Afterward nothing else
// could tell them from edits.
import ./plan { Plan }
import ./product { Entries, Files, Product }
import ./register { OldCopies, OldCopy, Register }

pub fn note_old_copies(edit register: Register, product: Product, plan: Plan) {
  promoters = plan.promoters(product)
  for variant in product.variants {
    if edit register.variants.get(variant.name) is some(own) {
      paths = variant.entries.keys().filter(path => {
        is_outdated(product, plan.changes, path, variant.entries[path])
      })

      add_notes(edit own.old_copies, paths, product.defaults, promoters)
    }
  }

  // A choice to bring back a file wasn't a choice against whatever is promoted there later.
  for _, edit experiment in register.experiments {
    experiment.restore.retain((path, digest) => {
      (plan.changes.get(path) else :file(digest)) == :file(digest)
    })
  }
}

// Whether this is a file with the bytes of a default that's about to change.
fn is_outdated(product: Product, changes: Entries, path: Str, entry: product.Entry?) -> Bool {
  changes.has(path) and entry is some(:file(digest)) and product.defaults.get(path) == digest
}

fn add_notes(edit notes: OldCopies, paths: [Text], defaults: Files, promoters: Map<Text, Text>) {
  for path, edit note in notes {
    if promoters.get(path) is some(name) { note.replaced_by = name }
  }

  for path in paths.sorted() {
    notes[path] = OldCopy { sha256: defaults[path], replaced_by: promoters[path] }
  }
}
