// Carries out a plan. Each step is safe to stop after, and to do again:
// 1. The defaults change a file at a time, and no running group sees any of those files.
// 2. The register records the promotions, and lists the retired variants under "clearing".
// 3. Those variants' folders are removed, and then the list is.
import file_changes
import io
import ./amendments
import ./asset_paths { folders_above }
import ./plan { Plan }
import ./product { Digest, Product }
import ./register { default_name }
import ./store { Session, variants_name }

pub fn carry_out(edit session: Session, plan: Plan) {
  proved require session.product.is_read_from(session.register) and plan.is_for(session.product)

  promote(session, plan)
  session.save_register(amendments.after_promotions(session.register, session.product, plan))
  clear(edit session)
}

fn promote(session: Session, plan: Plan) {
  // Everything is copied first, so that a full disk or an edit meanwhile leaves the defaults alone.
  copies = stage_copies(session, plan)
  session.require_same_register()

  folder = session.folder
  for path, change in plan.changes {
    if change is :hidden { folder.remove("{default_name}/{path}", durable: false) }
  }

  // These cover what an interrupted run changed too, which is no longer among the plan's changes.
  promoted = plan.promoted_paths().map(path => "{default_name}/{path}")
  folders = folders_above(promoted).keys().sorted()
  for path in reverse folders {
    if path == default_name { continue }

    // A hidden path comes from the register, so it may be one that this disk can't have.
    _ = folder.remove_folder_if_empty(
      path,
      durable: false,
    ) catch io.Error { reason: :invalid, .. } {
      false
    }
  }

  for path in folders_above(copies.keys()) { folder.make_folders(path, durable: false) }
  for path, staged in copies {
    remove_empty_tree(folder, path)
    folder.rename(staged, path, durable: false)
  }

  file_changes.sync_reachable(folder, folders)
}

// Returns the name of each copy, by the path that it's for.
fn stage_copies(session: Session, plan: Plan) -> Map<Text, Text> {
  sources = variant_files(session.product)
  var copies = Map<Text, Text>()
  for path, change in plan.changes {
    :file(digest) = change else continue
    target = "{default_name}/{path}"
    replacing: Str? = if session.product.defaults.has(path) { target } else { none }
    copies[target] = session.stage_copy(sources[digest], digest, "{copies.size}", replacing)
  }

  session.folder.sync_all(copies.values())
  copies
}

// Says where a file with each digest can be read.
fn variant_files(product: Product) -> Map<Digest, Text> {
  var sources = Map<Digest, Text>()
  for variant in product.variants {
    for path, entry in variant.entries {
      if entry is :file(digest) { sources[digest] = "{variants_name}/{variant.name}/{path}" }
    }
  }

  sources
}

// Folders with no files in them aren't assets, but can be in a new file's way.
fn remove_empty_tree(folder: io.Folder, path: Str) {
  if folder.stat(path)?.kind is not some(:folder) { return }
  for below in reverse folder.walk(path, _ => true).map(entry => entry.name).sorted() {
    _ = folder.remove_folder_if_empty("{path}/{below}", durable: false)
  }

  _ = folder.remove_folder_if_empty(path, durable: false)
}

fn clear(edit session: Session) {
  if session.register.clearing.is_empty() { return }

  // Going by the listing matches names exactly, even on a disk that ignores their case.
  clearing = Set.of(session.register.clearing)
  for name in store.variant_folder_names(session.folder) {
    if clearing.has(name) {
      session.folder.remove_tree("{variants_name}/{name}", durable: false)
    }
  }

  file_changes.sync_reachable(session.folder, [variants_name])
  session.save_register(register.Register { ..session.register, clearing: [] })
}
