// Carries out a plan. Each step is safe to stop after, and to do again:
// 1. The register is prepared with what a second run couldn't work out once step 2 had begun.
// 2. The defaults change a file at a time, and no running group sees any of those files.
// 3. The register records the promotions, and lists the retired variants under "clearing".
// 4. Those variants' folders are removed, and then the list is.
import file_changes
import io
import ./asset_paths { folders_above }
import ./plan { Plan }
import ./preparations { before_promotions, prepares_promotions }
import ./product { Entries, Product }
import ./promotions { after_promotions }
import ./register { default_name }
import ./store { Session, variants_name }

pub fn carry_out(edit session: Session, plan: Plan) {
  proved require session.product.is_read_from(session.register) and plan.is_for(session.product)

  // The register never calls a winner promoted too soon, and no folder goes while it's needed.
  claim before Session.save_register(_, _) { promote returned _ }
  claim before io.Folder.remove_tree(_, _, _) { Session.save_register returned _ }

  // The defaults only change once the new files are all staged, and a second run can tell what each
  // winner asked for.
  claim before promote(_, _, _) {
    stage_files returned _ and Session.save_preparations returned _
  }

  claim before Session.save_preparations(_, prepared) {
    prepares_promotions((old session).register, prepared, (old session).product, plan)
  }

  claim never uses files except [
    files.read,
    Session.require_permissions_kept,
    Session.stage_file,
    io.Folder.sync_all,
    Session.save_preparations,
    promote,
    Session.save_register,
    clear,
  ]

  amended = after_promotions(session.register, session.product, plan)

  // The register may not be saved until the defaults have changed, which is too late to stop.
  if amended != session.register or not amended.clearing.is_empty() {
    session.require_permissions_kept(store.register_name)
  }

  // Everything is staged first, so that a full disk or an edit meanwhile leaves the product alone.
  staged = stage_files(session, plan)
  session.save_preparations(before_promotions(session.register, session.product, plan))
  promote(session, plan, staged)
  session.save_register(amended)
  clear(edit session)
}

fn promote(session: Session, plan: Plan, staged: Map<Text, Text>) {
  proved require every path, _ in staged { plan.changes.get(path) is some(:file(_)) }

  // Only the files that the plan changes are removed or replaced.
  claim before io.Folder.remove(_, target, _) {
    any path, change in plan.changes { change is :hidden and target == "default/{path}" }
  }

  claim before io.Folder.rename(_, _, target, _, _) {
    any path, change in plan.changes { change is :file(_) and target == "default/{path}" }
  }

  claim before io.Folder.rename_new(_, _, target, _, _) {
    any path, change in plan.changes { change is :file(_) and target == "default/{path}" }
  }

  // A file that the plan never saw isn't overwritten.
  claim before io.Folder.rename(_, _, target, _, _) {
    any path, _ in session.product.defaults { target == "default/{path}" }
  }

  claim before io.Folder.remove(_, _, _) { Session.require_same_register returned _ }

  claim before io.Folder.rename(_, _, _, _, _) { Session.require_same_register returned _ }

  claim before io.Folder.rename_new(_, _, _, _, _) { Session.require_same_register returned _ }

  claim never uses files except [
    files.read,
    io.Folder.remove,
    io.Folder.rename,
    io.Folder.rename_new,
    io.Folder.make_folders,
    io.Folder.remove_folder_if_empty,
    file_changes.sync_reachable,
  ]

  // These cover what an interrupted run changed too, which is no longer among the plan's changes.
  touched = default_folders_above(plan.promoters(session.product).keys()).keys().sorted()
  needed = default_folders_above(staged.keys())

  session.require_same_register()
  remove_hidden_files(session.folder, plan.changes)
  prune_folders(session.folder, touched, needed)
  for path in needed { session.folder.make_folders(path, durable: false) }
  move_files_in(session, staged)
  file_changes.sync_reachable(session.folder, touched)
}

// Returns the folders that hold these defaults, by their paths in the product's folder.
fn default_folders_above(paths: [Text]) -> Set<Text> {
  folders_above(paths.map(path => "{default_name}/{path}"))
}

fn remove_hidden_files(folder: io.Folder, changes: Entries) {
  for path, change in changes {
    if change is :hidden { folder.remove("{default_name}/{path}", durable: false) }
  }
}

// Removes the empty ones among these sorted folders. One that's `needed` for a new file stays,
// since making it again would lose its mode and owner.
fn prune_folders(folder: io.Folder, paths: [Text], needed: Set<Text>) {
  for path in reverse paths {
    if path == default_name or needed.has(path) { continue }

    // A hidden path comes from the register, so it may be one that this disk can't have.
    _ = folder.remove_folder_if_empty(
      path,
      durable: false,
    ) catch io.Error { reason: :invalid, .. } {
      false
    }
  }
}

fn move_files_in(session: Session, staged: Map<Text, Text>) {
  folder = session.folder
  for path, file in staged {
    target = "{default_name}/{path}"
    if session.product.defaults.has(path) {
      folder.rename(file, target, durable: false)
    } else {
      // The name may be taken even so: by hand, or in another spelling if the disk ignores case.
      remove_empty_tree(folder, target)
      folder.rename_new(file, target, durable: false)
    }
  }
}

// Folders with no files in them aren't assets, but can be in a new file's way.
fn remove_empty_tree(folder: io.Folder, path: Str) {
  if folder.stat(path)?.kind is not some(:folder) { return }
  for below in reverse folder.walk(path, _ => true).map(entry => entry.name).sorted() {
    _ = folder.remove_folder_if_empty("{path}/{below}", durable: false)
  }

  _ = folder.remove_folder_if_empty(path, durable: false)
}

// Returns where each new default is staged, by the path that it's for.
fn stage_files(session: Session, plan: Plan) -> Map<Text, Text> {
  claim if succeeds {
    every path, _ in result { plan.changes.get(path) is some(:file(_)) }
  }

  sources = winning_files(session.product, plan)
  var staged = Map<Text, Text>()
  for path, change in plan.changes {
    :file(digest) = change else continue
    target = "{default_name}/{path}"
    replacing: Str? = if session.product.defaults.has(path) { target } else { none }
    staged[path] = session.stage_file(sources[path], digest, "{staged.size}", replacing)
  }

  session.folder.sync_all(staged.values())
  staged
}

// Says where a promoted winner keeps its file for each path. Another variant's file with the same
// bytes wouldn't do, since an edit to the winner's would go unnoticed.
fn winning_files(product: Product, plan: Plan) -> Map<Text, Text> {
  var sources = Map<Text, Text>()
  for verdict in plan.verdicts {
    if not verdict.is_safe() { continue }
    for at in reverse product.lineage(verdict.winner.group) {
      variant = product.variants[at]
      for path, _ in variant.entries {
        if verdict.winner.wants_file(path) {
          sources[path] = "{variants_name}/{variant.name}/{path}"
        }
      }
    }
  }

  sources
}

fn clear(edit session: Session) {
  // Only a retired variant's folder is removed.
  claim before io.Folder.remove_tree(_, target, _) {
    any name in (old session).register.clearing {
      target == "variants/{name}" and not (old session).register.variants.has(name)
    }
  }

  claim never uses files except [
    files.read,
    io.Folder.remove_tree,
    file_changes.sync_reachable,
    Session.save_register,
  ]

  if session.register.clearing.is_empty() { return }

  // Going by the listing matches names exactly, even on a disk that ignores their case.
  clearing = Set.of(session.register.clearing)
  for entry in store.list_variants(session.folder) {
    if clearing.has(entry.name) {
      session.folder.remove_tree("{variants_name}/{entry.name}", durable: false)
    }
  }

  file_changes.sync_reachable(session.folder, [variants_name])
  session.save_register(register.Register { ..session.register, clearing: [] })
}
