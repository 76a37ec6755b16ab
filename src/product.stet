// A product's assets and experiments as plain values, and what each test group sees of them.
import ./asset_paths { folders_above }
import ./register { OldCopies, OldCopy, Register, default_name }
import ./scopes { Scope, is_in_scope }
import ./terms {
  default_after, default_before, in_scope, lies_below, old_copy_at, override_at, seen_before,
  source_at,
}

// Files are compared by the SHA-256 of their bytes, so that pictures needn't be held in memory.
pub type Digest = [u8; 32]
pub type Files = Map<Text, Digest>

// What a variant does at one path.
pub type Entry = file(Digest) | hidden
pub type Entries = Map<Text, Entry>

// A position in the product's variants, or none for the default assets.
pub type Group = Size?

pub data Variant { name: Text, base: Group, entries: Entries, old_copies: OldCopies }

pub data Experiment {
  name: Text,
  groups: List<Group>,
  scope: Scope,
  stage: Stage,
  overtaken: Map<Text, Text>,
  old_copies: OldCopies,
  restore: Map<Text, Digest>,
  is_promoting: Bool,
  writing: Set<Text>,
}

pub type Stage = running | finished(winner: Group, leave_out: Set<Text>) | promoted

pub type Product {
  pub readonly defaults: Files,
  pub readonly default_folders: Set<Text>,
  pub readonly variants: List<Variant>,
  pub readonly experiments: List<Experiment>,
} where bases_come_first(variants)
  claim are_folders_of(@defaults, @default_folders)

// Whether these are the folders that hold one of the files, at any depth.
spec fn are_folders_of(files: Files, folders: Set<Text>) -> Bool {
  opaque

  every folder: Text {
    folders.has(folder) == any path, _ in files { lies_below(path, folder) }
  }
}

fn bases_come_first(variants: [Variant]) -> Bool {
  every at, variant in variants { variant.base is not some(base) or base < at }
}

// A file that a group sees, and the variant that it comes from.
pub data Asset { path: Text, digest: Digest, source: Group }

// Whether this is the register's name for the group.
pub spec fn is_named(variants: [Variant], group: Group, name: Str) -> Bool {
  if group is some(at) {
    variants.get(at) is some(variant) and variant.name == name
  } else {
    name == default_name
  }
}

// Whether these are the register's variants, each once, and with the base that it declares.
pub spec fn are_variants_of(declared: Register, variants: [Variant]) -> Bool {
  variants.all_distinct(variant => variant.name)
    and (every name, _ in declared.variants {
      any variant in variants { variant.name == name }
    })
    and every variant in variants {
      declared.variants.get(variant.name) is some(own)
        and is_named(variants, variant.base, own.base else default_name)
        and identical(variant.old_copies, own.old_copies)
    }
}

pub spec fn is_declared_as(
  variants: [Variant],
  experiment: Experiment,
  declared: register.Experiment,
) -> Bool {
  experiment.groups.size == declared.groups.size
    and (every at, group in experiment.groups { is_named(variants, group, declared.groups[at]) })
    and (experiment.scope is none) == (declared.scope is none)
    and (experiment.scope is not some(entries)
      or declared.scope is not some(written)
      or every path: Text { entries.has(path) == written.has(path) })
    and identical(experiment.overtaken, declared.overtaken)
    and identical(experiment.old_copies, declared.old_copies)
    and identical(experiment.restore, declared.restore)
    and experiment.is_promoting == declared.promoting
    and (every path: Text { experiment.writing.has(path) == declared.writing.has(path) })
    and match experiment.stage {
      :running => declared.status is :running
      :promoted => declared.status is :promoted
      :finished(group, leave_out) => declared.status is :finished
        and declared.winner is some(name)
        and is_named(variants, group, name)
        and every path: Text { leave_out.has(path) == declared.leave_out.has(path) }
    }
}

pub spec fn Product.is_read_from(self, declared: Register) -> Bool {
  are_variants_of(declared, @variants)
    and @experiments.all_distinct(experiment => experiment.name)
    and (every name, _ in declared.experiments {
      any experiment in @experiments { experiment.name == name }
    })
    and every experiment in @experiments {
      declared.experiments.get(experiment.name) is some(own)
        and is_declared_as(@variants, experiment, own)
    }
}

spec fn has_own_entries(entries: Entries, hides: [Text], folder: read Files?) -> Bool {
  every path: Text {
    entries.get(path)
      == if hides.has(path) {
        :hidden
      } else if folder is some(files) and files.get(path) is some(digest) {
        :file(digest)
      } else {
        none
      }
  }
}

// `folders` has the files of each variant that has a folder.
pub fn Product.new(register: Register, take defaults: Files, folders: Map<Text, Files>) -> Product {
  proved require register.is_valid()
  claim if succeeds {
    result.is_read_from(register) and result.defaults == old defaults
  }

  claim if succeeds {
    every variant in result.variants {
      register.variants.get(variant.name) is some(declared)
        and has_own_entries(variant.entries, declared.hides, folders.get(variant.name))
    }
  }

  var variants = List<Variant>(), groups = Map<Text, Group>()
  groups[default_name] = none
  names = register.bases_first()
  for at, name in names {
    invariant variants.size == at
      and every done, variant in variants { variant.name == names[done] }
    invariant every known, group in groups { is_named(variants, group, known) }
    invariant every variant in variants {
      register.variants.get(variant.name) is some(own)
        and is_named(variants, variant.base, own.base else default_name)
        and identical(variant.old_copies, own.old_copies)
        and has_own_entries(variant.entries, own.hides, folders.get(variant.name))
    }

    declared = register.variants[name]
    entries = own_entries(name, declared.hides, folders.get(name))
    groups[name] = variants.size
    variants.push(Variant {
      name,
      base: groups[declared.base else default_name],
      entries,
      old_copies: declared.old_copies,
    })
  }

  prove are_variants_of(register, variants)
  experiments = register.experiments.map((name, declared) => Experiment {
    name,
    groups: declared.groups.map(group => groups[group]),
    scope: declared.scope.map(entries => Set.of(entries)),
    stage: match declared.status {
      :running => :running
      :finished => :finished(
        groups[declared.winner else panic("parse requires a winner")],
        Set.of(declared.leave_out),
      )
      :promoted => :promoted
    },
    overtaken: declared.overtaken,
    old_copies: declared.old_copies,
    restore: declared.restore,
    is_promoting: declared.promoting,
    writing: Set.of(declared.writing),
  })

  default_folders = folders_above(defaults.keys())
  Product { defaults, default_folders, variants, experiments }
}

fn own_entries(name: Str, hides: [Text], folder: read Files?) -> Entries {
  claim if succeeds { has_own_entries(result, hides, folder) }

  var entries = Entries()
  if folder is some(files) {
    for path, digest in files { entries[path] = :file(digest) }
  } else if hides.is_empty() {
    // Taken for empty, a misplaced winner would be reported as promoted and its rivals removed.
    fail register.Invalid { message: "variant \"{name}\" has no folder, and hides nothing" }
  }

  for path in hides {
    if entries.get(path) is some(:file(_)) {
      fail register.Invalid { message: "variant \"{name}\" both has and hides \"{path}\"" }
    }

    entries[path] = :hidden
  }

  entries
}

pub fn Product.name_of(self, group: Group) -> Str {
  if group is some(at) { @variants[at].name } else { default_name }
}

// Returns the group's own variant, then that one's base, and so on.
pub fn Product.lineage(self, group: Group) -> List<Size> {
  claim result.first() == group
  claim every step, at in result {
    at < @variants.size and @variants[at].base == result.get(step + 1)
  }

  var lineage = List<Size>(), next = group
  while next is some(at) {
    invariant (lineage.first() else next) == group
    invariant every step, done in lineage {
      done < @variants.size and @variants[done].base == (lineage.get(step + 1) else next)
    }

    lineage.push(at)
    next = @variants[at].base
  }

  lineage
}

// The variant that has or hides a path, and what it does there.
pub data Override { source: Size, entry: Entry }

// Looks in the group's variant, and then in each of its bases. Returns none if the default shows
// through.
pub fn Product.find_override(self, group: Group, path: Str) -> Override? {
  claim result?.source == source_at(@variants, group, path)
  claim result?.entry == override_at(@variants, group, path)

  var next = group
  while next is some(at) {
    invariant source_at(@variants, next, path) == source_at(@variants, group, path)
    invariant override_at(@variants, next, path) == override_at(@variants, group, path)

    if @variants[at].entries.get(path) is some(entry) { return Override { source: at, entry } }
    next = @variants[at].base
  }

  none
}

// Returns what the group's variants do at this path, or none if the default shows through.
pub fn Product.override(self, group: Group, path: Str) -> Entry? {
  claim result == override_at(@variants, group, path)

  @find_override(group, path)?.entry
}

// If the group gets an old copy at this path, returns the note on it.
pub fn Product.old_copy(self, group: Group, path: Str) -> OldCopy? {
  claim result == old_copy_at(@variants, group, path)

  found = try @find_override(group, path)
  note = try @variants[found.source].old_copies.get(path)
  if found.entry == :file(note.sha256) { note } else { none }
}

// Returns the paths at which the group may get an old copy. That saves searching a long line of
// bases for each of its files.
pub fn Product.noted_paths(self, group: Group) -> Set<Text> {
  claim every path: Text {
    if old_copy_at(@variants, group, path) is not none { result.has(path) }
  }

  var paths = Set<Text>(), next = group
  while next is some(at) {
    invariant every path: Text {
      if old_copy_at(@variants, group, path) is not none {
        paths.has(path) or source_at(@variants, next, path) == source_at(@variants, group, path)
      }
    }

    paths.extend(@variants[at].old_copies.keys())
    next = @variants[at].base
  }

  paths
}

// Returns the group's `override` at every path that has one.
pub fn Product.overrides(self, group: Group) -> Entries {
  claim every path: Text { result.get(path) == override_at(@variants, group, path) }

  var found = Entries(), next = group
  while next is some(at) {
    invariant every path: Text {
      (found.get(path) else override_at(@variants, next, path))
        == override_at(@variants, group, path)
    }

    for path, entry in @variants[at].entries {
      if not found.has(path) { found[path] = entry }
    }

    next = @variants[at].base
  }

  found
}

pub fn Product.default_entry(self, path: Str) -> Entry {
  if @defaults.get(path) is some(digest) { :file(digest) } else { :hidden }
}

spec fn count_in(scope: Scope, files: Files) -> Int {
  files.count((path, _) => in_scope(scope, path))
}

// Returns the files with these added, replaced or hidden.
fn overlay(take files: Files, entries: Entries) -> Files {
  claim every path: Text {
    default_before(result, path) == default_after(old files, entries, path)
  }

  claim every scope: Scope {
    count_in(scope, result)
      == count_in(scope, old files)
        - entries.count((path, _) => in_scope(scope, path) and (old files).has(path))
        + entries.count((path, entry) => in_scope(scope, path) and entry is :file(_))
  }

  spec var done = 0
  for path, entry in entries {
    invariant done == entries.size - _rest.size()
    invariant every own: Text {
      files.get(own)
        == if _rest.has(own) or not entries.has(own) {
          (old files).get(own)
        } else if entries[own] is :file(digest) {
          digest
        } else {
          none
        }
    }

    invariant every scope: Scope {
      count_in(scope, files)
        == count_in(scope, old files)
          - entries.entry_list()[..done]
            .count(own => in_scope(scope, own.key) and (old files).has(own.key))
          + entries.entry_list()[..done]
            .count(own => in_scope(scope, own.key) and own.value is :file(_))
    }

    spec done += 1
    match entry {
      :file(digest) => files[path] = digest
      :hidden => _ = files.swap_remove(path)
    }
  }

  files
}

// Returns the product with these files added to its defaults, replaced or removed.
pub fn Product.with_changes(take self, changes: Entries) -> Product {
  claim identical(result.variants, (old self).variants)
    and identical(result.experiments, (old self).experiments)
  claim every path: Text {
    default_before(result.defaults, path) == default_after((old self).defaults, changes, path)
  }

  @defaults = overlay(take @defaults, changes)
  @default_folders = folders_above(@defaults.keys())
  self
}

// Returns how many files in the scope each group sees, without going through the defaults for each.
pub fn Product.file_counts(self, scope: Scope, groups: [Group]) -> List<Int> {
  claim result.size == groups.size
  claim every at, group in groups {
    if overlay(@defaults, @overrides(group)) returns seen {
      result[at] == count_in(scope, seen)
        and every path: Text { default_before(seen, path) == seen_before(self, group, path) }
    }
  }

  default_count = if scope is none {
    @defaults.size
  } else {
    @defaults.count((path, _) => is_in_scope(scope, path))
  }

  groups.map(group => default_count + @files_gained(scope, group))
}

// Returns how many more files in the scope the group sees than the defaults have.
fn Product.files_gained(self, scope: Scope, group: Group) -> Int {
  overrides = @overrides(group)
  overrides.count((path, entry) => is_in_scope(scope, path) and entry is :file(_))
    - overrides.count((path, _) => is_in_scope(scope, path) and @defaults.has(path))
}

spec fn Product.holds(self, asset: Asset) -> Bool {
  if asset.source is some(at) {
    @variants.get(at) is some(variant) and variant.entries.get(asset.path) == :file(asset.digest)
  } else {
    @defaults.get(asset.path) == asset.digest
  }
}

// What a list of assets says is at this path.
pub spec fn listed_at(assets: [Asset], path: Str) -> Entry {
  if assets.first_where(asset => asset.path == path) is some(asset) {
    :file(asset.digest)
  } else {
    :hidden
  }
}

// Returns every file that the group sees, in order of their paths.
pub fn Product.view(self, group: Group) -> List<Asset> {
  claim every path: Text { listed_at(result, path) == seen_before(self, group, path) }
  claim result.all_distinct(asset => asset.path) and every asset in result { @holds(asset) }

  var assets = Map<Text, Asset>()
  for path, digest in @defaults { assets[path] = Asset { path, digest, source: none } }
  prove every path: Text { entry_of(assets, path) == default_before(@defaults, path) }
  lineage = @lineage(group)
  for step, at in reverse lineage {
    invariant every path, asset in assets { asset.path == path and @holds(asset) }
    invariant every path: Text {
      entry_of(assets, path) == seen_before(self, lineage.get(step), path)
    }

    entries = @variants[at].entries
    for path, entry in entries {
      invariant every own, asset in assets { asset.path == own and @holds(asset) }
      invariant every own: Text {
        entry_of(assets, own) == seen_before(
          self,
          if entries.has(own) and not _rest.has(own) { at } else { @variants[at].base },
          own,
        )
      }

      match entry {
        :file(digest) => assets[path] = Asset { path, digest, source: at }
        :hidden => _ = assets.swap_remove(path)
      }
    }
  }

  assets.values().sorted_by(asset => asset.path[..])
}

spec fn entry_of(assets: Map<Text, Asset>, path: Str) -> Entry {
  if assets.get(path) is some(asset) { :file(asset.digest) } else { :hidden }
}
