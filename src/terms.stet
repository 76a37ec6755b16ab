// The terms in which the claims are stated. None of the program's own lookups is used here.
import ./product { Entries, Entry, Files, Group, Product, Variant }
import ./register { OldCopy }
import ./retirement { Fate }
import ./scopes { Scope }

pub spec fn rank(group: Group) -> Int {
  if group is some(at) { at + 1 } else { 0 }
}

// What the group's variant, or else the nearest one that it's built on, does at this path.
pub spec fn override_at(variants: [Variant], group: Group, path: Str) -> Entry? {
  decreases rank(group)

  at = group else return none
  variant = variants.get(at) else return none
  if variant.entries.get(path) is some(entry) { return entry }
  if variant.base is some(base) and base < at { override_at(variants, base, path) } else { none }
}

// The variant whose entry that is, or none if there's no such entry.
pub spec fn source_at(variants: [Variant], group: Group, path: Str) -> Group {
  decreases rank(group)

  at = group else return none
  variant = variants.get(at) else return none
  if variant.entries.has(path) { return at }
  if variant.base is some(base) and base < at { source_at(variants, base, path) } else { none }
}

// The note on the file that the group gets at this path, if that's an old copy.
pub spec fn old_copy_at(variants: [Variant], group: Group, path: Str) -> OldCopy? {
  claim if result is some(note) { override_at(variants, group, path) == :file(note.sha256) } by {
    source_has_override(variants, group, path)
  }

  variant = try variants.get(try source_at(variants, group, path))
  note = try variant.old_copies.get(path)
  if variant.entries.get(path) == :file(note.sha256) { note } else { none }
}

// Whether one of these groups has a variant, or a base of one, that has or hides this path.
pub spec fn is_overridden(variants: [Variant], groups: [Group], path: Str) -> Bool {
  any group in groups { override_at(variants, group, path) is not none }
}

// Like `override_at`, once the retired variants are gone.
pub spec fn override_after(variants: [Variant], fates: [Fate], group: Group, path: Str) -> Entry? {
  decreases rank(group)

  at = group else return none
  variant = variants.get(at) else return none
  if not stays(fates, at) { return none }
  if variant.entries.get(path) is some(entry) { return entry }
  if variant.base is some(base) and base < at {
    override_after(variants, fates, base, path)
  } else {
    none
  }
}

pub spec fn default_before(defaults: Files, path: Str) -> Entry {
  if defaults.get(path) is some(digest) { :file(digest) } else { :hidden }
}

pub spec fn default_after(defaults: Files, changes: Entries, path: Str) -> Entry {
  changes.get(path) else default_before(defaults, path)
}

pub spec fn seen_before(product: Product, group: Group, path: Str) -> Entry {
  override_at(product.variants, group, path) else default_before(product.defaults, path)
}

// Whether the group sees a file at `below` that comes from the defaults, or from a base of the
// variant that has or hides `path`.
pub spec fn sees_from_under(product: Product, group: Group, path: Str, below: Str) -> Bool {
  seen_before(product, group, below) is :file(_)
    and rank(source_at(product.variants, group, below))
      < rank(source_at(product.variants, group, path))
}

pub spec fn seen_after(
  product: Product,
  changes: Entries,
  fates: [Fate],
  group: Group,
  path: Str,
) -> Entry {
  override_after(product.variants, fates, group, path)
    else default_after(product.defaults, changes, path)
}

pub spec fn lies_below(path: Str, folder: Str) -> Bool {
  path.size > folder.size and path.bytes[..folder.size] == folder.bytes and path[folder.size] == '/'
}

pub spec fn in_scope(scope: Scope, path: Str) -> Bool {
  scope is not some(entries) or any entry in entries { is_at_or_below(path, entry) }
}

pub spec fn is_at_or_below(path: Str, entry: Str) -> Bool {
  path == entry or lies_below(path, entry)
}

pub spec fn has_file(entries: Entries, path: Str) -> Bool { entries.get(path) is some(:file(_)) }

pub spec fn has_folder(entries: Entries, path: Str) -> Bool {
  any below, entry in entries { entry is :file(_) and lies_below(below, path) }
}

// Whether the two want different things at this path: other bytes, a file and none, or a file and
// a folder.
pub spec fn conflict_at(one: Entries, other: Entries, path: Str) -> Bool {
  opaque

  (one.has(path) and other.has(path) and one.get(path) != other.get(path))
    or (has_file(one, path) and has_folder(other, path))
    or (has_folder(one, path) and has_file(other, path))
}

pub spec fn is_file_with(defaults: Files, changes: Entries, path: Str) -> Bool {
  default_after(defaults, changes, path) is :file(_)
}

// Whether these changes would leave a file at this path and another below it, one of them their
// own.
pub spec fn misfit_at(defaults: Files, changes: Entries, path: Str) -> Bool {
  opaque

  is_file_with(defaults, changes, path) and any below: Text {
    lies_below(below, path)
      and is_file_with(defaults, changes, below)
      and (changes.has(path) or changes.has(below))
  }
}

pub spec fn stays(fates: [Fate], at: Int) -> Bool {
  fates.get(at) is some(fate) and fate is not :retired
}

// Whether the group's variant stays, along with every one that it's built on.
pub spec fn stays_whole(variants: [Variant], fates: [Fate], group: Group) -> Bool {
  decreases rank(group)

  at = group else return true
  variant = variants.get(at) else return false
  if not stays(fates, at) { return false }
  base = variant.base else return true
  base < at and stays_whole(variants, fates, base)
}

pub spec fn group_stays(fates: [Fate], group: Group) -> Bool {
  if group is some(at) { stays(fates, at) } else { true }
}

// Whether each variant that stays, from position `from` on, has a base that stays.
pub spec fn bases_stay(variants: [Variant], fates: [Fate], from: Int) -> Bool {
  every at, variant in variants {
    if at >= from and stays(fates, at) { group_stays(fates, variant.base) }
  }
}

proof fn source_has_override(variants: [Variant], group: Group, path: Str) {
  claim if source_at(variants, group, path) is some(at) and variants.get(at) is some(variant) {
    override_at(variants, group, path) == variant.entries.get(path)
  }

  decreases rank(group)

  if group is some(at) and variants.get(at) is some(variant) and rank(variant.base) <= at {
    source_has_override(variants, variant.base, path)
  }
}

pub proof fn staying_is_whole(product: Product, fates: [Fate], group: Group) {
  require fates.size == product.variants.size and bases_stay(product.variants, fates, 0)
  claim if group_stays(fates, group) { stays_whole(product.variants, fates, group) }
  decreases rank(group)

  if group is some(at) and at < fates.size {
    staying_is_whole(product, fates, product.variants[at].base)
  }
}

pub proof fn whole_keeps_overrides(variants: [Variant], fates: [Fate], group: Group) {
  claim if stays_whole(variants, fates, group) {
    every path: Text {
      override_after(variants, fates, group, path) == override_at(variants, group, path)
    }
  }

  decreases rank(group)

  if group is some(at) and variants.get(at) is some(variant) and rank(variant.base) <= at {
    whole_keeps_overrides(variants, fates, variant.base)
  }
}
