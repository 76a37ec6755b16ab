// The product's folder on disk: reading all of it, and changing one file at a time.
import file_details
import io
import sha256
import ./leave_out { check_leave_out, leaves_out_own_paths }
import ./product { Digest, Files, Product }
import ./register { Register, default_name }
import ./scopes { check_scopes, has_sound_scopes }

pub const register_name = "experiments.json"
pub const variants_name = "variants"

// New files are written here and then renamed, so that no group can see a temporary or partial one.
const staging_name = ".expfold-staging"

// What a product's folder held when it was read.
pub data Snapshot { register: Register, product: Product }

// A product's folder that this run may change, while other runs wait.
pub type Session {
  pub readonly folder: io.Folder,
  pub readonly register: Register,
  pub readonly product: Product,
}
  claim @register.is_valid() and has_sound_scopes(@product) and leaves_out_own_paths(@product)

pub fn read_snapshot(path: Path) -> Snapshot {
  claim if succeeds {
    has_sound_scopes(result.product) and leaves_out_own_paths(result.product)
  }

  folder = io.Folder.open_to_read(path)
  _lock = folder.lock(shared: true)
  load(folder)
}

pub fn change<T: Owned, E>(path: Path, work: fn(edit Session) -> T fails E) -> T {
  folder = io.Folder.open_to_edit(path)
  _lock = folder.lock()
  Snapshot { register, product } = load(folder)

  // An interrupted run may have left staged files, or a register that a power cut could still undo.
  folder.remove_tree(staging_name)
  folder.make_folders(staging_name)
  folder.sync()

  var session = Session { folder, register, product }
  outcome = work(edit session) catch failure {
    // The first failure is the one to report, and the next run removes whatever is left.
    session.folder.remove_tree(staging_name) catch _ {}
    fail failure
  }

  session.folder.remove_tree(staging_name)
  outcome
}

// People and their editors don't take the lock.
pub fn Session.require_same_register(self) {
  if register.parse(@folder.read(register_name)) != @register {
    fail @folder.error(register_name, :changed)
  }
}

pub fn Session.save_register(edit self, take amended: Register) {
  proved require amended.is_valid()

  @replace_register(amended)
}

// Unlike `save_register`, this may come before the defaults have changed.
pub fn Session.save_preparations(edit self, take prepared: Register) {
  proved require prepared.is_valid() and prepared.only_prepares_promotions(@register)

  @replace_register(prepared)
}

fn Session.replace_register(edit self, take amended: Register) {
  proved require amended.is_valid()

  if amended == @register { return }
  @require_permissions_kept(register_name)
  staged = "{staging_name}/{register_name}"
  @folder.stage(register_name, amended.text(), at: staged)
  @require_same_register()
  @folder.rename(staged, register_name)
  @register = amended
}

// Fails if this user can't replace the file without taking someone's access away. `io` would narrow
// the new file's permissions, and only warn.
pub fn Session.require_permissions_kept(self, path: Str) {
  original = @folder.open(path)
  was = file_details.metadata_of(original)

  // This run made that folder, so it has the owner and the group that a new file gets.
  usual = file_details.metadata_of(@folder.subfolder(staging_name))
  if (was.user, was.group) == (usual.user, usual.group) { return }

  trial_name = "{staging_name}/trial"
  trial = @folder.create_new(trial_name, none)
  keeps_group = file_details.copy_permissions(original, trial)
  keeps_owner = file_details.metadata_of(trial).user == was.user
  @folder.remove(trial_name, durable: false)
  if not keeps_group or (not keeps_owner and needs_its_owner(was.mode)) {
    fail io.Error {
      path: "{@folder.name_of(path)} (its permissions can't be kept)",
      reason: :denied,
    }
  }
}

// Whether the file is private, and its owner would lose a right even as one of its group.
fn needs_its_owner(mode: Int) -> Bool {
  (mode & 0o004) == 0 and ((mode >> 6) & ~(mode >> 3) & 0o7) != 0
}

// Stages a file that has to have this digest, and returns the staged file's path. That isn't
// synced. It gets the permissions of the file that it will be `replacing`.
pub fn Session.stage_file(self, from: Str, digest: Digest, name: Str, replacing: Str?) -> Text {
  if replacing is some(target) { @require_permissions_kept(target) }
  staged = "{staging_name}/{name}"
  file = @folder.create_new(staged, replacing)
  var hash = sha256.Sha256.new()
  @folder.open(from).read_with(chunk => {
    hash.add(chunk)
    file.add(chunk)
  })

  if hash.digest() != digest { fail @folder.error(from, :changed) }
  staged
}

fn load(folder: io.Folder) -> Snapshot {
  claim if succeeds {
    result.register.is_valid()
      and result.product.is_read_from(result.register)
      and has_sound_scopes(result.product)
      and leaves_out_own_paths(result.product)
  }

  declared = register.parse(folder.read(register_name))
  entries = list_variants(folder)
  refuse_misnamed_folder(declared, entries)
  var folders = Map<Text, Files>()
  for entry in entries {
    if declared.variants.has(entry.name) {
      folders[entry.name] = read_files(folder, "{variants_name}/{entry.name}")
    }
  }

  product = Product(declared, read_files(folder, default_name), folders)
  check_scopes(product)
  check_leave_out(product)
  Snapshot { register: declared, product }
}

pub fn list_variants(folder: io.Folder) -> List<io.Entry> {
  folder.list(variants_name) catch io.Error { reason: :missing, .. } { [] }
}

// A variant that hides something needs no folder, but a stray one may have been meant for it.
fn refuse_misnamed_folder(declared: Register, entries: [io.Entry]) {
  names = entries.filter(entry => entry.stat.kind is :folder).map(entry => entry.name)
  present = Set.of(names)
  clearing = Set.of(declared.clearing)
  stray = names.first_where(name => not declared.variants.has(name) and not clearing.has(name))
    else return
  for name, _ in declared.variants {
    if not present.has(name) {
      fail register.Invalid {
        message: "variant \"{name}\" has no folder, and the folder \"{stray}\" is no variant's",
      }
    }
  }
}

// A link is refused when it's opened. It could lead to a file that the cleanup changes or removes.
fn read_files(folder: io.Folder, top: Str) -> Files {
  var files = Files()
  for entry in folder.walk(top, _ => true) {
    if entry.stat.kind is :folder { continue }
    files[entry.name] = read_digest(folder.open("{top}/{entry.name}"))
  }

  files
}

fn read_digest(file: io.File) -> Digest {
  var hash = sha256.Sha256.new()
  file.read_with(chunk => hash.add(chunk))
  hash.digest()
}
