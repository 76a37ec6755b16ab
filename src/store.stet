// The product's folder on disk. This is the only module that uses files.
import io
import sha256
import ./product { Digest, Files, Product }
import ./register { Register, default_name }

pub const register_name = "experiments.json"
const variants_name = "variants"

// What a product's folder held when it was read.
pub data Snapshot { register: Register, product: Product }

pub fn read_snapshot(path: Path) -> Snapshot {
  folder = io.Folder.open_to_read(path)
  load(folder)
}

fn load(folder: io.Folder) -> Snapshot {
  declared = register.parse(folder.read(register_name))
  var folders = Map<Text, Files>()
  for name in variant_folder_names(folder) {
    if declared.variants.has(name) { folders[name] = read_files(folder, "{variants_name}/{name}") }
  }

  product = Product(declared, read_files(folder, default_name), folders)
  Snapshot { register: declared, product }
}

fn variant_folder_names(folder: io.Folder) -> List<Text> {
  folder.list_names(variants_name) catch io.Error { reason: :missing, .. } { [] }
}

// A link is refused when it's opened. It could lead to a file that the cleanup changes or removes.
fn read_files(folder: io.Folder, top: Str) -> Files {
  var files = Files()
  for entry in folder.walk(top, _ => true) {
    if entry.stat.kind is :folder { continue }
    files[entry.name] = read_digest(folder.open("{top}/{entry.name}"))
  }

  files
}

fn read_digest(file: io.File) -> Digest {
  var hash = sha256.Sha256.new()
  file.read_with(chunk => hash.add(chunk))
  hash.digest()
}
