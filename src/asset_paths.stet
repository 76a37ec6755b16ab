// Paths such as signup/img/hero.svg, which are relative to the defaults or to a variant's folder.
import ./terms { lies_below }

// A message names this many paths, and counts the rest.
const named_paths = 3

// Returns every folder that holds one of these paths, at any depth.
pub fn folders_above(paths: [Text]) -> Set<Text> {
  claim every folder: Text {
    result.has(folder) == any path in paths { lies_below(path, folder) }
  }

  var folders = Set<Text>()
  for path in paths {
    for at, byte in path.bytes {
      if byte == '/' { folders.add(path[..at]) }
    }
  }

  folders
}

pub fn is_below(path: Str, folder: Str) -> Bool {
  claim result == lies_below(path, folder)

  path.strip_prefix(folder) is some(rest) and rest.starts_with("/")
}

pub fn some_paths(paths: [Text]) -> Text {
  named = paths.sorted().first_items(named_paths).join(", ")
  if paths.size > named_paths { "{named} and {paths.size - named_paths} more" } else { named }
}

expect folders_above(["a/b/c", "d", "a/é/f"]) == Set.of(["a", "a/b", "a/é"].map(s => Text(s)))
expect is_below("a/b/c", "a") and not is_below("ab/c", "a") and not is_below("a", "a")
