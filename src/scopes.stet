// The files and folders that an experiment's people are shown, and the slips that a scope can have.
import ./asset_paths { folders_above, some_paths }
import ./product { Asset, Experiment, Product }
import ./register
import ./terms { in_scope }

// An experiment with no scope may show any path.
pub type Scope = Set<Text>?

// Looks up the path and its folders, since a scope may have thousands of entries.
pub fn is_in_scope(scope: Scope, path: Str) -> Bool {
  claim result == in_scope(scope, path)

  entries = scope else return true
  for at, byte in path.bytes {
    if byte == '/' and entries.has(path[..at]) { return true }
  }

  entries.has(path)
}

pub fn assets_in(scope: Scope, take assets: List<Asset>) -> List<Asset> {
  assets.retain(asset => is_in_scope(scope, asset.path))
  assets
}

// Refuses a running experiment whose scope leaves out what it tests, or names something that isn't
// there.
pub fn check_scopes(product: Product) {
  default_folders = folders_above(product.defaults.keys())
  for experiment in product.experiments {
    if experiment.stage is not :running { continue }
    if scope_problem(product, default_folders, experiment) is some(problem) {
      fail register.Invalid {
        message: "experiment \"{experiment.name}\" has a scope that {problem}",
      }
    }
  }
}

fn scope_problem(product: Product, default_folders: Set<Text>, experiment: Experiment) -> Text? {
  entries = try experiment.scope
  tested = Set.of(experiment.groups.flat_map(group => product.overrides(group).keys()))
  tested_folders = folders_above(tested.keys())
  omitted = tested.keys().filter(path => not is_in_scope(experiment.scope, path))
  vacant = entries.keys().filter(entry => {
    not (product.defaults.has(entry) or default_folders.has(entry))
      and not (tested.has(entry) or tested_folders.has(entry))
  })

  // A misspelled entry often makes both slips, and each helps to explain the other.
  var slips = List<Text>()
  if not omitted.is_empty() {
    slips.push("leaves out what it tests at {some_paths(omitted)}")
  }

  if not vacant.is_empty() { slips.push("has nothing at or below {some_paths(vacant)}") }
  if slips.is_empty() { none } else { slips.join(", and ") }
}
