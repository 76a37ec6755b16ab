// The files and folders that an experiment's people are shown, and the slips that a scope can have.
import ./asset_paths { folders_above, some_paths }
import ./product { Asset, Experiment, Files, Product, Variant }
import ./register
import ./terms { in_scope, is_at_or_below, is_overridden }

// An experiment with no scope may show any path.
pub type Scope = Set<Text>?

// Looks up the path and its folders, since a scope may have thousands of entries.
pub fn is_in_scope(scope: Scope, path: Str) -> Bool {
  claim result == in_scope(scope, path)

  entries = scope else return true
  for at, byte in path.bytes {
    if byte == '/' and entries.has(path[..at]) { return true }
  }

  entries.has(path)
}

pub fn assets_in(scope: Scope, take assets: List<Asset>) -> List<Asset> {
  claim result == (old assets).filter(asset => in_scope(scope, asset.path))

  assets.retain(asset => is_in_scope(scope, asset.path))
  assets
}

// Whether its scope has all that it tests, and each entry has something at or below it.
pub spec fn is_well_scoped(defaults: Files, variants: [Variant], experiment: Experiment) -> Bool {
  entries = experiment.scope else return true
  (every path: Text {
    if is_overridden(variants, experiment.groups, path) { in_scope(experiment.scope, path) }
  })
    and every entry in entries {
      any path: Text {
        is_at_or_below(path, entry)
          and (defaults.has(path) or is_overridden(variants, experiment.groups, path))
      }
    }
}

pub spec fn has_sound_scopes(product: Product) -> Bool {
  every experiment in product.experiments {
    if experiment.stage is :running {
      is_well_scoped(product.defaults, product.variants, experiment)
    }
  }
}

// Refuses a running experiment whose scope leaves out what it tests, or names something that isn't
// there.
pub fn check_scopes(product: Product) {
  claim succeeds == has_sound_scopes(product)

  for experiment in product.experiments {
    if experiment.stage is not :running { continue }
    if scope_problem(product, experiment) is some(problem) {
      fail register.Invalid {
        message: "experiment \"{experiment.name}\" has a scope that {problem}",
      }
    }
  }
}

fn scope_problem(product: Product, experiment: Experiment) -> Text? {
  claim (result is none) == is_well_scoped(product.defaults, product.variants, experiment)

  entries = try experiment.scope
  tested = Set.of(experiment.groups.flat_map(group => product.overrides(group).keys()))
  prove every path: Text {
    tested.has(path) == is_overridden(product.variants, experiment.groups, path)
  }

  tested_folders = folders_above(tested.keys())
  omitted = tested.keys().filter(path => not is_in_scope(experiment.scope, path))
  vacant = entries.keys().filter(entry => {
    not (product.defaults.has(entry) or product.default_folders.has(entry))
      and not (tested.has(entry) or tested_folders.has(entry))
  })

  prove omitted.is_empty() == every path in tested { in_scope(experiment.scope, path) }
  prove every entry in entries {
    vacant.has(entry) != any path: Text {
      is_at_or_below(path, entry) and (product.defaults.has(path) or tested.has(path))
    }
  }

  // A misspelled entry often makes both slips, and each helps to explain the other.
  var slips = List<Text>()
  if not omitted.is_empty() {
    slips.push("leaves out what it tests at {some_paths(omitted)}")
  }

  if not vacant.is_empty() { slips.push("has nothing at or below {some_paths(vacant)}") }
  if slips.is_empty() { none } else { slips.join(", and ") }
}
