// The register, experiments.json, which says what variants and experiments a product has.
import json { Json }

// The name of the default assets: as a folder, as a control group and as a winner.
pub const default_name = "default"

pub data Register {
  variants: Map<Text, Variant> = Map(),
  experiments: Map<Text, Experiment>,
  clearing: List<Text> = [],  // Retired variants whose folders a cleanup has yet to remove.
}

// A variant with no base is built on the defaults.
pub data Variant { base: Text? = none, hides: List<Text> = [] }

pub data Experiment {
  status: Status,
  groups: List<Text>,  // Each is named after the variant that it sees.
  winner: Text? = none,
  leave_out: List<Text> = [],  // The paths at which a person chose against this winner.
}

// An experiment is `promoted` once its winner is in the defaults.
pub type Status = running | finished | promoted

pub Register is Json {
  omits_defaults = true
  is_saved = true
}

pub Variant is Json { omits_defaults = true }
pub Experiment is Json { omits_defaults = true }

pub data Invalid { message: Text }

// Unknown fields are refused, because a misspelled "base" would let a needed variant be retired.
pub fn parse(source: [u8]) -> Register {
  register = json.decode_strict<Register>(source) catch e { fail Invalid { message: "{e}" } }
  for name, variant in register.variants {
    if register.variant_problem(name, variant) is some(problem) {
      fail Invalid { message: "variant \"{name}\" {problem}" }
    }
  }

  for name, experiment in register.experiments {
    if register.experiment_problem(experiment) is some(problem) {
      fail Invalid { message: "experiment \"{name}\" {problem}" }
    }
  }

  for name in register.clearing {
    if not is_file_name(name) or register.variants.has(name) {
      fail Invalid { message: "\"clearing\" has \"{name}\", which isn't a retired variant" }
    }
  }

  _ = register.bases_first()
  register
}

pub fn Register.text(self) -> Text { json.pretty(json.encode(self)) + "\n" }

// Returns the variants' names, each after that of its base.
pub fn Register.bases_first(self) -> List<Text> {
  var ordered = Set<Text>()
  for start, _ in @variants {
    var chain = Set<Text>(), next: Text? = start
    while next is some(name) and not ordered.has(name) {
      if chain.has(name) {
        fail Invalid { message: "variant \"{name}\" is built on itself" }
      }

      chain.add(name)
      next = @variants.get(name)?.base
    }

    ordered.extend(chain.keys().reversed())
  }

  ordered.keys()
}

fn Register.variant_problem(self, name: Str, variant: Variant) -> Text? {
  if name == default_name { return "has the name that stands for the default assets" }
  if not is_file_name(name) { return "needs a name that one folder can have" }
  if variant.base is some(base) and not @variants.has(base) {
    return "is built on \"{base}\", which isn't a variant"
  }

  path = try variant.hides.first_where(hidden => not is_asset_path(hidden))
  "hides \"{path}\", which isn't a path such as signup/title.txt"
}

fn Register.experiment_problem(self, experiment: Experiment) -> Text? {
  if experiment.groups.is_empty() { return "has no groups" }
  for group in experiment.groups {
    if group != default_name and not @variants.has(group) {
      return "has the group \"{group}\", which isn't a variant"
    }
  }

  if experiment.status is not :finished {
    if experiment.winner is not none { return "has a winner, but isn't \"finished\"" }
    if not experiment.leave_out.is_empty() { return "leaves out paths, but isn't \"finished\"" }
    return none
  }

  winner = experiment.winner else return "is finished, but has no winner (\"default\" if none won)"
  if winner == default_name or experiment.groups.has(winner) { return none }
  "has the winner \"{winner}\", which isn't one of its groups"
}

fn is_file_name(name: Str) -> Bool {
  name is not "" | "." | ".." and not name.has('/') and not name.has(0)
}

fn is_asset_path(path: Str) -> Bool { path.split('/').all(name => is_file_name(name)) }
