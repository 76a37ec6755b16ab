// The register, experiments.json, which says what variants and experiments a product has.
import json { Json }
import ./product { Digest }

// The name of the default assets: as a folder, as a control group and as a winner.
pub const default_name = "default"

pub data Register {
  variants: Map<Text, Variant> = Map(),
  experiments: Map<Text, Experiment>,
  clearing: List<Text> = [],  // Retired variants whose folders a cleanup has yet to remove.
}

// A variant with no base is built on the defaults.
pub data Variant { base: Text? = none, hides: List<Text> = [], old_copies: OldCopies = Map() }

// A file that matched a default when a cleanup replaced or removed that, and the experiment that
// was last promoted at its path. It only counts while the file has these bytes.
pub data OldCopy { sha256: Digest, replaced_by: Text }
pub type OldCopies = Map<Text, OldCopy>

pub data Experiment {
  status: Status,
  groups: List<Text>,  // Each is named after the variant that it sees.

  // The files and folders that its people are shown, or none if that may be any of them.
  scope: List<Text>? = none,

  winner: Text? = none,

  // The paths at which a person chose against this winner.
  leave_out: List<Text> = [],

  // The paths that it tests at which another experiment was promoted while it ran, and that one's
  // name.
  overtaken: Map<Text, Text> = Map(),

  // Its winner's files that became old copies after it had finished. They're left out while they're
  // untouched, and anything else there is as if overtaken.
  old_copies: OldCopies = Map(),

  // The old copies that a person chose to let its winner bring back.
  restore: Map<Text, Digest> = Map(),

  // A cleanup has begun to promote its winner, and to add another's files below a path that it
  // hides.
  promoting: Bool = false,

  // The paths at which a cleanup has begun to put its winner's files in the defaults.
  writing: List<Text> = [],
}

// An experiment is `promoted` once its winner is in the defaults.
pub type Status = running | finished | promoted

pub Register is Json {
  omits_defaults = true
  is_saved = true
}

pub Variant is Json { omits_defaults = true }
pub Experiment is Json { omits_defaults = true }

pub data Invalid { message: Text }

// Whether `parse` accepts this register.
pub spec fn Register.is_valid(self) -> Bool {
  (every name, variant in @variants { @is_valid_variant(name, variant) })
    and (every _, experiment in @experiments { @is_valid_experiment(experiment) })
    and (every name in @clearing { is_file_name(name) and not @variants.has(name) })
    and any order: List<Text> { @has_bases_first_in(order) }
}

pub spec fn Register.is_valid_variant(self, name: Str, variant: Variant) -> Bool {
  name != default_name
    and is_file_name(name)
    and (variant.base is not some(base) or @variants.has(base))
    and every path in variant.hides { is_asset_path(path) }
}

pub spec fn Register.is_valid_experiment(self, experiment: Experiment) -> Bool {
  experiment.groups.size > 0
    and (every group in experiment.groups { group == default_name or @variants.has(group) })
    and (experiment.scope is not some(scope)
      or (experiment.status is not :promoted
        and scope.size > 0
        and every entry in scope { is_asset_path(entry) }))
    and (every path, _ in experiment.overtaken {
      experiment.status is not :promoted and is_asset_path(path)
    })
    and if experiment.status is :finished {
      experiment.winner is some(winner)
        and (winner == default_name or experiment.groups.has(winner))
    } else {
      experiment.winner is none and experiment.has_no_winner_fields()
    }
}

// Whether it has none of the fields that are about a winner's promotion.
pub spec fn Experiment.has_no_winner_fields(self) -> Bool {
  @leave_out.size == 0
    and @old_copies.size == 0
    and @restore.size == 0
    and not @promoting
    and @writing.size == 0
}

// The fields that a claim can allow to change. All but the last are an experiment's.
pub type Field =
  | status
  | groups
  | scope
  | winner
  | leave_out
  | overtaken
  | old_copies
  | restore
  | promoting
  | writing
  | variant_old_copies

// Whether this is the same as `before`, apart from these fields.
pub spec fn Register.only_changes(self, before: Register, fields: [Field]) -> Bool {
  @clearing == before.clearing
    and (if fields.has(:variant_old_copies) {
      @has_variants_of(before)
    } else {
      identical(@variants, before.variants)
    })
    and (every name, _ in @experiments { before.experiments.has(name) })
    and every name, was in before.experiments {
      @experiments.get(name) is some(now) and now.only_changes(was, fields)
    }
}

pub spec fn Experiment.only_changes(self, was: Experiment, fields: [Field]) -> Bool {
  identical(self, Experiment {
    ..was,
    status: if fields.has(:status) { @status } else { was.status },
    groups: if fields.has(:groups) { @groups } else { was.groups },
    scope: if fields.has(:scope) { @scope } else { was.scope },
    winner: if fields.has(:winner) { @winner } else { was.winner },
    leave_out: if fields.has(:leave_out) { @leave_out } else { was.leave_out },
    overtaken: if fields.has(:overtaken) { @overtaken } else { was.overtaken },
    old_copies: if fields.has(:old_copies) { @old_copies } else { was.old_copies },
    restore: if fields.has(:restore) { @restore } else { was.restore },
    promoting: if fields.has(:promoting) { @promoting } else { was.promoting },
    writing: if fields.has(:writing) { @writing } else { was.writing },
  })
}

// Whether this has the variants of `before`, apart from the notes on their old copies.
pub spec fn Register.has_variants_of(self, before: Register) -> Bool {
  (every name, _ in @variants { before.variants.has(name) })
    and every name, was in before.variants {
      @variants.get(name) is some(now) and now.base == was.base and now.hides == was.hides
    }
}

// Whether this is the same as `before`, apart from what a cleanup saves before the defaults change.
pub spec fn Register.only_prepares_promotions(self, before: Register) -> Bool {
  @only_changes(before, [:promoting, :writing, :old_copies, :variant_old_copies, :restore])
}

// There's only such an order if no variant is built on itself.
pub spec fn Register.has_bases_first_in(self, order: [Text]) -> Bool {
  every name, variant in @variants {
    order.has(name) and (variant.base is not some(base) or place(order, base) < place(order, name))
  }
}

spec fn place(order: [Text], name: Str) -> Int {
  order.find_where(listed => listed == name) else order.size
}

// Unknown fields are refused, because a misspelled "base" would let a needed variant be retired.
pub fn parse(source: [u8]) -> Register {
  claim if succeeds { result.is_valid() }

  register = json.decode_strict<Register>(source) catch e { fail Invalid { message: "{e}" } }
  check(register)
  register
}

fn check(register: Register) {
  claim succeeds == register.is_valid()

  for name, variant in register.variants {
    if register.variant_problem(name, variant) is some(problem) {
      fail Invalid { message: "variant \"{name}\" {problem}" }
    }
  }

  for name, experiment in register.experiments {
    if register.experiment_problem(experiment) is some(problem) {
      fail Invalid { message: "experiment \"{name}\" {problem}" }
    }
  }

  for name in register.clearing {
    if not is_file_name(name) or register.variants.has(name) {
      fail Invalid { message: "\"clearing\" has \"{name}\", which isn't a retired variant" }
    }
  }

  _ = register.bases_first()
}

// Returns text that `parse` reads as this register, if it's valid.
pub fn Register.text(self) -> Text {
  text = json.pretty(json.encode(self)) + "\n"

  // No proof covers the strict reading of indented JSON, and a bad register would stop every
  // command.
  read_back = json.decode_strict<Register>(text) catch _ {
    panic("the register's JSON is unreadable")
  }

  if read_back != self { panic("the register's JSON reads back differently") }
  text
}

// Returns the variants' names, each after that of its base.
pub fn Register.bases_first(self) -> List<Text> {
  claim if succeeds {
    @has_bases_first_in(result) and result.all_distinct(name => name)
  }

  claim every order: List<Text> {
    if @has_bases_first_in(order) { succeeds }
  }

  var ordered = Set<Text>()
  for start, _ in @variants {
    invariant every name, _ in @variants { _rest.has(name) or ordered.has(name) }

    var chain = Set<Text>(), next: Text? = start
    while next is some(name) and not ordered.has(name) {
      invariant (chain.keys().first() else next) == start
      invariant every at, link in chain.keys() {
        not ordered.has(link) and @base_of(link) == (chain.keys().get(at + 1) else next)
      }

      invariant every order: List<Text> {
        if @has_bases_first_in(order) and next is some(last) {
          every link in chain { place(order, last) < place(order, link) }
        }
      }

      if chain.has(name) {
        fail Invalid { message: "variant \"{name}\" is built on itself" }
      }

      chain.add(name)
      next = @variants.get(name)?.base
    }

    for at, link in reverse chain.keys() {
      invariant @follow_their_bases(ordered.keys())
      invariant every done in chain.keys()[at..] { ordered.has(done) }
      invariant next is not some(last) or ordered.has(last)

      ordered.add(link)
    }
  }

  ordered.keys()
}

spec fn Register.base_of(self, name: Str) -> Text? { @variants.get(name)?.base }

spec fn Register.follow_their_bases(self, names: [Text]) -> Bool {
  every at, name in names { @base_of(name) is not some(base) or names[..at].has(base) }
}

fn Register.variant_problem(self, name: Str, variant: Variant) -> Text? {
  claim (result is none) == @is_valid_variant(name, variant)

  if name == default_name { return "has the name that stands for the default assets" }
  if not is_file_name(name) { return "needs a name that one folder can have" }
  if variant.base is some(base) and not @variants.has(base) {
    return "is built on \"{base}\", which isn't a variant"
  }

  path = try variant.hides.first_where(hidden => not is_asset_path(hidden))
  "hides \"{path}\", which isn't a path such as signup/title.txt"
}

fn Register.experiment_problem(self, experiment: Experiment) -> Text? {
  claim (result is none) == @is_valid_experiment(experiment)

  if experiment.groups.is_empty() { return "has no groups" }
  for group in experiment.groups {
    if group != default_name and not @variants.has(group) {
      return "has the group \"{group}\", which isn't a variant"
    }
  }

  if experiment.scope is some(scope) {
    if experiment.status is :promoted { return "has a scope, but is already \"promoted\"" }
    if scope.is_empty() { return "has an empty scope" }
    if scope.first_where(entry => not is_asset_path(entry)) is some(entry) {
      return "has \"{entry}\" in its scope, which isn't a path such as signup/title.txt"
    }
  }

  for path, _ in experiment.overtaken {
    if experiment.status is :promoted { return "is overtaken, but is already \"promoted\"" }
    if not is_asset_path(path) {
      return "is overtaken at \"{path}\", which isn't a path such as signup/title.txt"
    }
  }

  if experiment.status is not :finished {
    if experiment.winner is not none { return "has a winner, but isn't \"finished\"" }
    if not experiment.leave_out.is_empty() { return "leaves out paths, but isn't \"finished\"" }
    if not experiment.old_copies.is_empty() { return "has \"old_copies\", but isn't \"finished\"" }
    if not experiment.restore.is_empty() { return "has \"restore\", but isn't \"finished\"" }
    if experiment.promoting or not experiment.writing.is_empty() {
      return "is being promoted, but isn't \"finished\""
    }

    return none
  }

  winner = experiment.winner else return "is finished, but has no winner (\"default\" if none won)"
  if winner == default_name or experiment.groups.has(winner) { return none }
  "has the winner \"{winner}\", which isn't one of its groups"
}

fn is_file_name(name: Str) -> Bool {
  name is not "" | "." | ".." and not name.has('/') and not name.has(0)
}

pub fn is_asset_path(path: Str) -> Bool { path.split('/').all(name => is_file_name(name)) }
