// The text that the commands print.
import codec
import printf
import ./asset_paths { some_paths }
import ./blockers { find_blockers }
import ./concessions { Side }
import ./plan { Plan, Verdict }
import ./product { Asset, Digest, Entry, Experiment, Product }
import ./retirement { Fate }
import ./reversals { earlier_promotion }
import ./terms { in_scope, seen_before }
import ./winners { Winner }

// `clearing` has the variants that an interrupted cleanup retired, but didn't remove.
pub fn cleanup(product: Product, plan: Plan, clearing: [Text]) -> Text {
  proved require plan.spares_running_groups(product)

  section("Safe promotions", promotions(product, plan))
    + section("Clashing winners", clashes(product, plan))
    + section("Held back", held_back(product, plan))
    + section("Blocking tests", blocking_tests(product, plan))
    + section("Variants", variants(product, plan, clearing))
    + section("Running groups afterward", running_groups(product, plan))
}

pub fn totals(plan: Plan, clearing: [Text]) -> Text {
  promoted = plan.verdicts.count(verdict => verdict.is_safe())
  retired = plan.fates.count(fate => fate is :retired) + clearing.size
  "{promoted.with_noun("winner", "winners")} promoted, {plan.verdicts.size - promoted} held back, "
    + "{retired.with_noun("variant", "variants")} retired"
}

fn section(title: Str, lines: [Text]) -> Text {
  if lines.is_empty() { return "" }
  "{title}\n" + join_lines(lines.map(line => "  {line}")) + "\n"
}

fn promotions(product: Product, plan: Plan) -> List<Text> {
  var lines = List<Text>()
  for verdict in plan.verdicts {
    if not verdict.is_safe() { continue }
    lines.push(title(product, verdict.winner))
    for path in (verdict.winner.wishes.keys() + verdict.winner.copies).sorted() {
      lines.push("  {action(product, verdict.winner, path).pad_end(9)} {path}")
    }

    for path in verdict.winner.skipped.keys().sorted() { lines.push("  leave out {path}") }
  }

  lines
}

fn action(product: Product, winner: Winner, path: Str) -> Str {
  if not winner.would_change(product, path) { return "no change" }
  if not winner.wants_file(path) { return "remove" }
  if product.defaults.has(path) { "replace" } else { "add" }
}

fn clashes(product: Product, plan: Plan) -> List<Text> {
  var sides = Map<Text, List<Text>>(), promoters = Map<Text, Set<Text>>()
  for verdict in plan.verdicts {
    for path in verdict.disputes() {
      side = "  {title(product, verdict.winner)}, {demand(verdict.winner, path)}"
      sides.get_or_insert(path, []).push(side)
    }

    for path in verdict.reversals {
      name = earlier_promotion(product, verdict.winner, path) else panic("a reversal undoes one")
      promoters.get_or_insert(path, Set()).add(name)
    }
  }

  for path, names in promoters {
    for name in names.keys().sorted() {
      sides[path].push("  default, from {name}, {has_or_hides(product.default_entry(path))}")
    }
  }

  if sides.is_empty() { return [] }
  sides.keys().sorted().flat_map(path => [path] + sides[path])
    + ["To settle one, run: expfold choose PRODUCT PATH EXPERIMENT"]
}

fn demand(winner: Winner, path: Str) -> Text {
  if winner.folders.has(path) and not winner.wants_file(path) { return "has a folder there" }
  has_or_hides(winner.wishes[path])
}

fn has_or_hides(entry: Entry) -> Text {
  if entry is :file(digest) { "has the file {short_hex(digest)}" } else { "hides it" }
}

fn held_back(product: Product, plan: Plan) -> List<Text> {
  var lines = List<Text>()
  for verdict in plan.verdicts {
    if verdict.is_safe() { continue }
    lines.push(title(product, verdict.winner))
    lines.append(reasons(product, verdict).map(reason => "  {reason}"))
  }

  lines
}

fn reasons(product: Product, verdict: Verdict) -> List<Text> {
  var lines = verdict.blocks.map(block => {
    test_name = product.experiments[block.experiment].name
    "blocked by {test_name}: its group {product.name_of(block.group)} would see a change to "
      + some_paths(block.paths)
  })

  disputes = verdict.disputes()
  if not disputes.is_empty() { lines.push("waits for a choice at {some_paths(disputes)}") }

  if not verdict.misfits.is_empty() {
    lines.push("would need both a file and a folder at {some_paths(verdict.misfits)}")
  }

  if not verdict.hidden_folders.is_empty() {
    lines.push("hides a folder at {some_paths(verdict.hidden_folders)}: list its files instead")
  }

  lines
}

fn blocking_tests(product: Product, plan: Plan) -> List<Text> {
  find_blockers(plan.verdicts).map(blocker => {
    experiment = product.experiments[blocker.experiment]
    winners = blocker.winners.with_noun("winner", "winners")
    hint = if experiment.scope is none { ", and has no scope" } else { "" }
    "{experiment.name} blocks {winners}, {blocker.alone.with_commas()} by itself{hint}"
  })
}

fn variants(product: Product, plan: Plan, clearing: [Text]) -> List<Text> {
  var lines = clearing.map(name => fate_line(product, name, :retired))
  for at, variant in product.variants {
    lines.push(fate_line(product, variant.name, plan.fates[at]))
  }

  lines.sorted()
}

fn fate_line(product: Product, name: Str, fate: Fate) -> Text {
  match fate {
    :retired => "retire {name}"
    :running(at) => "keep   {name}: it's running in {product.experiments[at].name}"
    :waiting(at) => "keep   {name}: it won {product.experiments[at].name}, and is held back"
    :inherited(heir) => "keep   {name}: {product.name_of(heir)} is built on it"
    :untested => "keep   {name}: it's in no experiment"
  }
}

fn running_groups(product: Product, plan: Plan) -> List<Text> {
  proved require plan.spares_running_groups(product)

  outcome = plan.outcome(product)
  var lines = List<Text>()
  for experiment in product.experiments {
    if experiment.stage is not :running { continue }
    lines.append(see_the_same(product, outcome, experiment))
  }

  lines
}

// The two views are compared by the proof, so the report needn't go through every group's files.
fn see_the_same(product: Product, outcome: Product, experiment: Experiment) -> List<Text> {
  proved require every group in experiment.groups {
    every path: Text {
      if in_scope(experiment.scope, path) {
        seen_before(outcome, group, path) == seen_before(product, group, path)
      }
    }
  }

  counts = outcome.file_counts(experiment.scope, experiment.groups)
  place = if experiment.scope is some(entries) { " in {some_paths(entries.keys())}" } else { "" }
  var lines = List<Text>()
  for at, group in experiment.groups {
    layers = product.lineage(group).map(own => product.name_of(own)) + [product.name_of(none)]
    files = counts[at].with_noun("file", "files")
    lines.push("{experiment.name}: {layers.join(" on ")} sees the same {files}{place}")
  }

  lines
}

fn title(product: Product, winner: Winner) -> Text {
  "{product.experiments[winner.experiment].name}, won by {product.name_of(winner.group)}"
}

pub fn choice(product: Product, side: Side, path: Str) -> Text {
  outcome = match side {
    :winner(chosen) => "the winner of {product.experiments[chosen.experiment].name} has its way"
    :defaults => "the defaults stay as they are"
  }

  join_lines(["Recorded: {outcome} at {path}."])
}

// Lists the files that a group sees, each with the start of its SHA-256 and where it comes from.
pub fn view(product: Product, assets: [Asset]) -> Text {
  lines = assets.map(asset => {
    "{short_hex(asset.digest)}  {asset.path}  (from {product.name_of(asset.source)})"
  })

  join_lines(lines)
}

fn short_hex(digest: Digest) -> Text { codec.hex(digest[..6]) }

// Names come from other people's files, so they mustn't be able to forge a line of the report.
fn join_lines(lines: [Text]) -> Text {
  lines.map(line => printf.replace_control_chars(line) + "\n").join("")
}
