// A plain model of the rules, and small random products to try it on. It uses none of the program.
import codec
import json
import random
import sha256
import system { FakeDisk }

// With so few paths and contents, variants often overlap. d is a file in some and a folder in
// others.
pub const paths: List<Text> = ["a", "b", "d", "d/x", "d/e/y"]

// A file's contents by its path, where "" hides it.
pub type Layer = Map<Text, Text>

// What a default held when a cleanup changed it, and the test that was last promoted there.
pub data ModelOldCopy { contents: Text, replaced_by: Text }
pub type ModelOldCopies = Map<Text, ModelOldCopy>

pub data ModelVariant { base: Text, layer: Layer, old_copies: ModelOldCopies = Map() }

pub data ModelTest {
  groups: List<Text>,
  scope: List<Text>? = none,
  winner: Text? = none,
  leave_out: List<Text> = [],
  overtaken: Map<Text, Text> = Map(),
  old_copies: ModelOldCopies = Map(),
  restore: Layer = Map(),
  is_promoted: Bool = false,
}

pub data World { defaults: Layer, variants: Map<Text, ModelVariant>, tests: Map<Text, ModelTest> }

pub fn ModelTest.is_running(self) -> Bool { @winner is none and not @is_promoted }

fn is_tree(layer: Layer) -> Bool {
  files = layer.keys().filter(path => layer[path] != "")
  not files.any(outer => files.any(inner => inner.starts_with("{outer}/")))
}

fn random_layer(edit rng: random.Rng, choices: [Text]) -> Layer {
  loop {
    var layer = Layer()
    for path in paths {
      if rng.below(3) == 0 { layer[path] = choices[rng.below(choices.size)] }
    }

    if is_tree(layer) and not layer.is_empty() { return layer }
  }
}

pub fn World.group_names(self) -> List<Text> { [Text("default")] + @variants.keys() }

fn World.random_group(self, edit rng: random.Rng) -> Text {
  @group_names()[rng.below(@variants.size + 1)]
}

pub fn World.random_variant(self, edit rng: random.Rng) -> ModelVariant {
  ModelVariant { base: @random_group(edit rng), layer: random_layer(edit rng, ["1", "2", ""]) }
}

pub fn World.random_groups(self, edit rng: random.Rng) -> List<Text> {
  List.filled_by(1 + rng.below(2), _ => @random_group(edit rng))
}

// The entries may overlap or repeat, and may well be refused.
pub fn random_entries(edit rng: random.Rng) -> List<Text> {
  choices = paths + [Text("d/e")]
  List.filled_by(1 + rng.below(4), _ => choices[rng.below(choices.size)])
}

// Returns none half of the time, and otherwise a scope that these groups can run with.
pub fn World.random_scope(self, edit rng: random.Rng, groups: [Text]) -> List<Text>? {
  if @defaults.is_empty() or rng.below(2) == 0 { return none }
  loop {
    scope = random_entries(edit rng)
    if @accepts(ModelTest { groups, scope }) { return scope }
  }
}

pub fn random_world(edit rng: random.Rng) -> World {
  var world = World { defaults: random_layer(edit rng, ["1", "2"]), variants: Map(), tests: Map() }
  for at in 0..6 { world.variants["v{at}"] = world.random_variant(edit rng) }
  for at in 0..=rng.below(4) {
    groups = world.random_groups(edit rng)
    winner: Text? = if rng.below(3) == 0 { none } else { groups[0] }
    world.tests["e{at}"] = ModelTest { groups, scope: world.random_scope(edit rng, groups), winner }
  }

  world
}

fn World.ancestry(self, name: Str) -> List<Text> {
  if name == "default" { [] } else { @ancestry(@variants[name].base) + [Text(name)] }
}

fn laid_over(take below: Layer, above: Layer) -> Layer {
  for path, contents in above { below[path] = contents }
  below
}

fn seen_through(defaults: Layer, layer: Layer) -> Layer {
  var seen = laid_over(defaults, layer)
  seen.retain((_, contents) => contents != "")
  seen
}

pub fn World.layer(self, name: Str) -> Layer {
  var layer = Layer()
  for ancestor in @ancestry(name) { layer = laid_over(layer, @variants[ancestor].layer) }
  layer
}

pub fn World.sees(self, name: Str) -> Layer { seen_through(@defaults, @layer(name)) }

fn is_at_or_below(path: Str, entry: Str) -> Bool { "{path}/".starts_with("{entry}/") }

pub fn ModelTest.shows(self, path: Str) -> Bool {
  @scope is not some(entries) or entries.any(entry => is_at_or_below(path, entry))
}

// Whether a test could run with its scope.
pub fn World.accepts(self, running: ModelTest) -> Bool {
  entries = running.scope else return true
  tested = running.groups.flat_map(group => @layer(group).keys())
  known = @defaults.keys() + tested
  not entries.is_empty()
    and tested.all(path => running.shows(path))
    and entries.all(entry => known.any(path => is_at_or_below(path, entry)))
}

pub fn World.running_groups(self) -> List<Text> {
  @tests.values().filter(each_test => each_test.is_running()).flat_map(running => running.groups)
}

pub fn ModelTest.shown(self, take seen: Layer) -> Layer {
  seen.retain((path, _) => @shows(path))
  seen
}

// What a group sees as one of this test's.
pub fn World.sees_in(self, name: Str, group: Str) -> Layer { @tests[name].shown(@sees(group)) }

// Each running test's name, with each of its groups.
pub fn World.audiences(self) -> List<(Text, Text)> {
  running = @tests.keys().filter(name => @tests[name].is_running())
  running.flat_map(name => @tests[name].groups.map(group => (name, group)))
}

pub fn World.running_views(self) -> List<Layer> {
  @audiences().map(((name, group)) => @sees_in(name, group))
}

// Whether a scope lets a winner through that would otherwise wait.
pub fn World.needs_scopes(self) -> Bool {
  var unscoped = copy self
  for _, edit each_test in unscoped.tests { each_test.scope = none }
  unscoped.cleaned().defaults != @cleaned().defaults
}

// The choices against this test's winner, and the old copies that it has had since it finished.
pub fn World.skipped(self, name: Str) -> List<Text> {
  own = @tests[name]
  layer = @layer(own.winner else "default")
  own.leave_out
    + paths.filter(path => layer.has(path) and own.old_copies.get(path)?.contents == layer[path])
}

// The paths at which this test's winner brings a file with the same bytes as the default's.
pub fn World.copies(self, name: Str) -> List<Text> {
  layer = @layer(@tests[name].winner else "default")
  layer.keys().sorted().filter(path => {
    @defaults.get(path) == layer[path] and not @skipped(name).has(path)
  })
}

// What this test's winner asks of the defaults, which is nothing unless it's finished.
pub fn World.wishes(self, name: Str) -> Layer {
  var wishes = @layer(@tests[name].winner else "default")
  unasked = @skipped(name) + @copies(name)
  wishes.retain((path, _) => not unasked.has(path))
  wishes
}

fn layers_clash(one: Layer, other: Layer) -> Bool {
  one.any((path, contents) => other.any((other_path, other_contents) => {
    nests = path.starts_with("{other_path}/") or other_path.starts_with("{path}/")
    (path == other_path and contents != other_contents)
      or (nests and contents != "" and other_contents != "")
  }))
}

// The part of a layer that bears on what's at this path: its own entry, and any files below it.
fn part_at(take layer: Layer, path: Str) -> Layer {
  layer.retain((own, contents) => own == path or (own.starts_with("{path}/") and contents != ""))
  layer
}

// The other tests whose winners want something else at this path.
pub fn World.rivals(self, name: Str, path: Str) -> List<Text> {
  own = part_at(@wishes(name), path)
  @tests.keys().filter(other => {
    theirs = part_at(@wishes(other), path)
    other != name and (clashes_at(own, theirs, path) or clashes_at(theirs, own, path))
  })
}

fn clashes_at(one: Layer, other: Layer, path: Str) -> Bool {
  one.get(path) is some(contents) and layers_clash(Map.of_pairs([(Text(path), contents)]), other)
}

fn World.would_change(self, name: Str, path: Str) -> Bool {
  @wishes(name).get(path) is some(wish) and wish != (@defaults.get(path) else "")
}

// The old copy that this test's winner has at this path, itself or through a base.
pub fn World.old_copy(self, name: Str, path: Str) -> ModelOldCopy? {
  owner = try @ancestry(try @tests[name].winner).last_where(own => @variants[own].layer.has(path))
  note = try @variants[owner].old_copies.get(path)
  if note.contents == @variants[owner].layer[path] { note } else { none }
}

// The earlier promotion that this test's winner would undo at this path.
pub fn World.undone(self, name: Str, path: Str) -> Text? {
  if not @would_change(name, path) { return none }
  if @old_copy(name, path) is some(note) and @tests[name].restore.get(path) != note.contents {
    return note.replaced_by
  }

  if @tests[name].old_copies.get(path) is some(note) { return note.replaced_by }
  @tests[name].overtaken.get(path)
}

pub fn World.has_clash(self, name: Str, path: Str) -> Bool {
  not @rivals(name, path).is_empty() or @undone(name, path) is not none
}

// If this test's winner wants a file at the path, the paths below it that it hides.
fn World.hidden_under_file(self, name: Str, path: Str) -> List<Text> {
  wishes = @wishes(name)
  if (wishes.get(path) else "") == "" { return [] }
  wishes.keys().filter(own => own.starts_with("{path}/") and wishes[own] == "")
}

// The rivals give up the path, and their files below it if it's to be a file. If it's to be a
// folder, those that wanted a file give up what they hide below it.
pub fn World.choose(edit self, name: Str, path: Str) {
  is_file = (@wishes(name).get(path) else "") != ""
  is_folder = not is_file and part_at(@wishes(name), path).any((own, _) => own != path)
  for rival in @rivals(name, path) {
    var lost = part_at(@wishes(rival), path).keys().filter(own => own == path or is_file)
    if is_folder { lost.append(@hidden_under_file(rival, path)) }
    @tests[rival].leave_out.append(lost)
  }

  _ = @tests[name].overtaken.swap_remove(path)
  _ = @tests[name].old_copies.swap_remove(path)
  if @old_copy(name, path) is some(note) { @tests[name].restore[path] = note.contents }
}

pub fn World.keep_default(edit self, path: Str) {
  is_folder = @defaults.any((own, _) => own.starts_with("{path}/"))
  for name in @tests.keys() {
    if not @would_change(name, path) { continue }
    hidden = if is_folder { @hidden_under_file(name, path) } else { [] }
    @tests[name].leave_out.append([Text(path)] + hidden)
  }
}

// Each running test and group that would see this winner's promotion.
pub fn World.blockers(self, name: Str) -> List<(Text, Text)> {
  tried = World { ..self, defaults: seen_through(@defaults, @wishes(name)) }
  @audiences().filter(((other, group)) => tried.sees_in(other, group) != @sees_in(other, group))
}

// The paths that this test's winner hides, though it sees a file below that no variant has touched
// from the hiding one up.
pub fn World.hidden_folders(self, name: Str) -> List<Text> {
  winner = @tests[name].winner else "default"
  layers = @ancestry(winner).map(own => @variants[own].layer)
  paths.filter(path => {
    hider = layers.find_last_where(layer => layer.has(path)) else return false
    @wishes(name).get(path) == "" and @sees(winner).any((below, _) => {
      below.starts_with("{path}/") and not layers[hider..].any(layer => layer.has(below))
    })
  })
}

// Tries the promotion, and looks at what every running group would see.
pub fn World.can_promote(self, name: Str) -> Bool {
  if @tests.any((other, _) => other != name and layers_clash(@wishes(name), @wishes(other))) {
    return false
  }

  if paths.any(path => @undone(name, path) is not none) { return false }
  if not @hidden_folders(name).is_empty() { return false }
  tried = World { ..self, defaults: seen_through(@defaults, @wishes(name)) }
  is_tree(tried.defaults) and tried.running_views() == @running_views()
}

// Whether this test's winner waits, but wouldn't if the running test were gone.
pub fn World.only_waits_for(self, name: Str, running: Str) -> Bool {
  var without = copy self
  without.tests.retain((other, _) => other != running)
  not @can_promote(name) and without.can_promote(name)
}

// Adds the files of this layer that matched a default which has now changed.
fn World.note_old_copies(
  self,
  edit old_copies: ModelOldCopies,
  layer: Layer,
  defaults_after: Layer,
  promoters: Map<Text, Text>,
) {
  for path, replaced_by in promoters {
    if @defaults.get(path) is some(contents)
        and layer.get(path) == contents
        and defaults_after.get(path) != contents {
      old_copies[path] = ModelOldCopy { contents, replaced_by }
    } else if old_copies.has(path) {
      old_copies[path].replaced_by = replaced_by
    }
  }
}

pub fn World.cleaned(self) -> World {
  var after = copy self, needed = @running_groups(), promoters = Map<Text, Text>()
  for name, finished in @tests {
    winner = finished.winner else continue
    if @can_promote(name) {
      after.defaults = seen_through(after.defaults, @wishes(name))
      after.tests[name] = ModelTest { groups: finished.groups, is_promoted: true }
      for path, _ in @wishes(name) { promoters[path] = name }
      for other, running in @tests {
        for path, _ in @wishes(name) {
          if running.is_running() and running.groups.any(group => @layer(group).has(path)) {
            after.tests[other].overtaken[path] = name
          }
        }
      }
    } else {
      needed.push(winner)
    }
  }

  for _, edit variant in after.variants {
    @note_old_copies(edit variant.old_copies, variant.layer, after.defaults, promoters)
  }

  // A winner that waits mustn't later bring back a default that it only had a copy of.
  for _, edit waiting in after.tests {
    winner = waiting.winner else continue
    @note_old_copies(edit waiting.old_copies, @layer(winner), after.defaults, promoters)
    waiting.restore.retain((path, contents) => {
      after.defaults.get(path) == @defaults.get(path) or after.defaults.get(path) == contents
    })
  }

  needed.append(@variants.keys().filter(name => not @tests.any((_, used) => used.groups.has(name))))
  after.variants.retain((name, _) => needed.any(heir => @ancestry(heir).has(name)))

  remaining = after.group_names()
  for _, edit each_test in after.tests { each_test.groups.retain(group => remaining.has(group)) }
  after.tests.retain((_, kept) => {
    not kept.is_promoted or kept.groups.any(group => group != "default")
  })

  after
}

// Where the promoted winners keep the file that would become the default at this path.
pub fn World.winning_files(self, path: Str) -> List<Text> {
  @tests.keys().filter_map(name => {
    wish = try @wishes(name).get(path)
    if wish == "" or wish == @defaults.get(path) or not @can_promote(name) { return none }
    owner = try @ancestry(try @tests[name].winner).last_where(own => @variants[own].layer.has(path))
    "p/variants/{owner}/{path}"
  })
}

// Every file of the product but its register.
pub fn World.files(self) -> Map<Text, List<u8>> {
  var files = Map<Text, List<u8>>()
  for path, contents in @defaults { files["p/default/{path}"] = copy contents.bytes }
  for name, variant in @variants {
    for path, contents in variant.layer {
      if contents != "" { files["p/variants/{name}/{path}"] = copy contents.bytes }
    }
  }

  files
}

// The variants are in reverse, so that each comes before its base.
pub fn World.register_text(self) -> Text {
  variants = @variants.map((name, variant) => {
    hides = json.encode(variant.layer.keys().filter(path => variant.layer[path] == ""))
    base = if variant.base == "default" { "null" } else { json.quote(variant.base) }
    "\"{name}\": \{\"base\": {base}, \"hides\": {hides}, {old_copies_text(variant.old_copies)}}"
  })

  tests = @tests.map((name, each_test) => {
    groups = "\"groups\": {json.encode(each_test.groups)}"
    scope = if each_test.scope is some(entries) {
      ", \"scope\": {json.encode(entries)}"
    } else {
      ""
    }

    "\"{name}\": \{{groups}{scope}, \"status\": {each_test.status()}}"
  })

  "\{\"variants\": \{{variants.reversed().join(",")}}, \"experiments\": \{{tests.join(",")}}}"
}

fn digest_text(contents: Str) -> Text { codec.base64(sha256.sha256(contents)) }

fn old_copies_text(old_copies: ModelOldCopies) -> Text {
  notes = old_copies.map((path, note) => {
    "\"{path}\": \{\"sha256\": \"{digest_text(note.contents)}\", "
      + "\"replaced_by\": \"{note.replaced_by}\"}"
  })

  "\"old_copies\": \{{notes.join(",")}}"
}

fn ModelTest.status(self) -> Text {
  if @is_promoted { return `"promoted"` }
  overtaken = "\"overtaken\": {json.encode(@overtaken)}"
  winner = @winner else return "\"running\", {overtaken}"
  restore = Map.of(@restore.keys(), path => (path, digest_text(@restore[path])))
  "\"finished\", \"winner\": \"{winner}\", \"leave_out\": {json.encode(@leave_out)}, {overtaken}, "
    + "{old_copies_text(@old_copies)}, \"restore\": {json.encode(restore)}"
}

pub fn World.disk(self) -> FakeDisk {
  var disk = FakeDisk.new()
  for path, contents in @files() { disk.files[path] = contents }
  disk.files["p/experiments.json"] = @register_text().into_bytes()
  disk
}
