// Compares whole cleanups of small random products with a plain model of the rules.
import json
import random
import system { FakeDisk }
import ./amendments
import ./cleanup
import ./store

// With so few paths and contents, variants often overlap. d is a file in some and a folder in
// others.
const paths: List<Text> = ["a", "b", "d", "d/x", "d/e/y"]

// A file's contents by its path, where "" hides it.
type Layer = Map<Text, Text>

data ModelVariant { base: Text, layer: Layer }
data ModelTest { groups: List<Text>, winner: Text? }
data World { defaults: Layer, variants: Map<Text, ModelVariant>, tests: List<ModelTest> }

fn is_tree(layer: Layer) -> Bool {
  files = layer.keys().filter(path => layer[path] != "")
  not files.any(outer => files.any(inner => inner.starts_with("{outer}/")))
}

fn random_layer(edit rng: random.Rng, choices: [Text]) -> Layer {
  loop {
    var layer = Layer()
    for path in paths {
      if rng.below(3) == 0 { layer[path] = choices[rng.below(choices.size)] }
    }

    if is_tree(layer) and not layer.is_empty() { return layer }
  }
}

fn random_world(edit rng: random.Rng) -> World {
  var world = World { defaults: random_layer(edit rng, ["1", "2"]), variants: Map(), tests: [] }
  var names: List<Text> = ["default"]
  for at in 0..6 {
    base = names[rng.below(names.size)]
    world.variants["v{at}"] = ModelVariant { base, layer: random_layer(edit rng, ["1", "2", ""]) }
    names.push("v{at}")
  }

  for _ in 0..=rng.below(4) {
    groups = List.filled_by(1 + rng.below(2), _ => copy names[rng.below(names.size)])
    winner: Text? = if rng.below(3) == 0 { none } else { groups[0] }
    world.tests.push(ModelTest { groups, winner })
  }

  world
}

fn World.ancestry(self, name: Str) -> List<Text> {
  if name == "default" { [] } else { @ancestry(@variants[name].base) + [Text(name)] }
}

fn laid_over(take below: Layer, above: Layer) -> Layer {
  for path, contents in above { below[path] = contents }
  below
}

fn World.layer(self, name: Str) -> Layer {
  var layer = Layer()
  for ancestor in @ancestry(name) { layer = laid_over(layer, @variants[ancestor].layer) }
  layer
}

fn World.sees(self, name: Str) -> Layer {
  var seen = laid_over(@defaults, @layer(name))
  seen.retain((_, contents) => contents != "")
  seen
}

fn World.running_groups(self) -> List<Text> {
  @tests.filter(each_test => each_test.winner is none).flat_map(running => running.groups)
}

fn layers_clash(one: Layer, other: Layer) -> Bool {
  one.any((path, contents) => other.any((other_path, other_contents) => {
    nests = path.starts_with("{other_path}/") or other_path.starts_with("{path}/")
    (path == other_path and contents != other_contents)
      or (nests and contents != "" and other_contents != "")
  }))
}

// Tries the promotion, and looks at what every running group would see.
fn World.can_promote(self, at: Int, winner: Str) -> Bool {
  tried = World { ..self, defaults: @sees(winner) }
  for other, rival in @tests {
    if other != at and rival.winner is some(name) and layers_clash(@layer(winner), @layer(name)) {
      return false
    }
  }

  is_tree(tried.defaults) and @running_groups().all(group => tried.sees(group) == @sees(group))
}

fn World.cleaned(self) -> World {
  var after = copy self, needed = @running_groups()
  for at, finished in @tests {
    winner = finished.winner else continue
    if @can_promote(at, winner) { after.defaults = after.sees(winner) } else { needed.push(winner) }
  }

  needed.append(@variants.keys().filter(name => not @tests.any(used => used.groups.has(name))))
  after.variants.retain((name, _) => needed.any(heir => @ancestry(heir).has(name)))
  after
}

fn World.files(self) -> Map<Text, List<u8>> {
  var files = Map<Text, List<u8>>()
  for path, contents in @defaults { files["p/default/{path}"] = copy contents.bytes }
  for name, variant in @variants {
    for path, contents in variant.layer {
      if contents != "" { files["p/variants/{name}/{path}"] = copy contents.bytes }
    }
  }

  files
}

// The variants are in reverse, so that each comes before its base.
fn World.register_text(self) -> Text {
  variants = @variants.map((name, variant) => {
    hides = json.encode(variant.layer.keys().filter(path => variant.layer[path] == ""))
    base = if variant.base == "default" { "null" } else { json.quote(variant.base) }
    "\"{name}\": \{\"base\": {base}, \"hides\": {hides}}"
  })

  var tests = List<Text>()
  for at, each_test in @tests {
    status = if each_test.winner is some(name) {
      "\"finished\", \"winner\": \"{name}\""
    } else {
      "\"running\""
    }

    tests.push("\"e{at}\": \{\"groups\": {json.encode(each_test.groups)}, \"status\": {status}}")
  }

  "\{\"variants\": \{{variants.reversed().join(",")}}, \"experiments\": \{{tests.join(",")}}}"
}

fn World.disk(self) -> FakeDisk {
  var disk = FakeDisk.new()
  for path, contents in @files() { disk.files[path] = contents }
  disk.files["p/experiments.json"] = @register_text().into_bytes()
  disk
}

fn clean_up() {
  store.change("p", (edit session) => cleanup.carry_out(edit session, Plan(session.product)))
}

test "a cleanup leaves the files that the model does" {
  set_time_limit(120s)
  var rng = random.new(1), promotions_beside_a_test = 0
  for _ in 0..1500 {
    world = random_world(edit rng)
    expected = world.cleaned()
    var disk = world.disk()
    with Fs, Disk, FileInfo, FileControl = edit disk {
      clean_up()
      product = store.read_snapshot("p").product
      expect product.variants.map(variant => variant.name).sorted() == expected.variants.keys()
      for at, variant in product.variants {
        seen = product.view(at).map(asset => {
          folder = if asset.source is none { "" } else { "variants/" }
          location = "p/{folder}{product.name_of(asset.source)}/{asset.path}"
          (asset.path, Fs.files[location].utf8_lossy())
        })

        expect Map.of_pairs(seen) == expected.sees(variant.name)
        expect product.file_count(at) == seen.size
      }
    }

    _ = disk.files.swap_remove("p/experiments.json")
    expect disk.files == expected.files()
    for group in world.running_groups() { expect expected.sees(group) == world.sees(group) }
    if expected.defaults != world.defaults and not world.running_groups().is_empty() {
      promotions_beside_a_test += 1
    }
  }

  // The hardest case has to come up often enough to be tested.
  expect promotions_beside_a_test >= 20
}

test "any clash can be settled, and no choice disturbs a running group" {
  set_time_limit(120s)
  var rng = random.new(2)
  for _ in 0..500 {
    world = random_world(edit rng)
    with Fs, Disk, FileInfo, FileControl = world.disk() {
      while choose_once(edit rng) {}
      clean_up()
      var defaults = Layer()
      for path, contents in Fs.files {
        if path.strip_prefix("p/default/") is some(asset) {
          defaults[asset] = contents.utf8_lossy()
        }
      }

      after = World { ..world, defaults }
      for group in world.running_groups() { expect after.sees(group) == world.sees(group) }
    }
  }
}

// Settles one clash at random, or returns false if there's none.
fn choose_once(edit rng: random.Rng) -> Bool {
  clashing = verdicts_on_disk().filter(verdict => not verdict.clashes.is_empty())
  chosen = rng.choice(clashing) else return false
  path = chosen.clashes[rng.below(chosen.clashes.size)]
  store.change("p", (edit session) => {
    winners = find_winners(session.product)
    amended =
      amendments.after_choice(session.register, session.product, winners, chosen.winner, path)
    session.save_register(amended)
  })

  settled = verdicts_on_disk()
  expect settled.all(verdict => not verdict.clashes.has(path))
  expect settled.any(verdict => verdict.winner == chosen.winner)
  true
}

fn verdicts_on_disk() -> List<Verdict> { Plan(store.read_snapshot("p").product).verdicts }
