// Takes random products through a history of commands and people's edits. The real main runs on a
// simulated machine, and after each step its files and its register are compared with the model's.
import codec
import io
import random
import sha256
import server/scenarios { main_host, read_file, run_command, write_file }
import ./fixtures { output_of }
import ./main
import ./model { Layer, ModelTest, ModelVariant, ModelOldCopy, World, paths, random_world }
import ./register { Register }

type Step = apply | choose | keep_default | undo_choice | edit_file | start_test | finish_test

// How often the rarer cases came up, since a history that never reached them would pass too.
data Reached {
  choices: Int = 0,
  refused_choices: Int = 0,
  choices_against_a_promotion: Int = 0,
  kept_defaults: Int = 0,
  promotions_after_a_choice: Int = 0,
  late_retirements: Int = 0,
  old_copies_noted: Int = 0,
  choices_for_an_old_copy: Int = 0,
}

// Returns the lines that `show` prints, without where each file comes from.
fn shown(arguments: Str) -> List<Text> {
  output_of("show p {arguments}").lines().map(line => Text(line.cut_text("  (from").0))
}

fn shown_to_running_groups(world: World, options: Str = "") -> List<List<Text>> {
  world.audiences().map(((name, group)) => shown("{group} --experiment {name} {options}"))
}

fn listing(seen: Layer) -> List<Text> {
  seen.keys().sorted().map(path => "{codec.hex(sha256.sha256(seen[path])[..6])}  {path}")
}

fn normalized(source: [u8]) -> Register {
  var declared = register.parse(source)
  for _, edit experiment in declared.experiments { experiment.leave_out.sort() }
  declared
}

fn expect_disk_holds(world: World) {
  var files = main_host().edit_disk(disk => copy disk.files)
  saved = files.swap_remove("p/experiments.json") else panic("no command removes the register")
  expect normalized(saved) == normalized(world.register_text())
  expect files == world.files()
}

fn write_model_register(world: World) { write_file("p/experiments.json", world.register_text()) }

fn write_product(world: World) {
  main_host().run_function(() => io.remove_tree("p"))
  for path, contents in world.files() { write_file(path, contents) }
  write_model_register(world)
}

fn apply(edit world: World, edit reached: Reached) {
  after = world.cleaned()
  preview = output_of("preview p")
  expect_report(preview.lines(), world, after)
  for group in after.group_names() {
    expect shown("{group} --after") == listing(after.sees(group))
  }

  expect_disk_holds(world)

  before = shown_to_running_groups(world)
  expect before == world.running_views().map(seen => listing(seen))
  expect shown_to_running_groups(world, "--after") == before
  expect output_of("apply p").cut_text("Done").0 == preview.cut_text("Preview only").0
  expect shown_to_running_groups(world) == before

  for name, each_test in world.tests {
    if not each_test.leave_out.is_empty() and after.tests.get(name)?.winner is none {
      reached.promotions_after_a_choice += 1
    }

    if after.tests.get(name) is some(now) and now.old_copies.size > each_test.old_copies.size {
      reached.old_copies_noted += 1
    }

    if each_test.is_promoted and not after.tests.has(name) { reached.late_retirements += 1 }
  }

  world = after
}

fn expect_report(lines: [Str], world: World, after: World) {
  retired = world.variants.keys().filter(name => not after.variants.has(name))
  expect lines.filter_map(line => line.strip_prefix("  retire ")).map(name => Text(name))
    == retired.sorted()

  blocks = lines.filter_map(line => line.strip_prefix("    blocked by "))
  blockers = world.tests.keys().flat_map(name => world.blockers(name))
  expect blocks.map(line => Text(line.cut_text(" would see").0))
    == blockers.map(((name, group)) => "{name}: its group {group}")

  sections = lines.split_where(line => line == "").filter(section => section[0] == "Blocking tests")
  expect sections.flat_map(section => section[1..].map(line => Text(line))) == blocking_lines(world)

  disputed = paths.filter(path => world.tests.any((name, _) => world.has_clash(name, path)))
  expect paths.filter(path => lines.has("  {path}")) == disputed

  undone = paths.sorted().flat_map(path => {
    Set.of(world.tests.keys().filter_map(name => world.undone(name, path))).keys().sorted()
  })

  expect lines
      .filter_map(line => line.strip_prefix("    default, from "))
      .map(line => Text(line.cut(',').0))
    == undone

  expect lines
      .filter_map(line => line.strip_prefix("    hides a folder at "))
      .map(line => Text(line.cut(':').0))
    == world.tests.keys().flat_map(name => world.hidden_folders(name))

  expect lines
      .filter_map(line => line.cut_text(" sees the same ").1)
      .map(rest => Text(rest.cut_text(" in ").0))
    == world.running_views().map(seen => seen.size.with_noun("file", "files"))

  waiting = after.tests.count((_, each_test) => each_test.winner is not none)
  promoted = world.tests.count((_, each_test) => each_test.winner is not none) - waiting
  expect lines[lines.size - 1].ends_with(
    " {promoted.with_noun("winner", "winners")} promoted, {waiting} held back, "
      + "{retired.size.with_noun("variant", "variants")} retired."
  )
}

fn blocking_lines(world: World) -> List<Text> {
  var counted = List<(Int, Text)>()
  for running, each_test in world.tests {
    blocked = world.tests.keys().filter(name => world.blockers(name).any(by => by.0 == running))
    if blocked.is_empty() { continue }
    alone = blocked.count(name => world.only_waits_for(name, running))
    line = "  {running} blocks {blocked.size.with_noun("winner", "winners")}, {alone} by itself"
    counted.push(
      (blocked.size, line + if each_test.scope is none { ", and has no scope" } else { "" })
    )
  }

  counted.sorted_by(((count, _)) => -count).map(((_, line)) => line)
}

// Asks for one choice at random, and then for one that settles a clash, if there is any.
fn choose(edit world: World, edit rng: random.Rng, edit reached: Reached) {
  requests = world.tests.keys().flat_map(name => paths.map(path => (name, path)))
  if rng.choice(requests) is some((name, path)) and not world.has_clash(name, path) {
    expect run_command("choose p {path} {name}").exit_code == 1
    expect_disk_holds(world)
    reached.refused_choices += 1
  }

  clashes = requests.filter(((name, path)) => world.has_clash(name, path))
  (name, path) = rng.choice(clashes) else return
  _ = output_of("choose p {path} {name}")
  if world.undone(name, path) is not none { reached.choices_against_a_promotion += 1 }
  if world.old_copy(name, path) is not none { reached.choices_for_an_old_copy += 1 }
  world.choose(name, path)
  reached.choices += 1
}

// Asks to keep the default at every path, which is refused wherever no winner would undo it.
fn keep_default(edit world: World, edit reached: Reached) {
  for path in paths {
    is_disputed = world.tests.any((name, _) => world.undone(name, path) is not none)
    expect run_command("choose p {path} default").exit_code == if is_disputed { 0 } else { 1 }
    if is_disputed {
      world.keep_default(path)
      reached.kept_defaults += 1
    }
  }
}

fn undo_choice(edit world: World, edit rng: random.Rng) {
  names = world.tests.keys()
  name = rng.choice(names) else return
  _ = world.tests[name].leave_out.pop()
  write_model_register(world)
}

// Changes the contents of a file that some variant has as an old copy, or had.
fn edit_file(edit world: World, edit rng: random.Rng) {
  noted = world.variants.keys()
    .flat_map(name => world.variants[name].old_copies.keys().map(path => (name, path)))
  (name, path) = rng.choice(noted) else return
  edit contents = world.variants[name].layer[path]
  contents = ["1", "2", "3"][rng.below(3)]
  write_file("p/variants/{name}/{path}", contents)
}

fn start_test(edit world: World, edit rng: random.Rng, name: Str) {
  groups = [Text(name)] + world.random_groups(edit rng)[1..]
  world.variants[name] = world.random_variant(edit rng)
  world.tests[name] = ModelTest { groups, scope: world.random_scope(edit rng, groups) }
  for path, contents in world.variants[name].layer {
    if contents != "" { write_file("p/variants/{name}/{path}", contents) }
  }

  write_model_register(world)
}

fn finish_test(edit world: World, edit rng: random.Rng) {
  running = world.tests.keys().filter(name => world.tests[name].is_running())
  name = rng.choice(running) else return
  candidates = world.tests[name].groups + [Text("default")]
  world.tests[name].winner = candidates[rng.below(candidates.size)]
  write_model_register(world)
}

const steps: List<Step> = [
  :apply,
  :apply,
  :choose,
  :choose,
  :choose,
  :keep_default,
  :undo_choice,
  :edit_file,
  :start_test,
  :finish_test,
  :finish_test,
]

test "a history of choices, cleanups and new tests goes as the model says" with scenarios {
  set_time_limit(480s)
  scenarios.run(main.main, autostart: false, () => {
    var rng = random.new(3), reached = Reached {}
    for _ in 0..200 {
      var world = random_world(edit rng)
      for _, edit each_test in world.tests {
        each_test.overtaken[paths[rng.below(paths.size)]] = "gone{rng.below(2)}"
      }

      for _, edit variant in world.variants {
        path = paths[rng.below(paths.size)]
        contents = variant.layer.get(path) else ""
        if contents != "" {
          variant.old_copies[path] = ModelOldCopy { contents, replaced_by: "older" }
        }
      }

      write_product(world)
      for at in 0..24 {
        match steps[rng.below(steps.size)] {
          :apply => apply(edit world, edit reached)
          :choose => choose(edit world, edit rng, edit reached)
          :keep_default => keep_default(edit world, edit reached)
          :undo_choice => undo_choice(edit world, edit rng)
          :edit_file => edit_file(edit world, edit rng)
          :start_test => start_test(edit world, edit rng, "n{at}")
          :finish_test => finish_test(edit world, edit rng)
        }

        expect_disk_holds(world)
      }
    }

    expect reached.choices >= 100 and reached.refused_choices >= 100
    expect reached.promotions_after_a_choice >= 50 and reached.late_retirements >= 10
    expect reached.choices_against_a_promotion >= 30 and reached.kept_defaults >= 30
    expect reached.old_copies_noted >= 10 and reached.choices_for_an_old_copy >= 20
  })
}

fn files_in_d(layer: Layer) -> List<Text> {
  layer.keys().filter(path => path.starts_with("d/") and layer[path] != "")
}

// Returns a product with the folder d, and one or two winners that merge its files into one.
fn merging_world(edit rng: random.Rng) -> World {
  var world = random_world(edit rng)
  while files_in_d(world.defaults).is_empty() { world = random_world(edit rng) }
  world.tests.retain((_, each_test) => not each_test.is_running())
  for at in 0..=rng.below(2) {
    name = "merged{at}"
    base = world.random_groups(edit rng)[0]
    var layer = Map.of(files_in_d(world.sees(base)), path => (path, Text("")))
    layer["d"] = "merged"
    world.variants[name] = ModelVariant { base, layer }
    world.tests[name] = ModelTest { groups: [name], winner: name }
    if rng.below(2) == 0 { world.tests[name].overtaken["d"] = "split" }
  }

  world
}

test "once a folder is chosen, it loses no file for the sake of the file that lost" with scenarios {
  set_time_limit(120s)
  scenarios.run(main.main, autostart: false, () => {
    var rng = random.new(14), promoted_mergers = 0
    for _ in 0..300 {
      world = merging_world(edit rng)
      others = world.tests.keys().filter(name => (world.wishes(name).get("d") else "") == "")
      var sides = others.filter(name => not files_in_d(world.wishes(name)).is_empty())
      if world.tests.any((_, each_test) => each_test.overtaken.has("d")) { sides.push("default") }
      chosen = rng.choice(sides) else continue

      write_product(world)
      _ = output_of("choose p d {chosen}")
      _ = output_of("apply p")
      for path in files_in_d(world.defaults) {
        expect read_file("p/default/{path}") is not none
          or others.any(name => world.wishes(name).get(path) == "")
      }

      if read_file("p/variants/merged0/d") is none { promoted_mergers += 1 }
    }

    expect promoted_mergers >= 50
  })
}
