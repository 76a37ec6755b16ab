// Crashes, failing disks and other people's edits, while the real main runs on a simulated machine.
import io
import random
import sim
import system { FakeDisk }
import server/scenarios { check_all_or_nothing, check_concurrent, read_file, run_command }
import ./fixtures { Layout, clean_up_on, declare_winner, register_on, with_product }
import ./model { Layer, ModelTest, ModelVariant, World, paths, random_world }

// `won` is safe to promote, `x` and `y` clash, and `live` is running on the loser `lost`.
const declared = `
  {
    "variants": {
      "won": {"hides": ["old/gone"]},
      "lost": {"hides": ["old/gone", "new/added"]},
      "live": {"base": "lost"},
      "x": {"hides": ["kept"]},
      "y": {}
    },
    "experiments": {
      "copy": {"status": "finished", "groups": ["won", "lost"], "winner": "won"},
      "ex": {"status": "finished", "groups": ["x"], "winner": "x"},
      "why": {"status": "finished", "groups": ["y"], "winner": "y"},
      "next": {"status": "running", "groups": ["live"]}
    }
  }
  `

const layout: Layout = [
  ("experiments.json", declared),
  ("default/title", "old"),
  ("default/kept", "kept"),
  ("default/old/gone", "gone"),
  ("variants/won/title", "won"),
  ("variants/won/new/added", "added"),
  ("variants/lost/title", "lost"),
  ("variants/live/style", "live"),
  ("variants/y/kept", "y"),
]

fn laid_out_disk() -> FakeDisk {
  var disk = FakeDisk.new()
  for (path, contents) in layout { disk.files["p/{path}"] = copy contents.bytes }
  disk
}

test "whatever fails, the running group sees the same, and a second run finishes" with scenarios {
  set_time_limit(120s)
  with_product(layout, () => {
    before = run_command("show p live")
    simulate(() => _ = run_command("apply p"))
    expect before.exit_code == 0 and run_command("show p live") == before

    // The second run's work has to last too, even where it builds on what the first didn't sync.
    expect run_command("apply p").exit_code == 0
    scenarios.power_loss()
    expect run_command("show p live") == before
    expect read_file("p/default/title") == "won" and read_file("p/default/new/added") == "added"
    expect read_file("p/default/old/gone") is none and read_file("p/default/kept") == "kept"
    expect read_file("p/variants/won/title") is none
      and read_file("p/variants/won/new/added") is none
    expect run_command("preview p").stdout
      .ends_with("0 winners promoted, 2 held back, 0 variants retired.\n")
  })
}

test "whatever fails, a choice is recorded whole or not at all" with scenarios {
  set_time_limit(120s)
  with_product(layout, () => check_all_or_nothing("choose p kept why", reads: ["preview p"]))
}

table Command | arguments: Str {
  apply       | "apply p"
  choose_ex   | "choose p kept ex"
  choose_why  | "choose p kept why"
  preview     | "preview p"
}

test "two commands at once act as if one ran after the other" with scenarios {
  set_time_limit(120s)
  first = each(Command.apply, Command.choose_ex, Command.preview)
  second = each(Command.apply, Command.choose_why)
  with_product(layout, () => check_concurrent(first.arguments, second.arguments))
}

test "an edit made after the plan stops the cleanup before the defaults change"
    with Fs, Disk, FileInfo, FileControl = laid_out_disk() {
  (edited, new_contents) = each(
    ("p/experiments.json", declared.replace(`["live"]`, `["live", "default"]`)),
    ("p/variants/won/new/added", Text("untested")),
  )

  var expected = copy Fs.files
  expected[edited] = copy new_contents.bytes
  expect store.change("p", (edit session) => {
    plan = Plan(session.product)
    Fs.files[edited] = copy new_contents.bytes
    carry_out(edit session, plan)
  }) fails io.Error { reason: :changed, .. }

  expect Fs.files == expected
}

test "an edit to a winner's file is noticed, even if a loser had the same bytes"
    with Fs, Disk, FileInfo, FileControl = laid_out_disk() {
  Fs.files["p/variants/lost/title"] = copy "won".bytes
  expect store.change("p", (edit session) => {
    plan = Plan(session.product)
    Fs.files["p/variants/won/title"] = copy "corrected".bytes
    carry_out(edit session, plan)
  }) fails io.Error { reason: :changed, .. }

  expect Fs.files["p/variants/won/title"] == "corrected".bytes
  expect Fs.files["p/default/title"] == "old".bytes
}

test "an edit to the register isn't overwritten, however late it comes"
    with Fs, Disk, FileInfo, FileControl = laid_out_disk() {
  edited = declared.replace(`["live"]`, `["live", "won"]`)
  expect store.change("p", (edit session) => {
    plan = Plan(session.product)
    promote(session, plan, stage_files(session, plan))
    Fs.files["p/experiments.json"] = copy edited.bytes
    session.save_register(after_promotions(session.register, session.product, plan))
  }) fails io.Error { reason: :changed, .. }

  expect Fs.files["p/experiments.json"] == edited.bytes
}

test "on a disk that ignores case, one winner's file doesn't overwrite another's" {
  var disk = FakeDisk.new()
  disk.ignores_case = true
  disk.files["p/default/title"] = copy "old".bytes
  disk.files["p/variants/cats/Hero.svg"] = copy "cats".bytes
  disk.files["p/variants/dogs/hero.svg"] = copy "dogs".bytes
  disk.files["p/experiments.json"] = copy `
    {
      "variants": {"cats": {}, "dogs": {}},
      "experiments": {
        "spring": {"status": "finished", "groups": ["cats"], "winner": "cats"},
        "summer": {"status": "finished", "groups": ["dogs"], "winner": "dogs"}
      }
    }
    `.bytes

  var expected = copy disk.files
  expected["p/default/Hero.svg"] = copy "cats".bytes
  var marked = register_on(disk)
  marked.experiments["spring"].writing = ["Hero.svg"]
  marked.experiments["summer"].writing = ["hero.svg"]
  expected["p/experiments.json"] = marked.text().into_bytes()
  expect clean_up_on(edit disk) fails io.Error { reason: :exists, .. }
  expect disk.files == expected

  // Trying again doesn't mark anything twice.
  expect clean_up_on(edit disk) fails io.Error { reason: :exists, .. }
  expect disk.files == expected
}

test "a default that's added by hand after the plan isn't overwritten"
    with Fs, Disk, FileInfo, FileControl = laid_out_disk() {
  expect store.change("p", (edit session) => {
    plan = Plan(session.product)
    Fs.files["p/default/new/added"] = copy "by hand".bytes
    carry_out(edit session, plan)
  }) fails io.Error { reason: :exists, .. }

  expect Fs.files["p/default/new/added"] == "by hand".bytes
  expect Fs.files["p/variants/won/new/added"] == "added".bytes
}

// Returns the bytes that the group gets at each path, going by the register and files on the disk.
fn seen_on(edit disk: FakeDisk, name: Str) -> Layer {
  with Fs, Disk, FileInfo, FileControl = edit disk {
    product = store.read_snapshot("p").product
    group = product.variants.find_where(variant => variant.name == name)
    Map.of(product.view(group), asset => {
      folder = if asset.source is none { "" } else { "variants/" }
      (asset.path, Fs.files["p/{folder}{product.name_of(asset.source)}/{asset.path}"].utf8_lossy())
    })
  }
}

fn expect_recovery(edit disk: FakeDisk, world: World) {
  for (name, group) in world.audiences() {
    expect world.tests[name].shown(seen_on(edit disk, group)) == world.sees_in(name, group)
  }

  // One promotion can make room for another, so it takes as many runs as it would have anyway.
  var expected = copy world
  while expected.cleaned() != expected {
    clean_up_on(edit disk)
    expected = expected.cleaned()
  }

  disk.restart(0)
  saved = disk.files.swap_remove("p/experiments.json") else panic("a cleanup keeps the register")
  recovered = register.parse(saved)
  for name, edit each_test in expected.tests {
    for path, edit promoter in each_test.overtaken {
      named = recovered.experiments[name].overtaken.get(path) else continue
      if named != promoter and can_join(world, named, promoter, path) { promoter = named }
    }
  }

  expect recovered == register.parse(expected.register_text())
  expect disk.files == expected.files()
}

// Half a cleanup may make room for a winner that would have waited for the next. If that agrees
// with another at a path, they're then promoted at once, and `overtaken` names the later in the
// register.
fn can_join(world: World, later: Str, earlier: Str, path: Str) -> Bool {
  names = world.tests.keys()
  position = names.find_where(name => name == earlier) else return false
  names[position..].has(later)
    and world.can_promote(later) != world.can_promote(earlier)
    and world.wishes(later).get(path) == world.wishes(earlier).get(path)
}

fn swaps_file_and_folder(world: World) -> Bool {
  before = world.defaults.keys()
  after = world.cleaned().defaults.keys()
  before.has("d") != after.has("d") and (before + after).any(path => path.starts_with("d/"))
}

// Returns a product whose defaults change while a test is running.
fn busy_world(edit rng: random.Rng, with_swap: Bool = false) -> World {
  loop {
    world = random_world(edit rng)
    if world.running_groups().is_empty() or world.cleaned().defaults == world.defaults { continue }
    if not with_swap or swaps_file_and_folder(world) { return world }
  }
}

fn expect_recovery_from_any_cut(world: World) {
  var uninterrupted = world.disk()
  clean_up_on(edit uninterrupted)
  for change in 0..uninterrupted.changes_tried {
    var failing = world.disk()
    failing.failing_changes = [change]
    clean_up_on(edit failing) catch _ {}
    expect_recovery(edit failing, world)

    // Each seed loses a different part of what wasn't synced.
    for seed in 0..10 {
      var unplugged = world.disk()
      unplugged.power_loss_after = change
      clean_up_on(edit unplugged) catch _ {}
      unplugged.restart(seed)
      expect_recovery(edit unplugged, world)
    }
  }
}

test "a random cleanup can be cut short at any change, even as a file and a folder swap" {
  set_time_limit(480s)
  var rng = random.new(4)
  for round in 0..16 {
    expect_recovery_from_any_cut(busy_world(edit rng, with_swap: round % 2 == 0))
  }
}

// Each recovery reads the product, so this also shows that its scopes are still accepted.
test "a cleanup that a scope lets through can be cut short at any change" {
  set_time_limit(480s)
  var rng = random.new(12)
  for round in 0..8 {
    var world = random_world(edit rng)
    while not world.needs_scopes() { world = busy_world(edit rng, with_swap: round % 2 == 0) }
    expect_recovery_from_any_cut(world)
  }
}

test "a cleanup can't remove the last file of a scope's entry, unless the groups test that file" {
  var world = World {
    defaults: Map.of_pairs([("a", "1"), ("d/x", "1")]),
    variants: Map(),
    tests: Map(),
  }

  world.variants["bare"] = ModelVariant { base: "default", layer: Map.of_pairs([("d/x", "")]) }
  world.variants["live"] = ModelVariant { base: "default", layer: Map.of_pairs([("d/x", "2")]) }
  world.tests["tidy"] = ModelTest { groups: ["bare"], winner: "bare" }
  group = each("default", "live")
  world.tests["next"] = ModelTest { groups: [group], scope: ["d"] }
  expect world.cleaned().defaults.has("d/x") == (group == "default")
  expect_recovery_from_any_cut(world)
}

test "a cleanup can be cut short after one winner has filled a path that another hides" {
  var world = World { defaults: Map.of_pairs([("a", "1")]), variants: Map(), tests: Map() }
  world.variants["quiet"] = ModelVariant {
    base: "default",
    layer: Map.of_pairs([("d", ""), ("a", "2")]),
  }

  world.variants["loud"] = ModelVariant { base: "default", layer: Map.of_pairs([("d/x", "1")]) }
  for name in ["loud", "quiet"] {
    world.tests[name] = ModelTest { groups: [name], winner: name }
  }

  expect world.cleaned().tests.is_empty()
  expect_recovery_from_any_cut(world)
}

// Whether the cleanup's own changes would hold back one of the winners that it promotes.
fn turns_on_a_winner(world: World) -> Bool {
  after = world.cleaned()
  halfway = World { ..world, defaults: after.defaults }.cleaned()
  halfway.tests.any(
    (name, waiting) => waiting.winner is not none and after.tests.get(name)?.winner is none
  )
}

test "a random cleanup that's cut short isn't held back by its own changes" {
  set_time_limit(120s)
  var rng = random.new(9)
  for _ in 0..8 {
    var world = random_world(edit rng)
    while not turns_on_a_winner(world) { world = random_world(edit rng) }
    expect_recovery_from_any_cut(world)
  }
}

fn clean_up_with_edits(edit disk: FakeDisk, edited: [Text]) {
  with Fs, Disk, FileInfo, FileControl = edit disk {
    store.change("p", (edit session) => {
      plan = Plan(session.product)
      for path in edited { Fs.files[path] = copy "edited".bytes }
      carry_out(edit session, plan)
    })
  }
}

test "each promoted file is read from its winner, whichever other variants have its bytes" {
  set_time_limit(120s)
  var rng = random.new(7), promoted_files = 0
  for _ in 0..300 {
    world = random_world(edit rng)
    for path in paths {
      if world.winning_files(path).is_empty() { continue }
      promoted_files += 1
      var disk = world.disk()
      expect clean_up_with_edits(edit disk, world.winning_files(path)) fails io.Error {
        reason: :changed,
        ..,
      }
    }

    winning = paths.flat_map(path => world.winning_files(path))
    others =
      world.files().keys().filter(file => file.starts_with("p/variants/") and not winning.has(file))
    var disk = world.disk()
    clean_up_with_edits(edit disk, others)
    expect seen_on(edit disk, "default") == world.cleaned().defaults
  }

  expect promoted_files >= 30
}

test "a cleanup that's killed can lose power while it's run again" {
  set_time_limit(120s)
  var rng = random.new(5)
  var world = busy_world(edit rng, with_swap: true)
  while world.cleaned().variants == world.variants { world = busy_world(edit rng, with_swap: true) }

  var uninterrupted = world.disk()
  clean_up_on(edit uninterrupted)
  for killed_at in 0..uninterrupted.changes_tried {
    for unplugged_at in 0..uninterrupted.changes_tried {
      var first = world.disk()
      first.snapshot_at = killed_at
      clean_up_on(edit first)

      var second = first.at_snapshot()
      second.power_loss_after = unplugged_at
      clean_up_on(edit second) catch _ {}
      second.restart(rng.below(10))
      expect_recovery(edit second, world)
    }
  }
}

fn finish_on(edit disk: FakeDisk, name: Str, winner: Str) {
  var edited = register_on(disk)
  declare_winner(edit edited.experiments[name], winner)
  with Fs, Disk, FileInfo, FileControl = edit disk { io.save("p/experiments.json", edited.text()) }
}

// What a group has or hides, apart from its copies of the defaults that its test began with.
fn edits(world: World, group: Str) -> Layer {
  var layer = world.layer(group)
  layer.retain((path, contents) => world.defaults.get(path) != contents)
  layer
}

// Nobody chooses here, so of two winners that want different things, only one can ever be promoted.
test "tests that overlapped never undo each other, in any order, even if cleanups are cut short" {
  set_time_limit(120s)
  var rng = random.new(8), late_rivals = 0
  for _ in 0..1000 {
    var world = random_world(edit rng)
    for _, edit each_test in world.tests { each_test.winner = none }
    var disk = world.disk(), order = world.tests.keys(), promoted = Map<Text, Layer>()
    rng.shuffle(edit order)
    for name in order {
      winner = world.tests[name].groups[0]
      is_late_rival = promoted.any((_, wishes) => {
        wishes.any((path, wish) => (edits(world, winner).get(path) else wish) != wish)
      })

      if is_late_rival { late_rivals += 1 }
      finish_on(edit disk, name, winner)
      if rng.below(2) == 0 {
        disk.power_loss_after = rng.below(25)
        clean_up_on(edit disk) catch _ {}
        disk.restart(rng.below(10))
        disk.power_loss_after = -1
      }

      // Sometimes the next test finishes before the cleanup is run again.
      if rng.below(4) > 0 { clean_up_on(edit disk) }
      saved = register_on(disk)
      for other, each_test in world.tests {
        if saved.experiments.get(other)?.status is none | some(:promoted) {
          promoted[other] = edits(world, each_test.groups[0])
        }
      }

      defaults = seen_on(edit disk, "default")
      for _, wishes in promoted {
        for path, wish in wishes { expect (defaults.get(path) else "") == wish }
      }
    }
  }

  expect late_rivals >= 30
}

// Adds a variant that's a copy of all the defaults with one edit, and a test that it has won.
fn add_copied_winner(edit world: World, name: Str, edited: Str, contents: Str) {
  var layer = copy world.defaults
  layer[edited] = contents
  world.variants[name] = ModelVariant { base: "default", layer }
  world.tests[name] = ModelTest { groups: [name], winner: name }
}

// `first` and `second` can go ahead, `third` is blocked, and `live` tests the file that `first`
// edits.
fn copied_world() -> World {
  var world = World {
    defaults: Map.of_pairs([("a", "1"), ("b", "1"), ("d/x", "1")]),
    variants: Map(),
    tests: Map(),
  }

  add_copied_winner(edit world, "first", "a", "2")
  add_copied_winner(edit world, "second", "b", "")
  add_copied_winner(edit world, "third", "d/x", "2")
  world.variants["live"] = ModelVariant { base: "default", layer: Map.of_pairs([("a", "3")]) }
  world.tests["live"] = ModelTest { groups: ["live"], scope: ["a", "d"] }
  world
}

test "a cleanup of copied folders can be cut short at any change" {
  set_time_limit(120s)
  world = copied_world()
  after = world.cleaned()
  expect after.defaults == Map.of_pairs([("a", "2"), ("d/x", "1")])
  expect after.skipped("third") == ["a", "b"] and after.tests["third"].leave_out.is_empty()
  expect after.tests["live"].overtaken == Map.of_pairs([("a", "first")])
  expect_recovery_from_any_cut(world)
}

test "an edit that a cut-short cleanup has written isn't taken for a copy" {
  world = copied_world()
  var uninterrupted = world.disk()
  clean_up_on(edit uninterrupted)
  for change in 0..uninterrupted.changes_tried {
    var disk = world.disk()
    disk.snapshot_at = change
    clean_up_on(edit disk)

    var killed = disk.at_snapshot()
    left = copy killed.files["p/default/a"]
    finish_on(edit killed, "live", "live")
    clean_up_on(edit killed)
    expect killed.files["p/default/a"] == left
    expect register_on(killed).experiments["live"].status is :finished
    expect seen_on(edit killed, "default").get("b") is none
    expect killed.files["p/default/d/x"] == "2".bytes
  }
}

fn changes_a_copied_file(world: World) -> Bool {
  after = world.cleaned().defaults
  world.tests.any(
    (name, _) => world.copies(name).any(path => after.get(path) != world.defaults[path])
  )
}

test "a random cleanup can be cut short as it changes a file that a winner has a copy of" {
  set_time_limit(480s)
  var rng = random.new(13)
  for _ in 0..8 {
    var world = random_world(edit rng)
    while not changes_a_copied_file(world) { world = random_world(edit rng) }
    expect_recovery_from_any_cut(world)
  }
}
