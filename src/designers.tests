// People copy pages, test them and make choices, while cleanups are run and cut short. This has no
// model of the rules. Every edit has bytes of its own, so it can tell from the defaults alone when
// an old file comes back or an edit is lost.
import io
import random
import server/scenarios { main_host, read_file, run_command, write_file }
import ./fixtures { declare_winner, edit_register, saved_register }
import ./main
import ./register { Experiment, Register, Variant }

const page: List<Text> = ["a", "b", "c"]

data Team {
  rng: random.Rng,
  count: Int = 0,

  // Each path, with bytes that a cleanup took from the defaults there.
  replaced: Set<(Text, Text)> = Set(),

  // The same, for the files that people chose since the default at that path last changed.
  chosen: Set<(Text, Text)> = Set(),

  restored: Int = 0,
  cut_short: Int = 0,
  edits_over_old_copies: Int = 0,
}

// The bytes that a variant has at this path, itself or through a base, or "" if it hides that.
fn own_file(declared: Register, name: Str, path: Str) -> Text? {
  variant = try declared.variants.get(name)
  if variant.hides.has(path) { return "" }
  read_file("p/variants/{name}/{path}") else own_file(declared, try variant.base, path)
}

fn defaults() -> Map<Text, Text> {
  Map.of(page, path => (path, read_file("p/default/{path}") else ""))
}

fn Team.fresh(edit self, prefix: Str) -> Text {
  @count += 1
  "{prefix}{@count}"
}

fn Team.pick(edit self, names: [Text]) -> Text? {
  if names.is_empty() { none } else { names[@rng.below(names.size)] }
}

// It's either a copy of the page or built on another variant, and it edits or hides one file.
fn Team.add_variant(edit self) {
  name = @fresh("v")
  base = if @rng.below(3) == 0 { @pick(saved_register().variants.keys()) } else { none }
  changed = page[@rng.below(page.size)]
  hides: List<Text> = if @rng.below(5) == 0 { [changed] } else { [] }
  for path, contents in defaults() {
    if base is none and path != changed and contents != "" {
      write_file("p/variants/{name}/{path}", contents)
    }
  }

  if hides.is_empty() { write_file("p/variants/{name}/{changed}", @fresh("edit")) }
  edit_register(declared => declared.variants[name] = Variant { base, hides })
}

// A test of the defaults alone blocks the winners that change one path.
fn Team.start_test(edit self) {
  variant = @pick(saved_register().variants.keys()) else return
  path = page[@rng.below(page.size)]
  experiment = if @rng.below(4) == 0 and defaults()[path] != "" {
    Experiment { status: :running, groups: ["default"], scope: [path] }
  } else if @rng.below(4) == 0 {
    Experiment { status: :running, groups: [variant] }
  } else {
    Experiment { status: :finished, groups: [variant], winner: variant }
  }

  name = @fresh("e")
  edit_register(declared => declared.experiments[name] = experiment)
}

fn Team.pick_test(edit self, status: register.Status) -> Text? {
  experiments = saved_register().experiments
  @pick(experiments.keys().filter(name => experiments[name].status == status))
}

fn Team.finish_test(edit self) {
  name = @pick_test(:running) else return
  edit_register(declared => {
    edit experiment = declared.experiments[name]
    declare_winner(edit experiment, copy experiment.groups[0])
  })
}

// It's a file of a waiting winner's own variant.
fn Team.edit_winner(edit self) {
  name = @pick_test(:finished) else return
  winner = saved_register().experiments[name].winner else panic("it's finished")
  path = page[@rng.below(page.size)]
  contents = read_file("p/variants/{winner}/{path}") else return
  if @replaced.has((path, contents)) { @edits_over_old_copies += 1 }
  write_file("p/variants/{winner}/{path}", @fresh("edit"))
}

// Undoes the choices against a winner, and may name another.
fn Team.think_again(edit self) {
  name = @pick_test(:finished) else return
  other = if @rng.below(2) == 0 { @pick(saved_register().variants.keys()) } else { none }
  edit_register(declared => {
    edit experiment = declared.experiments[name]
    experiment.leave_out.clear()
    if other is some(variant) {
      experiment.groups.push(variant)
      experiment.winner = variant
    }
  })
}

// Picks one of the sides that the preview lists.
fn Team.choose(edit self) {
  var sides = List<(Text, Text)>(), disputed = ""
  for section in run_command("preview p").stdout.lines().split_where(line => line == "") {
    if section[0] != "Clashing winners" { continue }
    for line in section[1..] {
      if line.strip_prefix("    ") is some(side) {
        sides.push((disputed, side.cut(',').0))
      } else {
        disputed = line.trim()
      }
    }
  }

  (path, name) = @rng.choice(sides) else return
  declared = saved_register()
  expect run_command("choose p {path} {name}").exit_code == 0
  winner = declared.experiments.get(name)?.winner else return
  @chosen.add((path, own_file(declared, winner, path) else ""))
}

// Each finished test's name, with each path and file of its winner that nobody chose against.
fn wanted_files(declared: Register) -> List<(Text, Text, Text)> {
  declared.experiments.keys().flat_map(name => page.filter_map(path => {
    experiment = declared.experiments[name]
    if experiment.leave_out.has(path) { return none }
    (name, path, try own_file(declared, try experiment.winner, path))
  }))
}

fn Team.apply(edit self) {
  before = defaults()
  declared = saved_register()
  wanted = wanted_files(declared)
  cuts: List<Int> = if @rng.below(2) == 0 { [@rng.below(24)] } else { [] }
  main_host().edit_disk(disk => disk.failing_changes = cuts)
  exit_code = run_command("apply p").exit_code
  main_host().edit_disk(disk => disk.failing_changes = [])
  expect exit_code == 0 or (exit_code == 1 and not cuts.is_empty())

  for path, now in defaults() {
    if now == before[path] { continue }
    if @replaced.has((path, now)) {
      expect @chosen.has((path, now))
      @restored += 1
    }

    if before[path] != "" { @replaced.add((path, before[path])) }
    @chosen.retain(((own, _)) => own != path)
    if exit_code != 0 { @cut_short += 1 }
  }

  saved = saved_register()
  waiting = saved.experiments.keys().filter(name => saved.experiments[name].status is :finished)
  for name in waiting {
    expect saved.experiments[name].leave_out == declared.experiments[name].leave_out
  }

  for (name, path, contents) in wanted {
    expect waiting.has(name) or @replaced.has((path, contents)) or defaults()[path] == contents
  }
}

test "no cleanup brings back an old file, or leaves out an edit, unless a person chose that"
    with scenarios {
  set_time_limit(480s)
  scenarios.run(main.main, autostart: false, () => {
    var team = Team { rng: random.new(16) }
    for _ in 0..100 {
      main_host().run_function(() => io.remove_tree("p"))
      for path in page { write_file("p/default/{path}", team.fresh("first")) }
      write_file("p/experiments.json", `{"experiments": {}}`)
      for _ in 0..80 {
        match team.rng.below(15) {
          0..=1 => team.add_variant()
          2..=3 => team.start_test()
          4..=5 => team.finish_test()
          6..=8 => team.choose()
          9 => team.edit_winner()
          10 => team.think_again()
          else => team.apply()
        }
      }
    }

    expect team.restored >= 20 and team.cut_short >= 20 and team.edits_over_old_copies >= 20
  })
}
