// Crashes, failing disks and other people's edits, while the real main runs on a simulated machine.
import sim
import server/scenarios {
  check_all_or_nothing, check_concurrent, read_file, run_command, write_file,
}
import system { FakeDisk }
import ./main

// `won` is safe to promote, `x` and `y` clash, and `live` is running on the loser `lost`.
const declared = `
  {
    "variants": {
      "won": {"hides": ["old/gone"]},
      "lost": {"hides": ["old/gone", "new/added"]},
      "live": {"base": "lost"},
      "x": {"hides": ["kept"]},
      "y": {}
    },
    "experiments": {
      "copy": {"status": "finished", "groups": ["won", "lost"], "winner": "won"},
      "ex": {"status": "finished", "groups": ["x"], "winner": "x"},
      "why": {"status": "finished", "groups": ["y"], "winner": "y"},
      "next": {"status": "running", "groups": ["live"]}
    }
  }
  `

const assets: List<(Text, Text)> = [
  ("default/title", "old"),
  ("default/kept", "kept"),
  ("default/old/gone", "gone"),
  ("variants/won/title", "won"),
  ("variants/won/new/added", "added"),
  ("variants/lost/title", "lost"),
  ("variants/live/style", "live"),
  ("variants/y/kept", "y"),
]

fn with_product(scene: fn()) {
  files = assets.map(((path, contents)) => ("p/{path}", copy contents))
  scenarios.run(
    main.main,
    autostart: false,
    files: files.map(((path, contents)) => (path[..], contents.bytes))
      + [("p/experiments.json", declared.bytes)],
    scene,
  )
}

test "whatever fails, the running group sees the same, and a second run finishes" with scenarios {
  set_time_limit(120s)
  with_product(() => {
    before = run_command("show p live")
    simulate(() => _ = run_command("apply p"))
    expect before.exit_code == 0 and run_command("show p live") == before

    // The second run's work has to last too, even where it builds on what the first didn't sync.
    expect run_command("apply p").exit_code == 0
    scenarios.power_loss()
    expect run_command("show p live") == before
    expect read_file("p/default/title") == "won" and read_file("p/default/new/added") == "added"
    expect read_file("p/default/old/gone") is none and read_file("p/default/kept") == "kept"
    expect read_file("p/variants/won/title") is none
      and read_file("p/variants/won/new/added") is none
    expect run_command("preview p").stdout
      .ends_with("0 winners promoted, 2 held back, 0 variants retired.\n")
  })
}

test "whatever fails, a choice is recorded whole or not at all" with scenarios {
  set_time_limit(120s)
  with_product(() => check_all_or_nothing("choose p kept why", reads: ["preview p"]))
}

table Command | arguments: Str {
  apply       | "apply p"
  choose_ex   | "choose p kept ex"
  choose_why  | "choose p kept why"
  preview     | "preview p"
}

test "two commands at once act as if one ran after the other" with scenarios {
  set_time_limit(120s)
  first = each(Command.apply, Command.choose_ex, Command.preview)
  second = each(Command.apply, Command.choose_why)
  with_product(() => check_concurrent(first.arguments, second.arguments))
}

test "an edit made after the plan stops the cleanup before the defaults change"
    with Fs, Disk, FileInfo, FileControl = FakeDisk.new() {
  for (path, contents) in assets { Fs.files["p/{path}"] = copy contents.bytes }
  Fs.files["p/experiments.json"] = copy declared.bytes
  (edited, new_contents) = each(
    ("p/experiments.json", declared.replace(`["live"]`, `["live", "default"]`)),
    ("p/variants/won/new/added", Text("untested")),
  )

  var expected = copy Fs.files
  expected[edited] = copy new_contents.bytes
  expect store.change("p", (edit session) => {
    plan = Plan(session.product)
    Fs.files[edited] = copy new_contents.bytes
    carry_out(edit session, plan)
  }) fails io.Error { reason: :changed, .. }

  expect Fs.files == expected
}
