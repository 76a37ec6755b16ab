import random
import server/scenarios { read_file, run_command }
import ./fixtures {
  Layout, choice_hint, finished, lines_of, overtaken, previewed, refusal, running, sample,
  saved_register, site, with_product, write_register,
}
import ./model { random_entries, random_world }
import ./store

fn saved_scope(name: Str) -> Text? { saved_register().experiments[name].scope?.join(" ") }

// `color` runs with this scope, while `empty` and `logo` have winners.
fn with_color_test(entries: Str, scene: fn()) {
  files: Layout = [
    ("variants/friendly/feed/empty.txt", "Find your friends\n"),
    ("variants/friendly/signup-old/title.txt", "Hi\n"),
    ("variants/owl/shared/logo.svg", "owl\n"),
    ("variants/owl/feed/badge.svg", "owl\n"),
  ]

  with_product(site + files, () => {
    write_register(
      [
        running("color", "default green", scope: entries),
        finished("empty", "friendly", among: "friendly default"),
        finished("logo", "owl", among: "owl default"),
      ],
      `"green": {}, "friendly": {}, "owl": {}`,
    )
    scene()
  })
}

test "a path is in scope if it's an entry or lies below one" {
  scope: Scope = Set.of([Text("signup"), Text("shared/é")])
  expect is_in_scope(scope, each("signup", "signup/a", "signup/a/b", "shared/é", "shared/é/a"))
  expect not is_in_scope(scope, each("signup-old/a", "sign", "a/signup", "shared", "shared/éa"))
  expect is_in_scope(none, "anything")
}

test "a random scope is refused just when the model says" {
  set_time_limit(120s)
  var rng = random.new(11), accepted = 0, refused = 0
  for _ in 0..2000 {
    var world = random_world(edit rng)
    world.tests["e0"].scope = random_entries(edit rng)
    with Fs, Disk, FileInfo, FileControl = world.disk() {
      if world.tests["e0"].is_running() and not world.accepts(world.tests["e0"]) {
        expect store.read_snapshot("p") fails register.Invalid { .. }
        refused += 1
      } else {
        _ = store.read_snapshot("p")
        if world.tests["e0"].is_running() { accepted += 1 }
      }
    }
  }

  expect accepted >= 50 and refused >= 50
}

test "commands keep a scope as written, until its experiment is promoted" with scenarios {
  experiments = [
    finished("a", "bold", scope: "title.txt gone"),
    finished("b", "long", among: "long short", scope: "title.txt"),
    running("c", "short", scope: "title.txt legal.txt img/hero.svg img legal.txt"),
  ]

  with_product(sample, () => {
    write_register(experiments)
    _ = lines_of("choose p title.txt b")
    expect saved_scope("b") == "title.txt"

    _ = lines_of("apply p")
    expect saved_register().experiments["b"].status is :promoted and saved_scope("b") is none
    expect saved_scope("a") == "title.txt gone"
    expect saved_scope("c") == "title.txt legal.txt img/hero.svg img legal.txt"
  })
}

test "every command refuses a slip in a scope, and changes nothing" with scenarios {
  command = each("apply p", "preview p", "show p owl", "choose p shared/logo.svg logo")
  (entries, problem) = each(
    ("", "has an empty scope"),
    ("signup shard", "has a scope that has nothing at or below shard"),
    ("signup feed/* sign", "has a scope that has nothing at or below feed/*, sign"),
    ("signup feed/badge.svg", "has a scope that has nothing at or below feed/badge.svg"),
    ("signup/title.txt", "has a scope that leaves out what it tests at signup/button.txt"),
    (
      "sigup",
      "has a scope that leaves out what it tests at signup/button.txt, and has nothing at or below sigup",
    ),
  )

  with_color_test(entries, () => {
    before = read_file("p/experiments.json")
    expect run_command(command) == refusal("experiments.json: experiment \"color\" {problem}")
    expect read_file("p/experiments.json") == before
    expect read_file("p/default/feed/empty.txt") == "Nothing yet\n"
  })
}

test "a scope has to cover what a group has or hides through a base" with scenarios {
  declared = `"long": {"hides": ["shared/logo.svg"]}, "green": {"base": "long"}`
  with_product(site + [("variants/long/signup/title.txt", "Join millions\n")], () => {
    write_register([running("color", "default green", scope: "signup")], declared)
    expect run_command("apply p") == refusal(
      `experiments.json: experiment "color" has a scope that leaves out what it tests at shared/logo.svg`
    )

    write_register([running("color", "default green", scope: "signup shared")], declared)
    expect run_command("apply p").exit_code == 0
  })
}

test "an entry may name a path that's only there for one of the groups" with scenarios {
  with_product(site + [("variants/green/faq/en/1.txt", "Why?\n")], () => {
    entries = each("signup faq gone", "signup faq/en/1.txt gone/a")
    write_register(
      [running("color", "default green", scope: entries)],
      `"green": {"hides": ["gone/a"]}`,
    )
    expect run_command("preview p").exit_code == 0
  })
}

test "a finished experiment's scope is only refused for its form" with scenarios {
  with_product(site, () => {
    write_register(
      [finished("nudge", "green", among: "green default", scope: "gone")],
      `"green": {}`,
    )
    expect previewed("Safe promotions") == ["nudge, won by green", "  replace   signup/button.txt"]

    write_register([finished("nudge", "green", among: "green default", scope: "")], `"green": {}`)
    expect run_command("preview p")
      == refusal(`experiments.json: experiment "nudge" has an empty scope`)
  })
}

test "show --experiment lists just the files in a running experiment's scope" with scenarios {
  with_color_test("signup shared/logo.svg", () => {
    after = each("", " --after")
    expect lines_of("show p green --experiment color{after}") == [
      "a9d03262d231  shared/logo.svg  (from default)",
      "45f37bd1229e  signup/button.txt  (from green)",
      "0e90e1aa3648  signup/title.txt  (from default)",
    ]
    expect lines_of("show p default --experiment color{after}").size == 3
    expect lines_of("show p green{after}").size == 5

    expect run_command("show p owl --experiment color{after}")
      == refusal(`"owl" isn't one of the groups of "color"`)
    for name in ["logo", "colour"] {
      expect run_command("show p default --experiment {name}{after}")
        == refusal("there's no running experiment \"{name}\"")
    }
  })
}

test "show --experiment lists every file if there's no scope, but only for a group" with scenarios {
  with_product(sample, () => {
    write_register([running("pets", "cats")])
    expect lines_of("show p cats --experiment pets") == lines_of("show p cats")
    expect run_command("show p default --experiment pets")
      == refusal(`"default" isn't one of the groups of "pets"`)
  })
}

test "a scoped test only blocks a winner for changes in its scope" with scenarios {
  with_color_test("signup shared/logo.svg", () => {
    expect lines_of("apply p") == [
      "Safe promotions",
      "  empty, won by friendly",
      "    replace   feed/empty.txt",
      "    replace   signup-old/title.txt",
      "",
      "Held back",
      "  logo, won by owl",
      "    blocked by color: its group default would see a change to shared/logo.svg",
      "    blocked by color: its group green would see a change to shared/logo.svg",
      "",
      "Blocking tests",
      "  color blocks 1 winner, 1 by itself",
      "",
      "Variants",
      "  keep   green: it's running in color",
      "  keep   owl: it won logo, and is held back",
      "  retire friendly",
      "",
      "Running groups afterward",
      "  color: default sees the same 3 files in shared/logo.svg, signup",
      "  color: green on default sees the same 3 files in shared/logo.svg, signup",
      "",
      "Done: 1 winner promoted, 1 held back, 1 variant retired.",
    ]
    expect read_file("p/default/feed/badge.svg") is none
    expect lines_of("show p green --experiment color --after") == [
      "a9d03262d231  shared/logo.svg  (from default)",
      "45f37bd1229e  signup/button.txt  (from green)",
      "0e90e1aa3648  signup/title.txt  (from default)",
    ]
    expect run_command("show p owl --experiment color")
      == refusal(`"owl" isn't one of the groups of "color"`)
  })
}

test "a scope doesn't change clashes, what's overtaken or which variants stay" with scenarios {
  files: Layout = [
    ("variants/short/signup/title.txt", "Join us\n"),
    ("variants/short/feed/empty.txt", "Invite a friend\n"),
    ("variants/long/signup/title.txt", "Join millions\n"),
    ("variants/owl/shared/logo.svg", "owl\n"),
    ("variants/hi/signup-old/title.txt", "Hi\n"),
  ]

  with_product(site + files, () => {
    write_register(
      [
        finished("headline", "short", among: "short long", scope: "signup gone"),
        running("color", "long green", scope: "signup"),
        finished("logo", "owl", among: "owl default", scope: "feed", overtaken: [
          ("shared/logo.svg", "mascot"),
        ]),
        finished("old", "hi", among: "hi default"),
      ],
      `"short": {}, "long": {}, "green": {"base": "long"}, "owl": {}, "hi": {}`,
    )
    expect lines_of("apply p") == [
      "Safe promotions",
      "  headline, won by short",
      "    replace   feed/empty.txt",
      "    replace   signup/title.txt",
      "  old, won by hi",
      "    replace   signup-old/title.txt",
      "",
      "Clashing winners",
      "  shared/logo.svg",
      "    logo, won by owl, has the file 7e8adcfcebd0",
      "    default, from mascot, has the file a9d03262d231",
      "  {choice_hint}",
      "",
      "Held back",
      "  logo, won by owl",
      "    waits for a choice at shared/logo.svg",
      "",
      "Variants",
      "  keep   green: it's running in color",
      "  keep   long: it's running in color",
      "  keep   owl: it won logo, and is held back",
      "  retire hi",
      "  retire short",
      "",
      "Running groups afterward",
      "  color: long on default sees the same 2 files in signup",
      "  color: green on long on default sees the same 2 files in signup",
      "",
      "Done: 2 winners promoted, 1 held back, 2 variants retired.",
    ]
    expect overtaken("color") == ["signup/title.txt: headline"]
  })
}
