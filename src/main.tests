// These tests run the real main on a simulated machine, where the product's folder is p.
import file_details
import json
import server/scenarios { CommandResult, main_host, read_file, run_command, write_file }
import ./fixtures {
  Layout, choice_hint, finished, lines_of, overtaken, previewed, refusal, running, sample,
  sample_variants, saved_register, site, with_product, write_register,
}

test "a variant overrides, adds and hides files, on top of its base" with scenarios {
  with_product(sample, () => {
    write_register([])
    expect lines_of("show p default") == [
      "5b4535bdd79f  img/hero.svg  (from default)",
      "ede548996483  legal.txt  (from default)",
      "2e1e4e18ad8a  title.txt  (from default)",
    ]
    expect lines_of("show p bold") == [
      "5b4535bdd79f  img/hero.svg  (from default)",
      "e0007a5bca8d  style.css  (from bold)",
      "fd30fe681b4b  title.txt  (from short)",
    ]
    expect run_command("show p dogs") == refusal(`there's no variant "dogs"`)
  })
}

test "a variant's folder has to agree with the register" with scenarios {
  with_product(sample, () => {
    write_register([], sample_variants + `, "dogs": {}`)
    expect run_command("show p default")
      == refusal(`experiments.json: variant "dogs" has no folder, and hides nothing`)

    write_register([], sample_variants + `, "dogs": {"hides": ["legal.txt", "title.txt"]}`)
    expect lines_of("show p dogs") == ["5b4535bdd79f  img/hero.svg  (from default)"]

    write_register([], `"short": {"hides": ["title.txt"]}`)
    expect run_command("show p default")
      == refusal(`experiments.json: variant "short" both has and hides "title.txt"`)
  })
}

test "a file's name can't forge a line" with scenarios {
  with_product(sample, () => {
    write_register([])
    write_file("p/default/a\nb", "Join")
    expect lines_of("show p default")[0] == "fd30fe681b4b  a\u{fffd}b  (from default)"
  })
}

test "a missing product and a wrong command are reported" with scenarios {
  with_product(sample, () => {
    write_register([])
    expect run_command("show q default") == refusal("q: no such file or folder")
    expect run_command("shew p default").exit_code == 2
    expect run_command("--help").stdout.contains("usage")
    expect run_command("show --help").stdout.contains("list the files")
  })
}

test "the preview and show --after say what the remaining groups would see" with scenarios {
  with_product(sample, () => {
    write_register([
      finished("copy", "long", among: "long default"),
      running("weight", "short bold"),
    ])
    write_file("p/variants/short/extra.txt", "more")
    expect previewed("Running groups afterward") == [
      "weight: short on default sees the same 4 files",
      "weight: bold on short on default sees the same 4 files",
    ]
    expect lines_of("show p bold --after") == lines_of("show p bold")
    expect lines_of("show p cats --after") == [
      "d936608baaac  img/hero.svg  (from cats)",
      "ede548996483  legal.txt  (from default)",
      "deefeb2e4b7f  title.txt  (from default)",
    ]
    expect run_command("show p long --after") == refusal(`the cleanup would retire "long"`)
  })
}

test "apply does what the preview said, and then has nothing to do" with scenarios {
  with_product(sample, () => {
    write_register([finished("copy", "bold", among: "bold short long"), finished("pets", "cats")])
    preview = lines_of("preview p")
    expect preview.last()
      == "Preview only. Applying it would leave 2 winners promoted, 0 held back, 4 variants retired."
    expect read_file("p/default/title.txt") == "Join us"

    expect lines_of("apply p")
      == preview[..preview.size - 1]
        + ["Done: 2 winners promoted, 0 held back, 4 variants retired."]
    expect lines_of("show p default") == [
      "d936608baaac  img/hero.svg  (from default)",
      "e0007a5bca8d  style.css  (from default)",
      "fd30fe681b4b  title.txt  (from default)",
    ]
    expect sample.all(((path, _)) => path.starts_with("default") or read_file("p/{path}") is none)
    expect read_file("p/experiments.json") == "\{\n  \"experiments\": \{}\n}\n"
    expect lines_of("apply p") == ["Done: 0 winners promoted, 0 held back, 0 variants retired."]
  })
}

test "hiding a path that no disk could hold doesn't stop a promotion halfway" with scenarios {
  with_product(sample, () => {
    hides = json.encode([Text("legal.txt"), "{"n".repeat(300)}/x"])
    write_register([finished("a", "short")], "\"short\": \{\"hides\": {hides}}")
    expect lines_of("apply p").last() == "Done: 1 winner promoted, 0 held back, 1 variant retired."
    expect read_file("p/default/legal.txt") is none and read_file("p/default/title.txt") == "Join"
  })
}

test "every command refuses a product in which a variant's folder is misnamed" with scenarios {
  files: Layout = [
    ("default/title.txt", "Welcome\n"),
    ("default/legal.txt", "Terms\n"),
    ("variants/shrot/title.txt", "Join us\n"),
    ("variants/long/title.txt", "Join millions\n"),
  ]

  command = each("apply p", "preview p", "show p long", "choose p title.txt headline")
  with_product(files, () => {
    write_register(
      [finished("headline", "short", among: "short long")],
      `"short": {"hides": ["legal.txt"]}, "long": {}`,
    )
    expect run_command(command) == refusal(
      `experiments.json: variant "short" has no folder, and the folder "shrot" is no variant's`
    )
    for (path, contents) in files { expect read_file("p/{path}") == contents }
  })
}

test "a plain file, or a folder that's being cleared, isn't a misnamed folder" with scenarios {
  with_product([("default/a", ""), ("variants/notes.txt", ""), ("variants/old/a", "")], () => {
    source = `{"variants": {"bare": {"hides": ["a"]}}, "experiments": {}, "clearing": ["old"]}`
    write_file("p/experiments.json", source)
    expect lines_of("apply p").last() == "Done: 0 winners promoted, 0 held back, 1 variant retired."

    // The stray folder is named even if the variant hides nothing.
    write_file("p/variants/bear/a", "")
    write_register([], `"bare": {}`)
    expect run_command("preview p") == refusal(
      `experiments.json: variant "bare" has no folder, and the folder "bear" is no variant's`
    )
  })
}

fn saved_scope(name: Str) -> Text? { saved_register().experiments[name].scope?.join(" ") }

test "commands keep a scope as written, until its experiment is promoted" with scenarios {
  experiments = [
    finished("a", "bold", scope: "title.txt gone"),
    finished("b", "long", among: "long short", scope: "title.txt"),
    running("c", "short", scope: "title.txt legal.txt img/hero.svg img legal.txt"),
  ]

  with_product(sample, () => {
    write_register(experiments)
    _ = lines_of("choose p title.txt b")
    expect saved_scope("b") == "title.txt"

    _ = lines_of("apply p")
    expect saved_register().experiments["b"].status is :promoted and saved_scope("b") is none
    expect saved_scope("a") == "title.txt gone"
    expect saved_scope("c") == "title.txt legal.txt img/hero.svg img legal.txt"
  })
}

// `color` runs with this scope, while `empty` and `logo` have winners.
fn with_color_test(entries: Str, scene: fn()) {
  files: Layout = [
    ("variants/friendly/feed/empty.txt", "Find your friends\n"),
    ("variants/friendly/signup-old/title.txt", "Hi\n"),
    ("variants/owl/shared/logo.svg", "owl\n"),
    ("variants/owl/feed/badge.svg", "owl\n"),
  ]

  with_product(site + files, () => {
    write_register(
      [
        running("color", "default green", scope: entries),
        finished("empty", "friendly", among: "friendly default"),
        finished("logo", "owl", among: "owl default"),
      ],
      `"green": {}, "friendly": {}, "owl": {}`,
    )
    scene()
  })
}

test "every command refuses a slip in a scope, and changes nothing" with scenarios {
  command = each("apply p", "preview p", "show p owl", "choose p shared/logo.svg logo")
  (entries, problem) = each(
    ("", "has an empty scope"),
    ("signup shard", "has a scope that has nothing at or below shard"),
    ("signup feed/* sign", "has a scope that has nothing at or below feed/*, sign"),
    ("signup feed/badge.svg", "has a scope that has nothing at or below feed/badge.svg"),
    ("signup/title.txt", "has a scope that leaves out what it tests at signup/button.txt"),
    (
      "sigup",
      "has a scope that leaves out what it tests at signup/button.txt, and has nothing at or below sigup",
    ),
  )

  with_color_test(entries, () => {
    before = read_file("p/experiments.json")
    expect run_command(command) == refusal("experiments.json: experiment \"color\" {problem}")
    expect read_file("p/experiments.json") == before
    expect read_file("p/default/feed/empty.txt") == "Nothing yet\n"
  })
}

test "a scope has to cover what a group has or hides through a base" with scenarios {
  declared = `"long": {"hides": ["shared/logo.svg"]}, "green": {"base": "long"}`
  with_product(site + [("variants/long/signup/title.txt", "Join millions\n")], () => {
    write_register([running("color", "default green", scope: "signup")], declared)
    expect run_command("apply p") == refusal(
      `experiments.json: experiment "color" has a scope that leaves out what it tests at shared/logo.svg`
    )

    write_register([running("color", "default green", scope: "signup shared")], declared)
    expect run_command("apply p").exit_code == 0
  })
}

test "an entry may name a path that's only there for one of the groups" with scenarios {
  with_product(site + [("variants/green/faq/en/1.txt", "Why?\n")], () => {
    entries = each("signup faq gone", "signup faq/en/1.txt gone/a")
    write_register(
      [running("color", "default green", scope: entries)],
      `"green": {"hides": ["gone/a"]}`,
    )
    expect run_command("preview p").exit_code == 0
  })
}

test "a finished experiment's scope is only refused for its form" with scenarios {
  with_product(site, () => {
    write_register(
      [finished("nudge", "green", among: "green default", scope: "gone")],
      `"green": {}`,
    )
    expect previewed("Safe promotions") == ["nudge, won by green", "  replace   signup/button.txt"]

    write_register([finished("nudge", "green", among: "green default", scope: "")], `"green": {}`)
    expect run_command("preview p")
      == refusal(`experiments.json: experiment "nudge" has an empty scope`)
  })
}

test "show --experiment lists just the files in a running experiment's scope" with scenarios {
  with_color_test("signup shared/logo.svg", () => {
    after = each("", " --after")
    expect lines_of("show p green --experiment color{after}") == [
      "a9d03262d231  shared/logo.svg  (from default)",
      "45f37bd1229e  signup/button.txt  (from green)",
      "0e90e1aa3648  signup/title.txt  (from default)",
    ]
    expect lines_of("show p default --experiment color{after}").size == 3
    expect lines_of("show p green{after}").size == 5

    expect run_command("show p owl --experiment color{after}")
      == refusal(`"owl" isn't one of the groups of "color"`)
    for name in ["logo", "colour"] {
      expect run_command("show p default --experiment {name}{after}")
        == refusal("there's no running experiment \"{name}\"")
    }
  })
}

test "show --experiment lists every file if there's no scope, but only for a group" with scenarios {
  with_product(sample, () => {
    write_register([running("pets", "cats")])
    expect lines_of("show p cats --experiment pets") == lines_of("show p cats")
    expect run_command("show p default --experiment pets")
      == refusal(`"default" isn't one of the groups of "pets"`)
  })
}

test "a scoped test only blocks a winner for changes in its scope" with scenarios {
  with_color_test("signup shared/logo.svg", () => {
    expect lines_of("apply p") == [
      "Safe promotions",
      "  empty, won by friendly",
      "    replace   feed/empty.txt",
      "    replace   signup-old/title.txt",
      "",
      "Held back",
      "  logo, won by owl",
      "    blocked by color: its group default would see a change to shared/logo.svg",
      "    blocked by color: its group green would see a change to shared/logo.svg",
      "",
      "Blocking tests",
      "  color blocks 1 winner, 1 by itself",
      "",
      "Variants",
      "  keep   green: it's running in color",
      "  keep   owl: it won logo, and is held back",
      "  retire friendly",
      "",
      "Running groups afterward",
      "  color: default sees the same 3 files in shared/logo.svg, signup",
      "  color: green on default sees the same 3 files in shared/logo.svg, signup",
      "",
      "Done: 1 winner promoted, 1 held back, 1 variant retired.",
    ]
    expect read_file("p/default/feed/badge.svg") is none
    expect lines_of("show p green --experiment color --after") == [
      "a9d03262d231  shared/logo.svg  (from default)",
      "45f37bd1229e  signup/button.txt  (from green)",
      "0e90e1aa3648  signup/title.txt  (from default)",
    ]
    expect run_command("show p owl --experiment color")
      == refusal(`"owl" isn't one of the groups of "color"`)
  })
}

test "a scope doesn't change clashes, what's overtaken or which variants stay" with scenarios {
  files: Layout = [
    ("variants/short/signup/title.txt", "Join us\n"),
    ("variants/short/feed/empty.txt", "Invite a friend\n"),
    ("variants/long/signup/title.txt", "Join millions\n"),
    ("variants/owl/shared/logo.svg", "owl\n"),
    ("variants/hi/signup-old/title.txt", "Hi\n"),
  ]

  with_product(site + files, () => {
    write_register(
      [
        finished("headline", "short", among: "short long", scope: "signup gone"),
        running("color", "long green", scope: "signup"),
        finished("logo", "owl", among: "owl default", scope: "feed", overtaken: [
          ("shared/logo.svg", "mascot"),
        ]),
        finished("old", "hi", among: "hi default"),
      ],
      `"short": {}, "long": {}, "green": {"base": "long"}, "owl": {}, "hi": {}`,
    )
    expect lines_of("apply p") == [
      "Safe promotions",
      "  headline, won by short",
      "    replace   feed/empty.txt",
      "    replace   signup/title.txt",
      "  old, won by hi",
      "    replace   signup-old/title.txt",
      "",
      "Clashing winners",
      "  shared/logo.svg",
      "    logo, won by owl, has the file 7e8adcfcebd0",
      "    default, from mascot, has the file a9d03262d231",
      "  {choice_hint}",
      "",
      "Held back",
      "  logo, won by owl",
      "    waits for a choice at shared/logo.svg",
      "",
      "Variants",
      "  keep   green: it's running in color",
      "  keep   long: it's running in color",
      "  keep   owl: it won logo, and is held back",
      "  retire hi",
      "  retire short",
      "",
      "Running groups afterward",
      "  color: long on default sees the same 2 files in signup",
      "  color: green on long on default sees the same 2 files in signup",
      "",
      "Done: 2 winners promoted, 1 held back, 2 variants retired.",
    ]
    expect overtaken("color") == ["signup/title.txt: headline"]
  })
}

// Gives a file to the web server's group, and runs the commands as its owner, who isn't in that.
fn share_with_server(path: Path, mode: Int) {
  main_host().run_function(() => {
    file_details.chown(path, 1000, 33)
    file_details.chmod(path, mode)
  })

  main_host().edit_disk(disk => {
    disk.user = 1000
    disk.group = 1000
  })
}

fn permissions_refusal(path: Str) -> CommandResult {
  refusal("{path} (its permissions can't be kept): access is denied")
}

test "apply stops if a replaced default can't keep its permissions" with scenarios {
  with_product(sample, () => {
    write_register([finished("copy", "bold")])
    share_with_server("p/default/title.txt", each(0o640, 0o664))
    before = main_host().edit_disk(disk => copy disk.files)
    expect run_command("apply p") == permissions_refusal("p/default/title.txt")
    expect main_host().edit_disk(disk => copy disk.files) == before
  })
}

test "a command stops if the register can't keep its permissions" with scenarios {
  with_product(sample, () => {
    // The only winner that can go ahead has no file to write, so nothing is saved before it does.
    write_register(
      [finished("a", "short"), finished("b", "long"), finished("c", "bare")],
      sample_variants + `, "bare": {"hides": ["legal.txt"]}`,
    )
    share_with_server("p/experiments.json", 0o664)
    before = main_host().edit_disk(disk => copy disk.files)
    expect run_command(each("apply p", "choose p title.txt a"))
      == permissions_refusal("p/experiments.json")
    expect main_host().edit_disk(disk => copy disk.files) == before
  })
}

test "a file that anyone may read needn't keep its group" with scenarios {
  with_product(sample, () => {
    write_register([finished("copy", "bold")])
    share_with_server(each("p/default/title.txt", "p/experiments.json"), 0o644)
    expect lines_of("apply p").last() == "Done: 1 winner promoted, 0 held back, 1 variant retired."
  })
}

test "an interrupted cleanup's marks are honored by the next, even if a rival has come"
    with scenarios {
  files: Layout = [
    ("default/title.txt", "Join us\n"),
    ("default/promo/new.txt", "New\n"),
    ("default/legal.txt", "Terms\n"),
    ("variants/short/title.txt", "Join us\n"),
    ("variants/long/title.txt", "Join millions\n"),
    ("variants/loud/promo/new.txt", "New\n"),
    ("variants/gone/title.txt", "Hi\n"),
  ]

  source = `
    {
      "variants": {"short": {}, "long": {}, "loud": {}, "quiet": {"hides": ["promo", "legal.txt"]}},
      "experiments": {
        "headline": {
          "status": "finished", "groups": ["default", "short"], "winner": "short",
          "writing": ["title.txt"]
        },
        "tagline": {"status": "finished", "groups": ["default", "long"], "winner": "long"},
        "offer": {
          "status": "finished", "groups": ["default", "loud"], "winner": "loud",
          "writing": ["promo/new.txt"]
        },
        "banner": {
          "status": "finished", "groups": ["default", "quiet"], "winner": "quiet", "promoting": true
        }
      },
      "clearing": ["gone"]
    }
    `

  with_product(files, () => {
    write_file("p/experiments.json", source)
    expect lines_of("apply p") == [
      "Safe promotions",
      "  offer, won by loud",
      "    no change promo/new.txt",
      "  banner, won by quiet",
      "    remove    legal.txt",
      "    no change promo",
      "",
      "Clashing winners",
      "  title.txt",
      "    headline, won by short, has the file c45a07cddcc7",
      "    tagline, won by long, has the file 5f0aa2c493d9",
      "  {choice_hint}",
      "",
      "Held back",
      "  headline, won by short",
      "    waits for a choice at title.txt",
      "  tagline, won by long",
      "    waits for a choice at title.txt",
      "",
      "Variants",
      "  keep   long: it won tagline, and is held back",
      "  keep   short: it won headline, and is held back",
      "  retire gone",
      "  retire loud",
      "  retire quiet",
      "",
      "Done: 2 winners promoted, 2 held back, 3 variants retired.",
    ]
  })
}
