// These tests run the real main on a simulated machine, where the product's folder is p.
import file_details
import json
import server/scenarios { CommandResult, main_host, read_file, run_command, write_file }
import ./fixtures {
  Layout, choice_hint, finished, lines_of, previewed, refusal, running, sample, sample_variants,
  with_product, write_register,
}

test "a variant overrides, adds and hides files, on top of its base" with scenarios {
  with_product(sample, () => {
    write_register([])
    expect lines_of("show p default") == [
      "5b4535bdd79f  img/hero.svg  (from default)",
      "ede548996483  legal.txt  (from default)",
      "2e1e4e18ad8a  title.txt  (from default)",
    ]
    expect lines_of("show p bold") == [
      "5b4535bdd79f  img/hero.svg  (from default)",
      "e0007a5bca8d  style.css  (from bold)",
      "fd30fe681b4b  title.txt  (from short)",
    ]
    expect run_command("show p dogs") == refusal(`there's no variant "dogs"`)
  })
}

test "a variant's folder has to agree with the register" with scenarios {
  with_product(sample, () => {
    write_register([], sample_variants + `, "dogs": {}`)
    expect run_command("show p default")
      == refusal(`experiments.json: variant "dogs" has no folder, and hides nothing`)

    write_register([], sample_variants + `, "dogs": {"hides": ["legal.txt", "title.txt"]}`)
    expect lines_of("show p dogs") == ["5b4535bdd79f  img/hero.svg  (from default)"]

    write_register([], `"short": {"hides": ["title.txt"]}`)
    expect run_command("show p default")
      == refusal(`experiments.json: variant "short" both has and hides "title.txt"`)
  })
}

test "a file's name can't forge a line" with scenarios {
  with_product(sample, () => {
    write_register([])
    write_file("p/default/a\nb", "Join")
    expect lines_of("show p default")[0] == "fd30fe681b4b  a\u{fffd}b  (from default)"
  })
}

test "a missing product and a wrong command are reported" with scenarios {
  with_product(sample, () => {
    write_register([])
    expect run_command("show q default") == refusal("q: no such file or folder")
    expect run_command("shew p default").exit_code == 2
    expect run_command("--help").stdout.contains("usage")
    expect run_command("show --help").stdout.contains("list the files")
  })
}

test "the preview and show --after say what the remaining groups would see" with scenarios {
  with_product(sample, () => {
    write_register([
      finished("copy", "long", among: "long default"),
      running("weight", "short bold"),
    ])
    write_file("p/variants/short/extra.txt", "more")
    expect previewed("Running groups afterward") == [
      "weight: short on default sees the same 4 files",
      "weight: bold on short on default sees the same 4 files",
    ]
    expect lines_of("show p bold --after") == lines_of("show p bold")
    expect lines_of("show p cats --after") == [
      "d936608baaac  img/hero.svg  (from cats)",
      "ede548996483  legal.txt  (from default)",
      "deefeb2e4b7f  title.txt  (from default)",
    ]
    expect run_command("show p long --after") == refusal(`the cleanup would retire "long"`)
  })
}

test "apply does what the preview said, and then has nothing to do" with scenarios {
  with_product(sample, () => {
    write_register([finished("copy", "bold", among: "bold short long"), finished("pets", "cats")])
    preview = lines_of("preview p")
    expect preview.last()
      == "Preview only. Applying it would leave 2 winners promoted, 0 held back, 4 variants retired."
    expect read_file("p/default/title.txt") == "Join us"

    expect lines_of("apply p")
      == preview[..preview.size - 1]
        + ["Done: 2 winners promoted, 0 held back, 4 variants retired."]
    expect lines_of("show p default") == [
      "d936608baaac  img/hero.svg  (from default)",
      "e0007a5bca8d  style.css  (from default)",
      "fd30fe681b4b  title.txt  (from default)",
    ]
    expect sample.all(((path, _)) => path.starts_with("default") or read_file("p/{path}") is none)
    expect read_file("p/experiments.json") == "\{\n  \"experiments\": \{}\n}\n"
    expect lines_of("apply p") == ["Done: 0 winners promoted, 0 held back, 0 variants retired."]
  })
}

test "hiding a path that no disk could hold doesn't stop a promotion halfway" with scenarios {
  with_product(sample, () => {
    hides = json.encode([Text("legal.txt"), "{"n".repeat(300)}/x"])
    write_register([finished("a", "short")], "\"short\": \{\"hides\": {hides}}")
    expect lines_of("apply p").last() == "Done: 1 winner promoted, 0 held back, 1 variant retired."
    expect read_file("p/default/legal.txt") is none and read_file("p/default/title.txt") == "Join"
  })
}

test "every command refuses a product in which a variant's folder is misnamed" with scenarios {
  files: Layout = [
    ("default/title.txt", "Welcome\n"),
    ("default/legal.txt", "Terms\n"),
    ("variants/shrot/title.txt", "Join us\n"),
    ("variants/long/title.txt", "Join millions\n"),
  ]

  command = each("apply p", "preview p", "show p long", "choose p title.txt headline")
  with_product(files, () => {
    write_register(
      [finished("headline", "short", among: "short long")],
      `"short": {"hides": ["legal.txt"]}, "long": {}`,
    )
    expect run_command(command) == refusal(
      `experiments.json: variant "short" has no folder, and the folder "shrot" is no variant's`
    )
    for (path, contents) in files { expect read_file("p/{path}") == contents }
  })
}

test "a plain file, or a folder that's being cleared, isn't a misnamed folder" with scenarios {
  with_product([("default/a", ""), ("variants/notes.txt", ""), ("variants/old/a", "")], () => {
    source = `{"variants": {"bare": {"hides": ["a"]}}, "experiments": {}, "clearing": ["old"]}`
    write_file("p/experiments.json", source)
    expect lines_of("apply p").last() == "Done: 0 winners promoted, 0 held back, 1 variant retired."

    // The stray folder is named even if the variant hides nothing.
    write_file("p/variants/bear/a", "")
    write_register([], `"bare": {}`)
    expect run_command("preview p") == refusal(
      `experiments.json: variant "bare" has no folder, and the folder "bear" is no variant's`
    )
  })
}

// Gives a file to the web server's group, and runs the commands as its owner, who isn't in that.
fn share_with_server(path: Path, mode: Int) {
  main_host().run_function(() => {
    file_details.chown(path, 1000, 33)
    file_details.chmod(path, mode)
  })

  main_host().edit_disk(disk => {
    disk.user = 1000
    disk.group = 1000
  })
}

fn permissions_refusal(path: Str) -> CommandResult {
  refusal("{path} (its permissions can't be kept): access is denied")
}

test "apply stops if a replaced default can't keep its permissions" with scenarios {
  with_product(sample, () => {
    write_register([finished("copy", "bold")])
    share_with_server("p/default/title.txt", each(0o640, 0o664))
    before = main_host().edit_disk(disk => copy disk.files)
    expect run_command("apply p") == permissions_refusal("p/default/title.txt")
    expect main_host().edit_disk(disk => copy disk.files) == before
  })
}

test "a command stops if the register can't keep its permissions" with scenarios {
  with_product(sample, () => {
    // The only winner that can go ahead has no file to write, so nothing is saved before it does.
    write_register(
      [finished("a", "short"), finished("b", "long"), finished("c", "bare")],
      sample_variants + `, "bare": {"hides": ["legal.txt"]}`,
    )
    share_with_server("p/experiments.json", 0o664)
    before = main_host().edit_disk(disk => copy disk.files)
    expect run_command(each("apply p", "choose p title.txt a"))
      == permissions_refusal("p/experiments.json")
    expect main_host().edit_disk(disk => copy disk.files) == before
  })
}

test "a file that anyone may read needn't keep its group" with scenarios {
  with_product(sample, () => {
    write_register([finished("copy", "bold")])
    share_with_server(each("p/default/title.txt", "p/experiments.json"), 0o644)
    expect lines_of("apply p").last() == "Done: 1 winner promoted, 0 held back, 1 variant retired."
  })
}

test "an interrupted cleanup's marks are honored by the next, even if a rival has come"
    with scenarios {
  files: Layout = [
    ("default/title.txt", "Join us\n"),
    ("default/promo/new.txt", "New\n"),
    ("default/legal.txt", "Terms\n"),
    ("variants/short/title.txt", "Join us\n"),
    ("variants/long/title.txt", "Join millions\n"),
    ("variants/loud/promo/new.txt", "New\n"),
    ("variants/gone/title.txt", "Hi\n"),
  ]

  source = `
    {
      "variants": {"short": {}, "long": {}, "loud": {}, "quiet": {"hides": ["promo", "legal.txt"]}},
      "experiments": {
        "headline": {
          "status": "finished", "groups": ["default", "short"], "winner": "short",
          "writing": ["title.txt"]
        },
        "tagline": {"status": "finished", "groups": ["default", "long"], "winner": "long"},
        "offer": {
          "status": "finished", "groups": ["default", "loud"], "winner": "loud",
          "writing": ["promo/new.txt"]
        },
        "banner": {
          "status": "finished", "groups": ["default", "quiet"], "winner": "quiet", "promoting": true
        }
      },
      "clearing": ["gone"]
    }
    `

  with_product(files, () => {
    write_file("p/experiments.json", source)
    expect lines_of("apply p") == [
      "Safe promotions",
      "  offer, won by loud",
      "    no change promo/new.txt",
      "  banner, won by quiet",
      "    remove    legal.txt",
      "    no change promo",
      "",
      "Clashing winners",
      "  title.txt",
      "    headline, won by short, has the file c45a07cddcc7",
      "    tagline, won by long, has the file 5f0aa2c493d9",
      "  {choice_hint}",
      "",
      "Held back",
      "  headline, won by short",
      "    waits for a choice at title.txt",
      "  tagline, won by long",
      "    waits for a choice at title.txt",
      "",
      "Variants",
      "  keep   long: it won tagline, and is held back",
      "  keep   short: it won headline, and is held back",
      "  retire gone",
      "  retire loud",
      "  retire quiet",
      "",
      "Done: 2 winners promoted, 2 held back, 3 variants retired.",
    ]
  })
}
