// Tests that are overtaken by a promotion, and whose winners would undo it.
import server/scenarios { read_file, run_command, write_file }
import ./fixtures {
  Layout, choice_hint, edit_register, finish, finished, lines_of, overtaken, previewed, refusal,
  running, sample, with_product, write_register,
}

// `headline` and `spring` were promoted while `color` ran.
const overtaken_product: Layout = [
  ("default/title.txt", "Join us\n"),
  ("default/button.txt", "Go\n"),
  ("default/hero.svg", "cats\n"),
  ("variants/long/title.txt", "Join millions\n"),
  ("variants/long/hero.svg", "cats\n"),
  ("variants/green/button.txt", "Go green\n"),
  (
    "experiments.json",
    `
      {
        "variants": {"long": {}, "green": {"base": "long"}},
        "experiments": {
          "headline": {"status": "promoted", "groups": ["long"]},
          "color": {
            "status": "finished", "groups": ["long", "green"], "winner": "green",
            "overtaken": {"hero.svg": "spring", "title.txt": "headline"}
          }
        }
      }
      `,
  ),
]

test "a later winner doesn't undo a promotion or a choice with nobody asked" with scenarios {
  files: Layout = [
    ("default/title.txt", "Welcome"),
    ("default/hero.svg", "crowd"),
    ("variants/short/title.txt", "Join us"),
    ("variants/long/title.txt", "Join millions"),
    ("variants/long/hero.svg", "crowd"),
    ("variants/green/button.txt", "Go green"),
    ("variants/cats/hero.svg", "cats"),
    ("variants/dogs/hero.svg", "dogs"),
  ]

  with_product(files, () => {
    write_register(
      [
        finished("headline", "short", among: "short long"),
        finished("spring", "cats", among: "cats default"),
        finished("summer", "dogs", among: "dogs default"),
        running("color", "long green"),
      ],
      `"short": {}, "long": {}, "green": {"base": "long"}, "cats": {}, "dogs": {}`,
    )
    _ = lines_of("choose p hero.svg spring")
    _ = lines_of("apply p")
    finish("color", "green")
    _ = lines_of("apply p")
    expect read_file("p/default/title.txt") == "Join us"
    expect read_file("p/default/hero.svg") == "cats"
    expect previewed("Held back")
      == ["color, won by green", "  waits for a choice at hero.svg, title.txt"]
  })
}

test "a promotion is noted on a running experiment that tests the same path" with scenarios {
  files: Layout = [
    ("default/title.txt", "Welcome\n"),
    ("default/button.txt", "Go\n"),
    ("variants/short/title.txt", "Join us\n"),
    ("variants/long/title.txt", "Join millions\n"),
    ("variants/green/button.txt", "Go green\n"),
  ]

  with_product(files, () => {
    write_register(
      [finished("headline", "short", among: "short long"), running("color", "long green")],
      `"short": {}, "long": {}, "green": {"base": "long"}`,
    )
    expect lines_of("apply p") == [
      "Safe promotions",
      "  headline, won by short",
      "    replace   title.txt",
      "",
      "Variants",
      "  keep   green: it's running in color",
      "  keep   long: it's running in color",
      "  retire short",
      "",
      "Running groups afterward",
      "  color: long on default sees the same 2 files",
      "  color: green on long on default sees the same 2 files",
      "",
      "Done: 1 winner promoted, 0 held back, 1 variant retired.",
    ]
    expect overtaken("color") == ["title.txt: headline"]
  })
}

test "a hidden path with no change is noted too, under the last promotion's name" with scenarios {
  experiments = [
    finished("z", "long"),
    finished("a", "long"),
    running("next", "long"),
    running("weight", "default bold"),
    running("pets", "cats"),
  ]

  with_product(sample, () => {
    write_file("p/variants/long/title.txt", "Join us")
    write_file("p/variants/bold/gone.txt", "back")
    write_register(experiments)
    edit_register(declared => declared.variants["long"].hides = ["gone.txt"])
    _ = lines_of("apply p")
    expect overtaken("weight") == ["gone.txt: a"] and overtaken("pets").is_empty()

    finish("next", "long")
    _ = lines_of("apply p")
    expect overtaken("weight") == ["gone.txt: next"]
  })
}

test "a winner clashes where it's overtaken, unless it agrees with the defaults" with scenarios {
  with_product(overtaken_product, () => {
    expect lines_of("apply p") == [
      "Clashing winners",
      "  title.txt",
      "    color, won by green, has the file 5f0aa2c493d9",
      "    default, from headline, has the file c45a07cddcc7",
      "  {choice_hint}",
      "",
      "Held back",
      "  color, won by green",
      "    waits for a choice at title.txt",
      "",
      "Variants",
      "  keep   green: it won color, and is held back",
      "  keep   long: green is built on it",
      "",
      "Done: 0 winners promoted, 1 held back, 0 variants retired.",
    ]
    expect run_command("choose p hero.svg color")
      == refusal(`the winner of "color" has no clash at "hero.svg"`)
  })
}

test "a winner that's chosen over an earlier promotion replaces it" with scenarios {
  with_product(overtaken_product, () => {
    expect lines_of("choose p title.txt color")
      == ["Recorded: the winner of color has its way at title.txt."]
    expect overtaken("color") == ["hero.svg: spring"]
    expect lines_of("apply p") == [
      "Safe promotions",
      "  color, won by green",
      "    replace   button.txt",
      "    no change hero.svg",
      "    replace   title.txt",
      "",
      "Variants",
      "  retire green",
      "  retire long",
      "",
      "Done: 1 winner promoted, 0 held back, 2 variants retired.",
    ]
  })
}

test "each earlier promotion is named once, in order, after the winners" with scenarios {
  experiments = [
    finished("a", "short", overtaken: [("faq", "zed")]),
    finished("b", "cats", overtaken: [("faq", "old")]),
    finished("c", "cats", overtaken: [("faq", "zed")]),
    finished("d", "default", overtaken: [("faq", "moot")]),
  ]

  with_product(sample, () => {
    write_register(experiments)
    write_file("p/variants/short/faq", "Join")
    write_file("p/variants/cats/faq", "cats")
    expect previewed("Clashing winners") == [
      "faq",
      "  a, won by short, has the file fd30fe681b4b",
      "  b, won by cats, has the file d936608baaac",
      "  c, won by cats, has the file d936608baaac",
      "  default, from old, hides it",
      "  default, from zed, hides it",
      choice_hint,
    ]
    expect previewed("Held back")[..2] == ["a, won by short", "  waits for a choice at faq"]
  })
}

test "choosing the defaults keeps an earlier promotion, and the rest goes ahead" with scenarios {
  with_product(overtaken_product, () => {
    expect run_command("choose p hero.svg default")
      == refusal(`no winner clashes with the defaults at "hero.svg"`)
    expect lines_of("choose p title.txt default")
      == ["Recorded: the defaults stay as they are at title.txt."]
    expect lines_of("apply p") == [
      "Safe promotions",
      "  color, won by green",
      "    replace   button.txt",
      "    no change hero.svg",
      "    leave out title.txt",
      "",
      "Variants",
      "  retire green",
      "  retire long",
      "",
      "Done: 1 winner promoted, 0 held back, 2 variants retired.",
    ]
    expect read_file("p/default/title.txt") == "Join us\n"
  })
}
