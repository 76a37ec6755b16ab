// What a winner asks for, which is all that it has or hides apart from its copies.
import server/scenarios { run_command, write_file }
import ./fixtures {
  Layout, choice_hint, copy_and_edit, finished, lines_of, overtaken, previewed, refusal, sample,
  saved_register, signup_page, with_button_test, with_product, write_register,
}

test "a winner is promoted with what it inherits" with scenarios {
  with_product(sample, () => {
    write_register([
      finished("copy", "bold", among: "bold long default"),
      finished("pets", "default", among: "default cats"),
    ])
    write_file("p/variants/bold/img/hero.svg", "crowd")
    expect previewed("Safe promotions") == [
      "copy, won by bold",
      "  no change img/hero.svg",
      "  remove    legal.txt",
      "  add       style.css",
      "  replace   title.txt",
      "pets, won by default",
    ]
    expect previewed("Held back").is_empty()
  })
}

test "winners that edited different files of a copied folder both go in" with scenarios {
  with_product(signup_page, () => {
    copy_and_edit("short", "title.txt", "Join us\n")
    copy_and_edit("start", "button.txt", "Start\n")
    write_register(
      [
        finished("headline", "short", among: "default short"),
        finished("button", "start", among: "default start"),
      ],
      `"short": {}, "start": {}`,
    )
    expect lines_of("apply p") == [
      "Safe promotions",
      "  headline, won by short",
      "    no change signup/button.txt",
      "    no change signup/legal.txt",
      "    replace   signup/title.txt",
      "  button, won by start",
      "    replace   signup/button.txt",
      "    no change signup/legal.txt",
      "    no change signup/title.txt",
      "",
      "Variants",
      "  retire short",
      "  retire start",
      "",
      "Done: 2 winners promoted, 0 held back, 2 variants retired.",
    ]
    expect lines_of("show p default") == [
      "34e4fd548706  signup/button.txt  (from default)",
      "41d8aef4fd2f  signup/legal.txt  (from default)",
      "c45a07cddcc7  signup/title.txt  (from default)",
    ]
  })
}

test "an inherited copy gives way to a winner that replaces it, hides it or wants a folder"
    with scenarios {
  files: Layout = [
    ("variants/long/faq", "Ask us\n"),
    ("variants/green/signup/title.txt", "Welcome\n"),
    ("variants/green/signup/button.txt", "Go green\n"),
    ("variants/short/signup/title.txt", "Join us\n"),
    ("variants/short/faq/1.txt", "Why?\n"),
  ]

  with_product(signup_page + files, () => {
    write_file("p/default/faq", "Ask us\n")
    copy_and_edit("long", "title.txt", "Join millions\n")
    write_register(
      [
        finished("color", "green", among: "green long"),
        finished("headline", "short", among: "default short"),
      ],
      `"long": {}, "green": {"base": "long"}, "short": {"hides": ["signup/legal.txt", "faq"]}`,
    )
    expect lines_of("apply p") == [
      "Safe promotions",
      "  color, won by green",
      "    no change faq",
      "    replace   signup/button.txt",
      "    no change signup/legal.txt",
      "    no change signup/title.txt",
      "  headline, won by short",
      "    remove    faq",
      "    add       faq/1.txt",
      "    remove    signup/legal.txt",
      "    replace   signup/title.txt",
      "",
      "Variants",
      "  retire green",
      "  retire long",
      "  retire short",
      "",
      "Done: 2 winners promoted, 0 held back, 3 variants retired.",
    ]
    expect lines_of("show p default") == [
      "a88d8b2a36b1  faq/1.txt  (from default)",
      "45f37bd1229e  signup/button.txt  (from default)",
      "c45a07cddcc7  signup/title.txt  (from default)",
    ]
  })
}

test "copies give way to a file in their folder's place, and a choice doesn't take them"
    with scenarios {
  with_product(signup_page + [("variants/flat/signup", "Join")], () => {
    copy_and_edit("start", "button.txt", "Go\n")
    write_register(
      [
        finished("button", "start", among: "default start"),
        finished("layout", "flat", among: "default flat"),
      ],
      `"start": {}, "flat": {"hides": ["signup/title.txt", "signup/button.txt", "signup/legal.txt"]}`,
    )
    expect previewed("Held back").is_empty()

    write_file("p/variants/start/signup/hint.txt", "Free\n")
    expect previewed("Clashing winners")[0] == "signup"
    _ = lines_of("choose p signup layout")
    expect saved_register().experiments["button"].leave_out == ["signup/hint.txt"]
    expect lines_of("apply p").last()
      == "Done: 2 winners promoted, 0 held back, 2 variants retired."
    expect lines_of("show p default") == ["fd30fe681b4b  signup  (from default)"]
  })
}

test "a winner with a copy has no part in a clash between others" with scenarios {
  files: Layout = [
    ("variants/short/signup/title.txt", "Join us\n"),
    ("variants/long/signup/title.txt", "Join millions\n"),
  ]
  with_product(signup_page + files, () => {
    copy_and_edit("start", "button.txt", "Start\n")
    write_register(
      [
        finished("spring", "short", among: "default short"),
        finished("summer", "long", among: "default long"),
        finished("button", "start", among: "default start"),
      ],
      `"short": {}, "long": {}, "start": {}`,
    )
    expect lines_of("preview p") == [
      "Safe promotions",
      "  button, won by start",
      "    replace   signup/button.txt",
      "    no change signup/legal.txt",
      "    no change signup/title.txt",
      "",
      "Clashing winners",
      "  signup/title.txt",
      "    spring, won by short, has the file c45a07cddcc7",
      "    summer, won by long, has the file 5f0aa2c493d9",
      "  {choice_hint}",
      "",
      "Held back",
      "  spring, won by short",
      "    waits for a choice at signup/title.txt",
      "  summer, won by long",
      "    waits for a choice at signup/title.txt",
      "",
      "Variants",
      "  keep   long: it won summer, and is held back",
      "  keep   short: it won spring, and is held back",
      "  retire start",
      "",
      "Preview only. Applying it would leave 1 winner promoted, 2 held back, 1 variant retired.",
    ]
    expect run_command("choose p signup/title.txt button")
      == refusal(`the winner of "button" has no clash at "signup/title.txt"`)
  })
}

test "promoting a copy doesn't overtake a running test" with scenarios {
  with_button_test([], "", () => {
    expect lines_of("apply p") == [
      "Safe promotions",
      "  headline, won by short",
      "    no change signup/button.txt",
      "    no change signup/legal.txt",
      "    replace   signup/title.txt",
      "",
      "Variants",
      "  keep   green: it's running in color",
      "  retire short",
      "",
      "Running groups afterward",
      "  color: default sees the same 1 file in signup/button.txt",
      "  color: green on default sees the same 1 file in signup/button.txt",
      "",
      "Done: 1 winner promoted, 0 held back, 1 variant retired.",
    ]
    expect overtaken("color").is_empty()
  })
}

test "a winner with a copy doesn't wait for one whose edit is blocked" with scenarios {
  with_button_test([finished("button", "start", among: "default start")], `, "start": {}`, () => {
    write_file("p/variants/start/signup/button.txt", "Start\n")
    expect lines_of("preview p") == [
      "Safe promotions",
      "  headline, won by short",
      "    no change signup/button.txt",
      "    no change signup/legal.txt",
      "    replace   signup/title.txt",
      "",
      "Held back",
      "  button, won by start",
      "    blocked by color: its group default would see a change to signup/button.txt",
      "",
      "Blocking tests",
      "  color blocks 1 winner, 1 by itself",
      "",
      "Variants",
      "  keep   green: it's running in color",
      "  keep   start: it won button, and is held back",
      "  retire short",
      "",
      "Running groups afterward",
      "  color: default sees the same 1 file in signup/button.txt",
      "  color: green on default sees the same 1 file in signup/button.txt",
      "",
      "Preview only. Applying it would leave 1 winner promoted, 1 held back, 1 variant retired.",
    ]
  })
}
