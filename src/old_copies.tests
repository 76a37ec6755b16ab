// Files that were copies of a default which a cleanup has since changed.
import server/scenarios { read_file, write_file }
import ./fixtures {
  Layout, choice_hint, copy_and_edit, edit_register, finish, finished, lines_of, previewed, running,
  signup_page, with_button_test, with_product, write_register,
}

fn add_variant(name: Str, base: Text? = none, hides: List<Text> = []) {
  edit_register(declared => declared.variants[name] = register.Variant { base, hides })
}

// Adds a test that this variant has won.
fn add_win(name: Str, winner: Str) {
  edit_register(declared => declared.experiments[name] = finished(name, winner).1)
}

// Promotes another title, which is 5f0aa2c493d9.
fn promote_tagline() {
  write_file("p/variants/long/signup/title.txt", "Join millions\n")
  add_variant("long")
  add_win("tagline", "long")
  _ = lines_of("apply p")
}

// `draft` copied the page and was in no experiment, while `headline` replaced the title.
fn with_old_draft(scene: fn()) {
  with_product(signup_page, () => {
    copy_and_edit("short", "title.txt", "Join us\n")
    copy_and_edit("draft", "button.txt", "Start\n")
    write_register(
      [finished("headline", "short", among: "default short")],
      `"short": {}, "draft": {}`,
    )
    _ = lines_of("apply p")
    scene()
  })
}

fn old_title_clash(winner: Str) -> List<Text> {
  [
    "signup/title.txt",
    "  {winner}, has the file 0e90e1aa3648",
    "  default, from headline, has the file c45a07cddcc7",
    choice_hint,
  ]
}

// `start` has won `button` with a copied page, and was blocked while `headline` replaced the title.
fn with_waiting_copy(scene: fn()) {
  with_button_test([finished("button", "start", among: "default start")], `, "start": {}`, () => {
    copy_and_edit("start", "button.txt", "Start\n")
    _ = lines_of("apply p")
    scene()
  })
}

test "a draft's old copy waits for a choice, which settles it either way" with scenarios {
  (chosen, title) = each(("button", "Welcome\n"), ("default", "Join us\n"))
  with_old_draft(() => {
    add_win("button", "draft")
    expect lines_of("apply p").last()
      == "Done: 0 winners promoted, 1 held back, 0 variants retired."
    expect previewed("Clashing winners") == old_title_clash("button, won by draft")
    expect previewed("Held back")
      == ["button, won by draft", "  waits for a choice at signup/title.txt"]

    _ = lines_of("choose p signup/title.txt {chosen}")
    expect lines_of("apply p").last() == "Done: 1 winner promoted, 0 held back, 1 variant retired."
    expect read_file("p/default/signup/title.txt") == title
    expect read_file("p/default/signup/button.txt") == "Start\n"
  })
}

test "an old copy that's inherited from a draft can be chosen, and the draft stays" with scenarios {
  files: Layout = [
    ("default/signup/title.txt", "Join us\n"),
    ("default/signup/button.txt", "Go\n"),
    ("variants/draft/signup/title.txt", "Welcome\n"),
    ("variants/draft/signup/button.txt", "Go\n"),
    ("variants/next/signup/button.txt", "Start\n"),
  ]

  declared = `
    "draft": {
      "old_copies": {
        "signup/title.txt": {
          "sha256": "DpDhqjZIHjmZOdMmgNqyAFwpnyu5w7prFRrAzIIf7Ho=", "replaced_by": "headline"
        }
      }
    },
    "next": {"base": "draft"}
    `

  with_product(files, () => {
    write_register([finished("button", "next", among: "default next")], declared)
    expect lines_of("apply p") == [
      "Clashing winners",
      "  signup/title.txt",
      "    button, won by next, has the file 0e90e1aa3648",
      "    default, from headline, has the file c45a07cddcc7",
      "  {choice_hint}",
      "",
      "Held back",
      "  button, won by next",
      "    waits for a choice at signup/title.txt",
      "",
      "Variants",
      "  keep   draft: next is built on it",
      "  keep   next: it won button, and is held back",
      "",
      "Done: 0 winners promoted, 1 held back, 0 variants retired.",
    ]
    expect lines_of("choose p signup/title.txt button")
      == ["Recorded: the winner of button has its way at signup/title.txt."]
    expect lines_of("apply p") == [
      "Safe promotions",
      "  button, won by next",
      "    replace   signup/button.txt",
      "    replace   signup/title.txt",
      "",
      "Variants",
      "  keep   draft: it's in no experiment",
      "  retire next",
      "",
      "Done: 1 winner promoted, 0 held back, 1 variant retired.",
    ]
  })
}

test "a follow-up test that's built on a waiting winner waits at its old copy" with scenarios {
  with_button_test([finished("button", "start", among: "default start")], `, "start": {}`, () => {
    copy_and_edit("start", "button.txt", "Start\n")
    _ = lines_of("apply p")
    write_file("p/variants/next/signup/legal.txt", "New terms\n")
    add_variant("next", base: "start")
    add_win("terms", "next")
    finish("color", "default")
    _ = lines_of("apply p")
    expect read_file("p/default/signup/title.txt") == "Join us\n"
    expect previewed("Clashing winners") == old_title_clash("terms, won by next")
  })
}

test "an old copy of a removed default waits too" with scenarios {
  with_old_draft(() => {
    add_variant("bare", hides: ["signup/legal.txt"])
    add_win("tidy", "bare")
    _ = lines_of("apply p")
    add_win("button", "draft")
    expect previewed("Clashing winners")[..3] == [
      "signup/legal.txt",
      "  button, won by draft, has the file 41d8aef4fd2f",
      "  default, from tidy, hides it",
    ]
  })
}

test "an old copy's clash names the latest promotion there" with scenarios {
  with_old_draft(() => {
    promote_tagline()
    add_win("button", "draft")
    expect previewed("Clashing winners")[2] == "  default, from tagline, has the file 5f0aa2c493d9"
  })
}

test "a test that ran meanwhile needs just one choice for its old copy" with scenarios {
  with_product(signup_page, () => {
    copy_and_edit("short", "title.txt", "Join us\n")
    copy_and_edit("start", "button.txt", "Start\n")
    write_register(
      [finished("headline", "short", among: "default short"), running("button", "start")],
      `"short": {}, "start": {}`,
    )
    _ = lines_of("apply p")
    finish("button", "start")
    expect previewed("Clashing winners") == old_title_clash("button, won by start")
    _ = lines_of("choose p signup/title.txt button")
    expect previewed("Held back").is_empty()
  })
}

test "choosing one winner's old copy doesn't let another's through" with scenarios {
  with_old_draft(() => {
    add_win("button", "draft")
    add_win("again", "draft")
    _ = lines_of("choose p signup/title.txt button")
    expect previewed("Clashing winners") == old_title_clash("again, won by draft")
  })
}

test "a file isn't an old copy once it's edited, or if an heir has its own" with scenarios {
  with_old_draft(() => {
    write_file("p/variants/next/signup/legal.txt", "Terms\n")
    write_file("p/variants/{each("draft", "next")}/signup/title.txt", "Start here\n")
    add_variant("next", base: "draft")
    add_win("button", "next")
    _ = lines_of("apply p")
    expect read_file("p/default/signup/title.txt") == "Start here\n"
  })
}

test "a winner that waited doesn't bring back the file that it had a copy of" with scenarios {
  with_button_test([finished("button", "start", among: "default start")], `, "start": {}`, () => {
    copy_and_edit("start", "button.txt", "Start\n")
    expect lines_of("apply p").last() == "Done: 1 winner promoted, 1 held back, 1 variant retired."
    expect lines_of("show p start").has("0e90e1aa3648  signup/title.txt  (from start)")

    finish("color", "default")
    expect previewed("Safe promotions") == [
      "color, won by default",
      "button, won by start",
      "  replace   signup/button.txt",
      "  no change signup/legal.txt",
      "  leave out signup/title.txt",
    ]
    _ = lines_of("apply p")
    expect read_file("p/default/signup/title.txt") == "Join us\n"
    expect read_file("p/default/signup/button.txt") == "Start\n"
  })
}

test "an edit to a waiting winner's old copy waits for a choice" with scenarios {
  (chosen, message, title) = each(
    ("button", "the winner of button has its way", "Start here\n"),
    ("default", "the defaults stay as they are", "Join us\n"),
  )

  with_waiting_copy(() => {
    write_file("p/variants/start/signup/title.txt", "Start here\n")
    expect lines_of("preview p") == [
      "Clashing winners",
      "  signup/title.txt",
      "    button, won by start, has the file f50549f3517a",
      "    default, from headline, has the file c45a07cddcc7",
      "  {choice_hint}",
      "",
      "Held back",
      "  button, won by start",
      "    blocked by color: its group default would see a change to signup/button.txt",
      "    waits for a choice at signup/title.txt",
      "",
      "Blocking tests",
      "  color blocks 1 winner, 0 by itself",
      "",
      "Variants",
      "  keep   green: it's running in color",
      "  keep   start: it won button, and is held back",
      "",
      "Running groups afterward",
      "  color: default sees the same 1 file in signup/button.txt",
      "  color: green on default sees the same 1 file in signup/button.txt",
      "",
      "Preview only. Applying it would leave 0 winners promoted, 1 held back, 0 variants retired.",
    ]
    expect lines_of("choose p signup/title.txt {chosen}")
      == ["Recorded: {message} at signup/title.txt."]

    finish("color", "default")
    expect lines_of("apply p").last()
      == "Done: 2 winners promoted, 0 held back, 2 variants retired."
    expect read_file("p/default/signup/title.txt") == title
  })
}

test "a waiting winner's old copy is left out once, whatever leave_out has had" with scenarios {
  (at_first, at_last) = (each(true, false), each(true, false))
  listed = [Text("signup/title.txt")]
  with_button_test([finished("button", "start", among: "default start")], `, "start": {}`, () => {
    copy_and_edit("start", "button.txt", "Start\n")
    if at_first {
      edit_register(declared => declared.experiments["button"].leave_out = listed)
    }

    _ = lines_of("apply p")
    edit_register(
      declared => declared.experiments["button"].leave_out = if at_last { listed } else { [] }
    )
    finish("color", "default")
    expect previewed("Safe promotions")[2..] == [
      "  replace   signup/button.txt",
      "  no change signup/legal.txt",
      "  leave out signup/title.txt",
    ]
  })
}

test "another winner of a waiting experiment waits if it edits or hides the old copy's path"
    with scenarios {
  (demand, hides) = each(("has the file f50549f3517a", false), ("hides it", true))
  with_waiting_copy(() => {
    promote_tagline()
    if not hides {
      write_file("p/variants/other/signup/title.txt", "Start here\n")
    }

    add_variant("other", hides: if hides { ["signup/title.txt"] } else { [] })
    edit_register(declared => declared.experiments["button"].groups.push("other"))
    finish("button", "other")
    expect previewed("Clashing winners")[..3] == [
      "signup/title.txt",
      "  button, won by other, {demand}",
      "  default, from tagline, has the file 5f0aa2c493d9",
    ]
  })
}

test "a waiting winner whose old copy is brought up to date has a plain copy" with scenarios {
  with_waiting_copy(() => {
    write_file("p/variants/start/signup/title.txt", "Join us\n")
    finish("color", "default")
    expect previewed("Safe promotions").last() == "  no change signup/title.txt"
  })
}

test "a waiting experiment with an old copy can be given to the defaults" with scenarios {
  with_waiting_copy(() => {
    finish("button", "default")
    expect previewed("Safe promotions") == ["button, won by default"]
  })
}
