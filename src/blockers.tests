// Running tests that hold a winner back.
import server/scenarios { read_file, write_file }
import ./fixtures {
  Layout, choice_hint, finished, lines_of, previewed, running, sample, site, with_product,
  write_register,
}

test "each running group that would see a change blocks the whole winner" with scenarios {
  with_product(sample, () => {
    write_register([finished("copy", "bold", among: "bold default"), running("pets", "cats long")])
    write_file("p/variants/bold/a.txt", "new")
    expect previewed("Safe promotions").is_empty()
    expect previewed("Held back") == [
      "copy, won by bold",
      "  blocked by pets: its group cats would see a change to a.txt, legal.txt, style.css and 1 more",
      "  blocked by pets: its group long would see a change to a.txt, legal.txt, style.css",
    ]
  })
}

test "a group that overrides or inherits a path doesn't block it, but a control does"
    with scenarios {
  with_product(sample, () => {
    write_register([
      finished("copy", "long", among: "long default"),
      running("weight", "short bold"),
    ])
    expect previewed("Safe promotions") == ["copy, won by long", "  replace   title.txt"]

    write_register([
      finished("copy", "long", among: "long default"),
      running("weight", "default bold"),
    ])
    expect previewed("Held back") == [
      "copy, won by long",
      "  blocked by weight: its group default would see a change to title.txt",
    ]

    write_file("p/variants/long/title.txt", "Join us")
    expect previewed("Safe promotions") == ["copy, won by long", "  no change title.txt"]
  })
}

test "what a running test held back goes ahead once it has finished" with scenarios {
  with_product(sample, () => {
    write_register([
      finished("copy", "long", among: "long short"),
      running("weight", "default bold"),
    ])
    before = (lines_of("show p default"), lines_of("show p bold"))
    expect lines_of("apply p").last()
      == "Done: 0 winners promoted, 1 held back, 0 variants retired."
    expect (lines_of("show p default"), lines_of("show p bold")) == before

    write_register([
      finished("copy", "long", among: "long short"),
      finished("weight", "default", among: "default bold"),
    ])
    expect lines_of("apply p").last()
      == "Done: 2 winners promoted, 0 held back, 3 variants retired."
    expect read_file("p/default/title.txt") == "Join us today"
  })
}

test "the report says which tests block most, and judges a variant for each test" with scenarios {
  files: Layout = [
    ("variants/hint/signup/hint.txt", "Free\n"),
    ("variants/owl/shared/logo.svg", "owl\n"),
    ("variants/fox/shared/logo.svg", "fox\n"),
    ("variants/hi/signup-old/title.txt", "Hi\n"),
  ]

  with_product(site + files, () => {
    write_register(
      [
        running("phone", "green", scope: "signup signup/title.txt signup feed signup/button.txt"),
        running("brand", "default", scope: "shared"),
        running("color", "green"),
        finished("hints", "hint", among: "hint default"),
        finished("empty", "bare", among: "bare default"),
        finished("logo", "owl", among: "owl default"),
        finished("mascot", "fox", among: "fox default"),
        finished("old", "hi", among: "hi default"),
      ],
      `"green": {}, "hint": {}, "bare": {"hides": ["feed/empty.txt"]}, "owl": {}, "fox": {}, "hi": {}`,
    )
    expect lines_of("preview p") == [
      "Clashing winners",
      "  shared/logo.svg",
      "    logo, won by owl, has the file 7e8adcfcebd0",
      "    mascot, won by fox, has the file 6b11f0c75173",
      "  {choice_hint}",
      "",
      "Held back",
      "  hints, won by hint",
      "    blocked by phone: its group green would see a change to signup/hint.txt",
      "    blocked by color: its group green would see a change to signup/hint.txt",
      "  empty, won by bare",
      "    blocked by phone: its group green would see a change to feed/empty.txt",
      "    blocked by color: its group green would see a change to feed/empty.txt",
      "  logo, won by owl",
      "    blocked by brand: its group default would see a change to shared/logo.svg",
      "    blocked by color: its group green would see a change to shared/logo.svg",
      "    waits for a choice at shared/logo.svg",
      "  mascot, won by fox",
      "    blocked by brand: its group default would see a change to shared/logo.svg",
      "    blocked by color: its group green would see a change to shared/logo.svg",
      "    waits for a choice at shared/logo.svg",
      "  old, won by hi",
      "    blocked by color: its group green would see a change to signup-old/title.txt",
      "",
      "Blocking tests",
      "  color blocks 5 winners, 1 by itself, and has no scope",
      "  phone blocks 2 winners, 0 by itself",
      "  brand blocks 2 winners, 0 by itself",
      "",
      "Variants",
      "  keep   bare: it won empty, and is held back",
      "  keep   fox: it won mascot, and is held back",
      "  keep   green: it's running in color",
      "  keep   hi: it won old, and is held back",
      "  keep   hint: it won hints, and is held back",
      "  keep   owl: it won logo, and is held back",
      "",
      "Running groups afterward",
      "  phone: green on default sees the same 3 files in feed, signup, signup/button.txt and 1 more",
      "  brand: default sees the same 1 file in shared",
      "  color: green on default sees the same 5 files",
      "",
      "Preview only. Applying it would leave 0 winners promoted, 5 held back, 0 variants retired.",
    ]
  })
}
