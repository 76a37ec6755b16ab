// Which variants go, and which stay.
import server/scenarios { read_file, run_command, write_file }
import ./fixtures {
  Layout, finished, lines_of, previewed, refusal, running, sample, with_product, write_register,
}

test "losers and promoted winners are retired, but not a winner that waits" with scenarios {
  with_product(sample, () => {
    write_register([finished("copy", "bold", among: "bold short long")])
    expect previewed("Variants")
      == ["keep   cats: it's in no experiment", "retire bold", "retire long", "retire short"]

    write_register([
      finished("copy", "bold", among: "bold short long"),
      running("pets", "default cats"),
    ])
    expect previewed("Variants") == [
      "keep   bold: it won copy, and is held back",
      "keep   cats: it's running in pets",
      "keep   short: bold is built on it",
      "retire long",
    ]
  })
}

test "a loser stays while a running variant inherits from it, however distantly" with scenarios {
  with_product(sample, () => {
    write_register(
      [running("pets", "cats"), finished("copy", "default", among: "default long bold short")],
      `"cats": {"base": "bold"}, "bold": {"base": "short"}, "short": {}, "long": {"base": "short"}`,
    )
    expect previewed("Variants") == [
      "keep   bold: cats is built on it",
      "keep   cats: it's running in pets",
      "keep   short: bold is built on it",
      "retire long",
    ]
  })
}

test "a loser stays if it's running elsewhere, or a draft is built on it" with scenarios {
  with_product(sample, () => {
    write_register([
      running("again", "long"),
      finished("copy", "default", among: "default long short cats"),
    ])
    expect previewed("Variants") == [
      "keep   bold: it's in no experiment",
      "keep   long: it's running in again",
      "keep   short: bold is built on it",
      "retire cats",
    ]
  })
}

test "a win by the defaults retires just the losers that no running group is built on"
    with scenarios {
  files: Layout = [
    ("default/signup/title.txt", "Welcome\n"),
    ("default/faq", "Ask us\n"),
    ("variants/long/signup/title.txt", "Join millions\n"),
    ("variants/bold/signup/style.css", "bold\n"),
    ("variants/green/signup/button.txt", "Go green\n"),
    ("variants/plain/signup/title.txt", "Hi\n"),
    ("variants/pages/faq/1.txt", "Why?\n"),
  ]

  with_product(files, () => {
    write_register(
      [
        finished("headline", "default", among: "default long bold plain"),
        finished("help", "pages", among: "default pages"),
        running("color", "default green", scope: "signup"),
      ],
      `"green": {"base": "bold"}, "bold": {"base": "long"}, "long": {}, "plain": {}, "pages": {}`,
    )
    expect lines_of("preview p") == [
      "Safe promotions",
      "  headline, won by default",
      "",
      "Held back",
      "  help, won by pages",
      "    would need both a file and a folder at faq",
      "",
      "Variants",
      "  keep   bold: green is built on it",
      "  keep   green: it's running in color",
      "  keep   long: bold is built on it",
      "  keep   pages: it won help, and is held back",
      "  retire plain",
      "",
      "Running groups afterward",
      "  color: default sees the same 1 file in signup",
      "  color: green on bold on long on default sees the same 3 files in signup",
      "",
      "Preview only. Applying it would leave 1 winner promoted, 1 held back, 1 variant retired.",
    ]
    expect run_command("show p plain --after") == refusal(`the cleanup would retire "plain"`)
  })
}

test "what an interrupted cleanup left to clear is reported, and then removed" with scenarios {
  with_product(sample, () => {
    write_file("p/experiments.json", `{"experiments": {}, "clearing": ["long"]}`)
    expect previewed("Variants") == ["retire long"]
    expect lines_of("apply p").last() == "Done: 0 winners promoted, 0 held back, 1 variant retired."
    expect read_file("p/variants/long/title.txt") is none
    expect read_file("p/variants/short/title.txt") == "Join"
    expect read_file("p/experiments.json") == "\{\n  \"experiments\": \{}\n}\n"
  })
}
