// What a cleanup makes of the marks that an interrupted one left. cleanup.tests interrupts real
// ones.
import server/scenarios { write_file }
import ./fixtures { Layout, choice_hint, lines_of, with_product }

test "an interrupted cleanup's marks are honored by the next, even if a rival has come"
    with scenarios {
  files: Layout = [
    ("default/title.txt", "Join us\n"),
    ("default/promo/new.txt", "New\n"),
    ("default/legal.txt", "Terms\n"),
    ("variants/short/title.txt", "Join us\n"),
    ("variants/long/title.txt", "Join millions\n"),
    ("variants/loud/promo/new.txt", "New\n"),
    ("variants/gone/title.txt", "Hi\n"),
  ]

  source = `
    {
      "variants": {"short": {}, "long": {}, "loud": {}, "quiet": {"hides": ["promo", "legal.txt"]}},
      "experiments": {
        "headline": {
          "status": "finished", "groups": ["default", "short"], "winner": "short",
          "writing": ["title.txt"]
        },
        "tagline": {"status": "finished", "groups": ["default", "long"], "winner": "long"},
        "offer": {
          "status": "finished", "groups": ["default", "loud"], "winner": "loud",
          "writing": ["promo/new.txt"]
        },
        "banner": {
          "status": "finished", "groups": ["default", "quiet"], "winner": "quiet", "promoting": true
        }
      },
      "clearing": ["gone"]
    }
    `

  with_product(files, () => {
    write_file("p/experiments.json", source)
    expect lines_of("apply p") == [
      "Safe promotions",
      "  offer, won by loud",
      "    no change promo/new.txt",
      "  banner, won by quiet",
      "    remove    legal.txt",
      "    no change promo",
      "",
      "Clashing winners",
      "  title.txt",
      "    headline, won by short, has the file c45a07cddcc7",
      "    tagline, won by long, has the file 5f0aa2c493d9",
      "  {choice_hint}",
      "",
      "Held back",
      "  headline, won by short",
      "    waits for a choice at title.txt",
      "  tagline, won by long",
      "    waits for a choice at title.txt",
      "",
      "Variants",
      "  keep   long: it won tagline, and is held back",
      "  keep   short: it won headline, and is held back",
      "  retire gone",
      "  retire loud",
      "  retire quiet",
      "",
      "Done: 2 winners promoted, 2 held back, 3 variants retired.",
    ]
  })
}
