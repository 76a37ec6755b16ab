// A winner that hides a folder, and not the files in it.
import server/scenarios { write_file }
import ./fixtures { finished, lines_of, previewed, sample, with_product, write_register }

test "a winner that hides a folder waits, unless it lists the files too" with scenarios {
  with_product([("default/promo/a.txt", "Sale\n"), ("default/tips/a.txt", "Tip\n")], () => {
    write_register(
      [
        finished("banner", "quiet", among: "quiet default"),
        finished("help", "bare", among: "bare default"),
      ],
      `"quiet": {"hides": ["promo"]}, "bare": {"hides": ["gone.txt", "tips", "tips/a.txt"]}`,
    )
    expect lines_of("apply p") == [
      "Safe promotions",
      "  help, won by bare",
      "    no change gone.txt",
      "    no change tips",
      "    remove    tips/a.txt",
      "",
      "Held back",
      "  banner, won by quiet",
      "    hides a folder at promo: list its files instead",
      "",
      "Variants",
      "  keep   quiet: it won banner, and is held back",
      "  retire bare",
      "",
      "Done: 1 winner promoted, 1 held back, 1 variant retired.",
    ]
  })
}

test "a hidden folder's files count if they're from a base, but not the hider's or an heir's"
    with scenarios {
  with_product(sample, () => {
    write_file("p/variants/short/faq/en/1.txt", "Why?")
    write_register(
      [finished("a", "bold")],
      `"short": {}, "bold": {"base": "short", "hides": ["faq"]}`,
    )
    expect previewed("Held back")
      == ["a, won by bold", "  hides a folder at faq: list its files instead"]

    not_held = each(
      `"short": {"hides": ["faq"]}, "bold": {"base": "short"}`,
      `"bold": {"base": "short"}, "short": {"base": "long"}, "long": {"hides": ["faq"]}`,
      `"short": {}, "bold": {"base": "short", "hides": ["fa", "faq", "faq/en/1.txt"]}`,
    )
    write_register([finished("a", "bold")], not_held)
    expect previewed("Held back").is_empty()
  })
}

test "hidden folders are a winner's last reason, unless it leaves them out" with scenarios {
  hider = `"short": {"hides": ["img", "c", "a/b", "a"]}`
  with_product(sample, () => {
    for path in ["a/b/x", "c/x"] { write_file("p/default/{path}", "old") }
    write_file("p/variants/short/legal.txt/en", "Terms")
    write_register([finished("a", "short")], hider)
    expect previewed("Held back") == [
      "a, won by short",
      "  would need both a file and a folder at legal.txt",
      "  hides a folder at a, a/b, c and 1 more: list its files instead",
    ]
    expect lines_of("show p short").has("5b4535bdd79f  img/hero.svg  (from default)")

    write_register([finished("a", "short", leave_out: "a a/b c legal.txt/en")], hider)
    expect previewed("Held back")
      == ["a, won by short", "  hides a folder at img: list its files instead"]
  })
}
