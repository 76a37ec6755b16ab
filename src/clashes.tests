// Winners that want different things at one path.
import server/scenarios { write_file }
import ./fixtures {
  choice_hint, finished, previewed, running, sample, with_product, write_register,
}

test "winners that change one path differently both wait, and others go ahead" with scenarios {
  experiments = [finished("a", "short"), finished("b", "long"), finished("c", "cats")]
  with_product(sample, () => {
    write_register(experiments)
    expect previewed("Safe promotions") == ["c, won by cats", "  replace   img/hero.svg"]
    expect previewed("Clashing winners") == [
      "title.txt",
      "  a, won by short, has the file fd30fe681b4b",
      "  b, won by long, has the file deefeb2e4b7f",
      choice_hint,
    ]
    expect previewed("Held back") == [
      "a, won by short",
      "  waits for a choice at title.txt",
      "b, won by long",
      "  waits for a choice at title.txt",
    ]

    write_file("p/variants/long/title.txt", "Join")
    expect previewed("Held back").is_empty()
  })
}

test "hiding clashes with replacing, even if the rival is blocked" with scenarios {
  experiments = [finished("a", "bold"), finished("b", "cats"), running("c", "bold")]
  with_product(sample, () => {
    write_register(experiments)
    write_file("p/variants/cats/legal.txt", "cats")
    expect previewed("Safe promotions").is_empty()
    expect previewed("Clashing winners") == [
      "legal.txt",
      "  a, won by bold, hides it",
      "  b, won by cats, has the file d936608baaac",
      choice_hint,
    ]
  })
}

test "one winner's file clashes with another's folder" with scenarios {
  with_product(sample, () => {
    write_register([finished("a", "short"), finished("b", "cats")])
    write_file("p/variants/short/faq", "Join")
    write_file("p/variants/cats/faq/en/1.txt", "Why cats?")
    expect previewed("Clashing winners") == [
      "faq",
      "  a, won by short, has the file fd30fe681b4b",
      "  b, won by cats, has a folder there",
      choice_hint,
    ]
  })
}
