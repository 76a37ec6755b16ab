// A winner that puts a file where the defaults have a folder, or the reverse.
import server/scenarios { read_file, write_file }
import ./fixtures { finished, lines_of, previewed, sample, with_product, write_register }

test "a winner waits if it would leave a file and a folder with one name" with scenarios {
  (added, path) = each(("img", "img"), ("legal.txt/en", "legal.txt"))
  with_product(sample, () => {
    write_register([finished("a", "short")])
    write_file("p/variants/short/{added}", "new")
    expect previewed("Held back")
      == ["a, won by short", "  would need both a file and a folder at {path}"]

    write_register([finished("a", "short")], `"short": {"hides": ["img/hero.svg", "legal.txt"]}`)
    expect previewed("Held back").is_empty()
  })
}

test "a file can take a folder's place, and a folder a file's" with scenarios {
  with_product(sample, () => {
    write_register([finished("a", "short")], `"short": {"hides": ["img/hero.svg", "legal.txt"]}`)
    write_file("p/variants/short/img", "Join")
    write_file("p/variants/short/legal.txt/en", "Terms")
    _ = lines_of("apply p")
    expect lines_of("show p default") == [
      "fd30fe681b4b  img  (from default)",
      "ede548996483  legal.txt/en  (from default)",
      "fd30fe681b4b  title.txt  (from default)",
    ]

    // A folder that the register doesn't name is left alone.
    expect read_file("p/variants/long/title.txt") == "Join us today"
  })
}
