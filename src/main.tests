// The command line, and what `preview`, `apply` and `show` do as a whole. Each rule's own tests are
// beside its module, and fixtures.tests has what they share.
import json
import server/scenarios { read_file, run_command, write_file }
import ./fixtures {
  finished, lines_of, previewed, refusal, running, sample, with_product, write_register,
}

test "a variant overrides, adds and hides files, on top of its base" with scenarios {
  with_product(sample, () => {
    write_register([])
    expect lines_of("show p default") == [
      "5b4535bdd79f  img/hero.svg  (from default)",
      "ede548996483  legal.txt  (from default)",
      "2e1e4e18ad8a  title.txt  (from default)",
    ]
    expect lines_of("show p bold") == [
      "5b4535bdd79f  img/hero.svg  (from default)",
      "e0007a5bca8d  style.css  (from bold)",
      "fd30fe681b4b  title.txt  (from short)",
    ]
    expect run_command("show p dogs") == refusal(`there's no variant "dogs"`)
  })
}

test "a file's name can't forge a line" with scenarios {
  with_product(sample, () => {
    write_register([])
    write_file("p/default/a\nb", "Join")
    expect lines_of("show p default")[0] == "fd30fe681b4b  a\u{fffd}b  (from default)"
  })
}

test "a missing product and a wrong command are reported" with scenarios {
  with_product(sample, () => {
    write_register([])
    expect run_command("show q default") == refusal("q: no such file or folder")
    expect run_command("shew p default").exit_code == 2
    expect run_command("--help").stdout.contains("usage")
    expect run_command("show --help").stdout.contains("list the files")
  })
}

test "the preview and show --after say what the remaining groups would see" with scenarios {
  with_product(sample, () => {
    write_register([
      finished("copy", "long", among: "long default"),
      running("weight", "short bold"),
    ])
    write_file("p/variants/short/extra.txt", "more")
    expect previewed("Running groups afterward") == [
      "weight: short on default sees the same 4 files",
      "weight: bold on short on default sees the same 4 files",
    ]
    expect lines_of("show p bold --after") == lines_of("show p bold")
    expect lines_of("show p cats --after") == [
      "d936608baaac  img/hero.svg  (from cats)",
      "ede548996483  legal.txt  (from default)",
      "deefeb2e4b7f  title.txt  (from default)",
    ]
    expect run_command("show p long --after") == refusal(`the cleanup would retire "long"`)
  })
}

test "apply does what the preview said, and then has nothing to do" with scenarios {
  with_product(sample, () => {
    write_register([finished("copy", "bold", among: "bold short long"), finished("pets", "cats")])
    preview = lines_of("preview p")
    expect preview.last()
      == "Preview only. Applying it would leave 2 winners promoted, 0 held back, 4 variants retired."
    expect read_file("p/default/title.txt") == "Join us"

    expect lines_of("apply p")
      == preview[..preview.size - 1]
        + ["Done: 2 winners promoted, 0 held back, 4 variants retired."]
    expect lines_of("show p default") == [
      "d936608baaac  img/hero.svg  (from default)",
      "e0007a5bca8d  style.css  (from default)",
      "fd30fe681b4b  title.txt  (from default)",
    ]
    expect sample.all(((path, _)) => path.starts_with("default") or read_file("p/{path}") is none)
    expect read_file("p/experiments.json") == "\{\n  \"experiments\": \{}\n}\n"
    expect lines_of("apply p") == ["Done: 0 winners promoted, 0 held back, 0 variants retired."]
  })
}

test "hiding a path that no disk could hold doesn't stop a promotion halfway" with scenarios {
  with_product(sample, () => {
    hides = json.encode([Text("legal.txt"), "{"n".repeat(300)}/x"])
    write_register([finished("a", "short")], "\"short\": \{\"hides\": {hides}}")
    expect lines_of("apply p").last() == "Done: 1 winner promoted, 0 held back, 1 variant retired."
    expect read_file("p/default/legal.txt") is none and read_file("p/default/title.txt") == "Join"
  })
}
