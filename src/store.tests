// Products whose folders don't agree with the register.
import io
import random
import server/scenarios { read_file, run_command, write_file }
import ./fixtures {
  Layout, clean_up_on, finished, lines_of, refusal, sample, sample_variants, with_product,
  write_register,
}
import ./model { random_world }

test "a variant's folder has to agree with the register" with scenarios {
  with_product(sample, () => {
    write_register([], sample_variants + `, "dogs": {}`)
    expect run_command("show p default")
      == refusal(`experiments.json: variant "dogs" has no folder, and hides nothing`)

    write_register([], sample_variants + `, "dogs": {"hides": ["legal.txt", "title.txt"]}`)
    expect lines_of("show p dogs") == ["5b4535bdd79f  img/hero.svg  (from default)"]

    write_register([], `"short": {"hides": ["title.txt"]}`)
    expect run_command("show p default")
      == refusal(`experiments.json: variant "short" both has and hides "title.txt"`)
  })
}

test "every command refuses a product in which a variant's folder is misnamed" with scenarios {
  files: Layout = [
    ("default/title.txt", "Welcome\n"),
    ("default/legal.txt", "Terms\n"),
    ("variants/shrot/title.txt", "Join us\n"),
    ("variants/long/title.txt", "Join millions\n"),
  ]

  command = each("apply p", "preview p", "show p long", "choose p title.txt headline")
  with_product(files, () => {
    write_register(
      [finished("headline", "short", among: "short long")],
      `"short": {"hides": ["legal.txt"]}, "long": {}`,
    )
    expect run_command(command) == refusal(
      `experiments.json: variant "short" has no folder, and the folder "shrot" is no variant's`
    )
    for (path, contents) in files { expect read_file("p/{path}") == contents }
  })
}

test "a plain file, or a folder that's being cleared, isn't a misnamed folder" with scenarios {
  with_product([("default/a", ""), ("variants/notes.txt", ""), ("variants/old/a", "")], () => {
    source = `{"variants": {"bare": {"hides": ["a"]}}, "experiments": {}, "clearing": ["old"]}`
    write_file("p/experiments.json", source)
    expect lines_of("apply p").last() == "Done: 0 winners promoted, 0 held back, 1 variant retired."

    // The stray folder is named even if the variant hides nothing.
    write_file("p/variants/bear/a", "")
    write_register([], `"bare": {}`)
    expect run_command("preview p") == refusal(
      `experiments.json: variant "bare" has no folder, and the folder "bear" is no variant's`
    )
  })
}

test "whichever variant's folder is misnamed, a cleanup refuses and changes nothing" {
  set_time_limit(120s)
  var rng = random.new(10), hiding_variants = 0
  for _ in 0..100 {
    world = random_world(edit rng)
    for name, variant in world.variants {
      var disk = world.disk()
      with Fs, Disk, FileInfo, FileControl = edit disk {
        if not io.exists("p/variants/{name}") { continue }
        io.rename("p/variants/{name}", "p/variants/{name}-typo")
      }

      before = copy disk.files
      expect clean_up_on(edit disk) fails register.Invalid { .. }
      expect disk.files == before
      if variant.layer.values().has("") { hiding_variants += 1 }
    }
  }

  expect hiding_variants >= 100
}
