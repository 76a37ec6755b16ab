// Settling a clash with `choose`.
import random
import server/scenarios { read_file, run_command, write_file }
import ./fixtures {
  Layout, clean_up, finish, finished, lines_of, previewed, refusal, running, sample, with_product,
  write_register,
}
import ./model { Layer, World, random_world }
import ./plan { Plan, Verdict }
import ./store
import ./winners { find_winners }

const faq_files: Layout = [
  ("default/faq/1.txt", "Why join?\n"),
  ("default/faq/2.txt", "Is it free?\n"),
  ("default/banner.txt", "Sale\n"),
  ("variants/merged/faq", "Why join? Is it free?\n"),
  ("variants/more/faq/1.txt", "Why join?\n"),
  ("variants/more/faq/2.txt", "Is it free?\n"),
  ("variants/more/faq/3.txt", "Can I leave?\n"),
]

const faq_variants = `"merged": {"hides": ["faq/1.txt", "faq/2.txt", "banner.txt"]}, "more": {}`

// Settles one clash at random, or returns false if there's none.
fn choose_once(edit rng: random.Rng) -> Bool {
  clashing = verdicts_on_disk().filter(verdict => not verdict.clashes.is_empty())
  chosen = rng.choice(clashing) else return false
  path = chosen.clashes[rng.below(chosen.clashes.size)]
  store.change("p", (edit session) => {
    winners = find_winners(session.product)
    side = Side.winner(chosen.winner)
    session.save_register(after_choice(session.register, session.product, winners, side, path))
  })

  settled = verdicts_on_disk()
  expect settled.all(verdict => not verdict.clashes.has(path))
  expect settled.any(verdict => verdict.winner == chosen.winner)
  true
}

fn verdicts_on_disk() -> List<Verdict> { Plan(store.read_snapshot("p").product).verdicts }

test "a choice settles a clash, and the rest of the other winner is promoted too" with scenarios {
  with_product(sample, () => {
    write_register([finished("a", "bold"), finished("b", "long")])
    expect run_command("choose p title.txt c") == refusal(`there's no finished experiment "c"`)
    expect run_command("choose p style.css a")
      == refusal(`the winner of "a" has no clash at "style.css"`)
    expect lines_of("choose p title.txt b")
      == ["Recorded: the winner of b has its way at title.txt."]
    expect previewed("Safe promotions") == [
      "a, won by bold",
      "  remove    legal.txt",
      "  add       style.css",
      "  leave out title.txt",
      "b, won by long",
      "  replace   title.txt",
    ]

    _ = lines_of("apply p")
    expect read_file("p/default/title.txt") == "Join us today"
    expect read_file("p/default/style.css") == "bold"
  })
}

test "a choice still holds when the other winner is promoted later" with scenarios {
  with_product(sample, () => {
    write_register([finished("a", "bold"), finished("b", "long"), running("c", "short")])
    _ = lines_of("choose p title.txt b")
    expect lines_of("apply p").last() == "Done: 1 winner promoted, 1 held back, 1 variant retired."

    finish("c", "default")
    expect lines_of("apply p").last()
      == "Done: 2 winners promoted, 0 held back, 2 variants retired."
    expect read_file("p/default/title.txt") == "Join us today"
    expect read_file("p/default/style.css") == "bold"
  })
}

test "a choice can be between a file and a folder" with scenarios {
  (chosen, kept) = each(("a", "faq"), ("b", "faq/en/1.txt"))
  with_product(sample, () => {
    write_register([finished("a", "short"), finished("b", "cats")])
    write_file("p/variants/short/faq", "faq")
    write_file("p/variants/cats/faq/en/1.txt", "faq/en/1.txt")
    _ = lines_of("choose p faq {chosen}")
    expect lines_of("apply p").last() == "Done: 2 winners promoted, 0 held back, 1 variant retired."
    expect read_file("p/default/{kept}") == kept
  })
}

test "choosing a folder over a file that merged it keeps the folder's files" with scenarios {
  with_product(faq_files, () => {
    write_register(
      [
        finished("single", "merged", among: "default merged"),
        finished("extra", "more", among: "default more"),
      ],
      faq_variants,
    )
    expect lines_of("choose p faq extra") == ["Recorded: the winner of extra has its way at faq."]
    expect lines_of("apply p") == [
      "Safe promotions",
      "  single, won by merged",
      "    remove    banner.txt",
      "    leave out faq",
      "    leave out faq/1.txt",
      "    leave out faq/2.txt",
      "  extra, won by more",
      "    no change faq/1.txt",
      "    no change faq/2.txt",
      "    add       faq/3.txt",
      "",
      "Variants",
      "  retire merged",
      "  retire more",
      "",
      "Done: 2 winners promoted, 0 held back, 2 variants retired.",
    ]
    expect lines_of("show p default").map(line => Text(line.words().list()[1]))
      == ["faq/1.txt", "faq/2.txt", "faq/3.txt"]
  })
}

test "choosing the defaults over a file that merged their folder keeps its files" with scenarios {
  with_product(faq_files, () => {
    write_register(
      [finished("single", "merged", among: "default merged", overtaken: [("faq", "split")])],
      `"merged": {"hides": ["faq/1.txt", "faq/2.txt", "banner.txt"]}`,
    )
    expect lines_of("choose p faq default") == ["Recorded: the defaults stay as they are at faq."]
    expect previewed("Safe promotions") == [
      "single, won by merged",
      "  remove    banner.txt",
      "  leave out faq",
      "  leave out faq/1.txt",
      "  leave out faq/2.txt",
    ]
    expect lines_of("apply p") == [
      "Safe promotions",
      "  single, won by merged",
      "    remove    banner.txt",
      "    leave out faq",
      "    leave out faq/1.txt",
      "    leave out faq/2.txt",
      "",
      "Variants",
      "  retire merged",
      "",
      "Done: 1 winner promoted, 0 held back, 1 variant retired.",
    ]
  })
}

test "choosing the defaults also stops a winner that wasn't overtaken" with scenarios {
  with_product(sample, () => {
    write_register([
      finished("a", "long", overtaken: [("title.txt", "old")]),
      finished("b", "long"),
    ])
    expect previewed("Safe promotions") == ["b, won by long", "  replace   title.txt"]
    _ = lines_of("choose p title.txt default")
    expect lines_of("apply p").last() == "Done: 2 winners promoted, 0 held back, 1 variant retired."
    expect read_file("p/default/title.txt") == "Join us"
  })
}

test "the name default means a finished experiment, if there's one" with scenarios {
  waiting = finished("a", "long", overtaken: [("title.txt", "old")])
  with_product(sample, () => {
    write_register([waiting, finished("default", "short")])
    expect lines_of("choose p title.txt default")
      == ["Recorded: the winner of default has its way at title.txt."]

    write_register([waiting, finished("default", "cats")])
    expect run_command("choose p title.txt default")
      == refusal(`the winner of "default" has no clash at "title.txt"`)

    write_register([waiting, running("default", "short")])
    expect lines_of("choose p title.txt default")
      == ["Recorded: the defaults stay as they are at title.txt."]
  })
}

test "any clash can be settled, and no choice disturbs a running group" {
  set_time_limit(120s)
  var rng = random.new(2)
  for _ in 0..500 {
    world = random_world(edit rng)
    with Fs, Disk, FileInfo, FileControl = world.disk() {
      while choose_once(edit rng) {}
      clean_up()
      var defaults = Layer()
      for path, contents in Fs.files {
        if path.strip_prefix("p/default/") is some(asset) {
          defaults[asset] = contents.utf8_lossy()
        }
      }

      after = World { ..world, defaults }
      expect after.running_views() == world.running_views()
    }
  }
}
