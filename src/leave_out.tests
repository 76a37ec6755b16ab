// Entries in `leave_out` that people write by hand.
import server/scenarios { read_file, run_command }
import ./fixtures { Layout, finished, lines_of, refusal, signup_page, with_product, write_register }

test "every command refuses to leave out a path that the winner doesn't have or hide"
    with scenarios {
  command = each("apply p", "preview p", "show p short", "choose p signup/title.txt headline")
  (winner, paths, stray) = each(
    ("short", "signup", "signup"),
    ("short", "./signup/title.txt", "./signup/title.txt"),
    ("short", "signup/button.txt signup/titel.txt a", "signup/titel.txt"),
    ("short", "signup/legal.txt", "signup/legal.txt"),
    ("default", "signup/title.txt", "signup/title.txt"),
  )

  with_product(
    signup_page + [
      ("variants/short/signup/title.txt", "Join us\n"),
      ("variants/short/signup/button.txt", "Start\n"),
    ],
    () => {
      write_register(
        [finished("headline", winner, among: "default {winner}", leave_out: paths)],
        `"short": {}`,
      )
      expect run_command(command) == refusal(
        "experiments.json: experiment \"headline\" leaves out \"{stray}\", "
          + "which isn't a path that its winner has or hides"
      )
      expect read_file("p/default/signup/title.txt") == "Welcome\n"
    },
  )
}

test "a winner can leave out what it has or hides through a base" with scenarios {
  files: Layout = [
    ("variants/long/signup/title.txt", "Join millions\n"),
    ("variants/green/signup/button.txt", "Go green\n"),
  ]

  with_product(signup_page + files, () => {
    write_register(
      [
        finished(
          "color",
          "green",
          among: "green long",
          leave_out: "signup/title.txt signup/legal.txt",
        ),
      ],
      `"long": {"hides": ["signup/legal.txt"]}, "green": {"base": "long"}`,
    )
    expect lines_of("apply p") == [
      "Safe promotions",
      "  color, won by green",
      "    replace   signup/button.txt",
      "    leave out signup/legal.txt",
      "    leave out signup/title.txt",
      "",
      "Variants",
      "  retire green",
      "  retire long",
      "",
      "Done: 1 winner promoted, 0 held back, 2 variants retired.",
    ]
  })
}
