// What the tests share. They run the real main on a simulated machine, where the product's folder
// is p.
import json
import system { FakeDisk }
import server/scenarios { CommandResult, main_host, read_file, run_command, write_file }
import ./cleanup
import ./main
import ./plan { Plan }
import ./register { Experiment, Register }
import ./store

// Each file's path in the product's folder, and its contents.
pub type Layout = List<(Str, Str)>

// Most tests start with this product.
pub const sample: Layout = [
  ("default/title.txt", "Join us"),
  ("default/img/hero.svg", "crowd"),
  ("default/legal.txt", "Terms"),
  ("variants/short/title.txt", "Join"),
  ("variants/bold/style.css", "bold"),
  ("variants/long/title.txt", "Join us today"),
  ("variants/cats/img/hero.svg", "cats"),
]

pub const sample_variants =
  `"bold": {"base": "short", "hides": ["legal.txt"]}, "short": {}, "long": {}, "cats": {}`

// A site with several pages, and a variant of its sign-up button.
pub const site: Layout = [
  ("default/signup/title.txt", "Welcome\n"),
  ("default/signup/button.txt", "Go\n"),
  ("default/signup-old/title.txt", "Hello\n"),
  ("default/feed/empty.txt", "Nothing yet\n"),
  ("default/shared/logo.svg", "bird\n"),
  ("variants/green/signup/button.txt", "Go green\n"),
]

pub const signup_page: Layout = [
  ("default/signup/title.txt", "Welcome\n"),
  ("default/signup/button.txt", "Go\n"),
  ("default/signup/legal.txt", "Terms\n"),
]

pub fn with_product(layout: Layout, scene: fn()) {
  placed = layout.map(((path, contents)) => ("p/{path}", contents))
  files = placed.map(((path, contents)) => (path[..], contents.bytes))
  scenarios.run(main.main, autostart: false, files: files, scene)
}

// An experiment, with its name in the register.
pub type Named = (Text, Experiment)

// A list of groups or paths is written as words.
fn list_of(words: Str) -> List<Text> { words.words().map(word => Text(word)) }

pub fn running(name: Str, groups: Str, scope: Str? = none) -> Named {
  (
    name,
    Experiment {
      status: :running,
      groups: list_of(groups),
      scope: scope.map(words => list_of(words)),
    },
  )
}

// `among` has all of its groups, unless the winner is the only one.
pub fn finished(
  name: Str,
  winner: Str,
  among: Str? = none,
  scope: Str? = none,
  leave_out: Str = "",
  overtaken: [(Text, Text)] = [],
) -> Named {
  experiment = Experiment {
    ..running(name, among else winner, scope).1,
    status: :finished,
    winner,
    leave_out: list_of(leave_out),
    overtaken: Map.of_pairs(overtaken),
  }

  (name, experiment)
}

// `variants` is the JSON between the braces of the register's "variants".
pub fn write_register(experiments: [Named], variants: Str = sample_variants) {
  listed = json.encode(Map.of_pairs(experiments))
  write_file("p/experiments.json", "\{\"variants\": \{{variants}}, \"experiments\": {listed}}")
}

pub fn register_on(disk: FakeDisk) -> Register { register.parse(disk.files["p/experiments.json"]) }

pub fn saved_register() -> Register { main_host().edit_disk(disk => register_on(disk)) }

// Returns where this experiment is overtaken, and by which other.
pub fn overtaken(name: Str) -> List<Text> {
  saved_register().experiments[name].overtaken.map((path, by) => "{path}: {by}").sorted()
}

// Edits the register as a person would, and leaves the rest of it as the commands wrote it.
pub fn edit_register(change: fn(edit Register)) {
  var declared = saved_register()
  change(edit declared)
  write_file("p/experiments.json", declared.text())
}

pub fn declare_winner(edit experiment: Experiment, winner: Str) {
  experiment.status = :finished
  experiment.winner = winner
}

pub fn finish(name: Str, winner: Str) {
  edit_register(declared => declare_winner(edit declared.experiments[name], winner))
}

// Runs a command that has to succeed, and returns what it prints.
pub fn output_of(arguments: Str) -> Text {
  result = run_command(arguments)
  expect (result.exit_code, result.stderr) == (0, "")
  result.stdout
}

pub fn lines_of(arguments: Str) -> List<Text> {
  output_of(arguments).lines().map(line => Text(line))
}

// Returns the lines of one section of the preview, without their first indent.
pub fn previewed(title: Str) -> List<Text> {
  for section in lines_of("preview p").split_where(line => line == "") {
    if section[0] == title { return section[1..].map(line => Text(line[2..])) }
  }

  []
}

pub const choice_hint = "To settle one, run: expfold choose PRODUCT PATH EXPERIMENT"

pub fn refusal(message: Str) -> CommandResult {
  CommandResult { exit_code: 1, stderr: "expfold: {message}\n" }
}

// Starts a variant as a designer does, by copying the page's whole folder and editing one file.
pub fn copy_and_edit(variant: Str, edited: Str, contents: Str) {
  for name in ["title.txt", "button.txt", "legal.txt"] {
    original = read_file("p/default/signup/{name}") else panic("the page has these files")
    write_file("p/variants/{variant}/signup/{name}", original)
  }

  write_file("p/variants/{variant}/signup/{edited}", contents)
}

// `headline` has won with a copied folder, while `color` tests the button.
pub fn with_button_test(others: [Named], other_variants: Str, scene: fn()) {
  with_product(signup_page + [("variants/green/signup/button.txt", "Go green\n")], () => {
    copy_and_edit("short", "title.txt", "Join us\n")
    write_register(
      [
        finished("headline", "short", among: "default short"),
        running("color", "default green", scope: "signup/button.txt"),
      ] + others,
      `"short": {}, "green": {}` + other_variants,
    )
    scene()
  })
}

// Does what `apply` does, for a test that provides a disk of its own.
pub fn clean_up() {
  store.change("p", (edit session) => cleanup.carry_out(edit session, Plan(session.product)))
}

pub fn clean_up_on(edit disk: FakeDisk) {
  with Fs, Disk, FileInfo, FileControl = edit disk { clean_up() }
}
