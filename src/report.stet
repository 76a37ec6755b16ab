// The text that the commands print.
import codec
import printf
import ./plan { Plan, Verdict }
import ./product { Group, Product }
import ./winners { Winner }

// A line about a blocking group names this many paths, and counts the rest.
const named_paths = 3

pub fn preview(product: Product, plan: Plan) -> Text {
  section("Safe promotions", promotions(product, plan))
    + section("Held back", held_back(product, plan))
    + "This was a preview, and changed nothing.\n"
}

fn section(title: Str, lines: [Text]) -> Text {
  if lines.is_empty() { return "" }
  "{title}\n" + join_lines(lines.map(line => "  {line}")) + "\n"
}

fn promotions(product: Product, plan: Plan) -> List<Text> {
  var lines = List<Text>()
  for verdict in plan.verdicts {
    if not verdict.is_safe() { continue }
    lines.push(title(product, verdict.winner))
    for path in verdict.winner.wishes.keys().sorted() {
      lines.push("  {action(product, verdict.winner, path).pad_end(9)} {path}")
    }
  }

  lines
}

fn action(product: Product, winner: Winner, path: Str) -> Str {
  wish = winner.wishes[path]
  if wish == product.default_entry(path) { return "no change" }
  if wish is :hidden { "remove" } else if product.defaults.has(path) { "replace" } else { "add" }
}

fn held_back(product: Product, plan: Plan) -> List<Text> {
  var lines = List<Text>()
  for verdict in plan.verdicts {
    if verdict.is_safe() { continue }
    lines.push(title(product, verdict.winner))
    lines.append(reasons(product, verdict).map(reason => "  {reason}"))
  }

  lines
}

fn reasons(product: Product, verdict: Verdict) -> List<Text> {
  verdict.blocks.map(block => {
    test_name = product.experiments[block.experiment].name
    "blocked by {test_name}: its group {product.name_of(block.group)} would see a change to "
      + some_paths(block.paths)
  })
}

fn some_paths(paths: [Text]) -> Text {
  named = paths.sorted().first_items(named_paths).join(", ")
  if paths.size > named_paths { "{named} and {paths.size - named_paths} more" } else { named }
}

fn title(product: Product, winner: Winner) -> Text {
  "{product.experiments[winner.experiment].name}, won by {product.name_of(winner.group)}"
}

// Lists the files that a group sees, each with the start of its SHA-256 and where it comes from.
pub fn view(product: Product, group: Group) -> Text {
  lines = product.view(group).map(asset => {
    "{codec.hex(asset.digest[..6])}  {asset.path}  (from {product.name_of(asset.source)})"
  })

  join_lines(lines)
}

// Names come from other people's files, so they mustn't be able to forge a line of the report.
fn join_lines(lines: [Text]) -> Text {
  lines.map(line => printf.replace_control_chars(line) + "\n").join("")
}
