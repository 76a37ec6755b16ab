// The text that the commands print.
import codec
import printf
import ./product { Group, Product }

// Lists the files that a group sees, each with the start of its SHA-256 and where it comes from.
pub fn view(product: Product, group: Group) -> Text {
  lines = product.view(group).map(asset => {
    "{codec.hex(asset.digest[..6])}  {asset.path}  (from {product.name_of(asset.source)})"
  })

  join_lines(lines)
}

// Names come from other people's files, so they mustn't be able to forge a line of the report.
fn join_lines(lines: [Text]) -> Text {
  lines.map(line => printf.replace_control_chars(line) + "\n").join("")
}
