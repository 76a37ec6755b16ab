// Paths at which one winner would need both a file and a folder in the defaults. A group can see
// both, but no one folder can hold them.
import ./asset_paths { is_below }
import ./product { Product }
import ./terms { misfit_at }
import ./winners { Winner }

// Returns the paths that this winner alone would make both a file and a folder in the defaults.
pub fn find_misfits(product: Product, winner: Winner) -> List<Text> {
  claim every path: Text {
    result.has(path) == misfit_at(product.defaults, winner.wishes, path)
  }

  winner.paths().filter(path => {
    if not is_file_after(product, winner, path) { return false }
    if winner.folders.has(path) { return true }
    product.default_folders.has(path) and product.defaults.any((below, _) => {
      is_below(below, path) and is_file_after(product, winner, below)
    })
  })
}

fn is_file_after(product: Product, winner: Winner, path: Str) -> Bool {
  (winner.wishes.get(path) else product.default_entry(path)) is :file(_)
}
