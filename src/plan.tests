// Compares whole cleanups of small random products with a plain model of the rules.
import random
import ./fixtures { clean_up }
import ./model { random_world }
import ./register
import ./store

test "a cleanup leaves the files that the model does" {
  set_time_limit(120s)
  var rng = random.new(1), promotions_beside_a_test = 0, lifted_blocks = 0
  for _ in 0..1500 {
    world = random_world(edit rng)
    expected = world.cleaned()
    var disk = world.disk()
    with Fs, Disk, FileInfo, FileControl = edit disk {
      clean_up()
      product = store.read_snapshot("p").product
      expect product.variants.map(variant => variant.name).sorted() == expected.variants.keys()
      for at, variant in product.variants {
        seen = product.view(at).map(asset => {
          folder = if asset.source is none { "" } else { "variants/" }
          location = "p/{folder}{product.name_of(asset.source)}/{asset.path}"
          (asset.path, Fs.files[location].utf8_lossy())
        })

        expect Map.of_pairs(seen) == expected.sees(variant.name)
        expect product.file_counts(none, [at]) == [seen.size]
      }
    }

    saved = disk.files.swap_remove("p/experiments.json") else panic("a cleanup keeps the register")
    expect register.parse(saved) == register.parse(expected.register_text())
    expect disk.files == expected.files()
    expect expected.running_views() == world.running_views()
    if world.needs_scopes() { lifted_blocks += 1 }
    if expected.defaults != world.defaults and not world.running_groups().is_empty() {
      promotions_beside_a_test += 1
    }
  }

  // The hardest cases have to come up often enough to be tested.
  expect promotions_beside_a_test >= 20 and lifted_blocks >= 20
}
