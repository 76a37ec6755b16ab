// Compares whole cleanups of small random products with a plain model of the rules.
import file_details
import io
import random
import ./amendments
import ./cleanup
import ./model { Layer, World, random_world }
import ./register
import ./store

fn clean_up() {
  store.change("p", (edit session) => cleanup.carry_out(edit session, Plan(session.product)))
}

test "a cleanup leaves the files that the model does" {
  set_time_limit(120s)
  var rng = random.new(1), promotions_beside_a_test = 0, lifted_blocks = 0
  for _ in 0..1500 {
    world = random_world(edit rng)
    expected = world.cleaned()
    var disk = world.disk()
    with Fs, Disk, FileInfo, FileControl = edit disk {
      clean_up()
      product = store.read_snapshot("p").product
      expect product.variants.map(variant => variant.name).sorted() == expected.variants.keys()
      for at, variant in product.variants {
        seen = product.view(at).map(asset => {
          folder = if asset.source is none { "" } else { "variants/" }
          location = "p/{folder}{product.name_of(asset.source)}/{asset.path}"
          (asset.path, Fs.files[location].utf8_lossy())
        })

        expect Map.of_pairs(seen) == expected.sees(variant.name)
        expect product.file_counts(none, [at]) == [seen.size]
      }
    }

    saved = disk.files.swap_remove("p/experiments.json") else panic("a cleanup keeps the register")
    expect register.parse(saved) == register.parse(expected.register_text())
    expect disk.files == expected.files()
    expect expected.running_views() == world.running_views()
    if world.needs_scopes() { lifted_blocks += 1 }
    if expected.defaults != world.defaults and not world.running_groups().is_empty() {
      promotions_beside_a_test += 1
    }
  }

  // The hardest cases have to come up often enough to be tested.
  expect promotions_beside_a_test >= 20 and lifted_blocks >= 20
}

// Returns the mode of each file and folder among the defaults. A folder's path ends with a slash.
fn default_modes() -> Map<Text, Int> {
  Map.of(io.walk("p/default", _ => true), entry => {
    found = file_details.metadata(in_defaults(entry.name), false) else panic("it was just listed")
    (entry.name + if found.kind is :folder { "/" } else { "" }, found.mode)
  })
}

fn in_defaults(name: Str) -> Path {
  top: Path = "p/default"
  top.inside(name) else panic("a listed name is inside its folder")
}

test "every file and folder that's in the defaults before and after keeps its permissions" {
  set_time_limit(120s)
  private_mode = 0x1c0  // rwx------
  var rng = random.new(6), refilled_folders = 0
  for _ in 0..500 {
    world = random_world(edit rng)
    with Fs, Disk, FileInfo, FileControl = world.disk() {
      if not world.defaults.has("d") and rng.below(2) == 0 { io.make_folders("p/default/d/e") }
      for entry in io.walk("p/default", _ => true) {
        file_details.chmod(in_defaults(entry.name), private_mode)
      }

      before = default_modes()
      clean_up()
      after = default_modes()
      for path, mode in after { expect not before.has(path) or mode == private_mode }

      files_below = after.keys().filter(path => path.starts_with("d/") and not path.ends_with("/"))
      if before.has("d/") and after.has("d/") and not files_below.any(path => before.has(path)) {
        refilled_folders += min(files_below.size, 1)
      }
    }
  }

  // The hardest case is a folder that stays while none of its files do.
  expect refilled_folders >= 10
}

test "any clash can be settled, and no choice disturbs a running group" {
  set_time_limit(120s)
  var rng = random.new(2)
  for _ in 0..500 {
    world = random_world(edit rng)
    with Fs, Disk, FileInfo, FileControl = world.disk() {
      while choose_once(edit rng) {}
      clean_up()
      var defaults = Layer()
      for path, contents in Fs.files {
        if path.strip_prefix("p/default/") is some(asset) {
          defaults[asset] = contents.utf8_lossy()
        }
      }

      after = World { ..world, defaults }
      expect after.running_views() == world.running_views()
    }
  }
}

// Settles one clash at random, or returns false if there's none.
fn choose_once(edit rng: random.Rng) -> Bool {
  clashing = verdicts_on_disk().filter(verdict => not verdict.clashes.is_empty())
  chosen = rng.choice(clashing) else return false
  path = chosen.clashes[rng.below(chosen.clashes.size)]
  store.change("p", (edit session) => {
    winners = find_winners(session.product)
    amended =
      amendments.after_choice(session.register, session.product, winners, chosen.winner, path)
    session.save_register(amended)
  })

  settled = verdicts_on_disk()
  expect settled.all(verdict => not verdict.clashes.has(path))
  expect settled.any(verdict => verdict.winner == chosen.winner)
  true
}

fn verdicts_on_disk() -> List<Verdict> { Plan(store.read_snapshot("p").product).verdicts }
