// Who may read a file, once a command has replaced it.
import file_details
import io
import random
import server/scenarios { CommandResult, main_host, run_command }
import ./fixtures {
  clean_up, finished, lines_of, refusal, sample, sample_variants, with_product, write_register,
}
import ./model { random_world }

// Gives a file to the web server's group, and runs the commands as its owner, who isn't in that.
fn share_with_server(path: Path, mode: Int) {
  main_host().run_function(() => {
    file_details.chown(path, 1000, 33)
    file_details.chmod(path, mode)
  })

  main_host().edit_disk(disk => {
    disk.user = 1000
    disk.group = 1000
  })
}

fn permissions_refusal(path: Str) -> CommandResult {
  refusal("{path} (its permissions can't be kept): access is denied")
}

// Returns the mode of each file and folder among the defaults. A folder's path ends with a slash.
fn default_modes() -> Map<Text, Int> {
  Map.of(io.walk("p/default", _ => true), entry => {
    found = file_details.metadata(in_defaults(entry.name), false) else panic("it was just listed")
    (entry.name + if found.kind is :folder { "/" } else { "" }, found.mode)
  })
}

fn in_defaults(name: Str) -> Path {
  top: Path = "p/default"
  top.inside(name) else panic("a listed name is inside its folder")
}

// The cleanup is run by `me`, who is only in the group `mine`.
const me = 1000
const colleague = 1001
const mine = 1000
const server = 33

data Access { user: Int, group: Int, mode: Int }

// The rights of someone who doesn't own the file, and is in just this group.
fn Access.rights(self, group: Int) -> Int {
  (if group == @group { @mode >> 3 } else { @mode }) & 7
}

// Whether a file that's mine and in my group has to shut someone out. A colleague is taken to be in
// the file's group, and needs no more than to read what anyone may.
fn Access.is_beyond_me(self) -> Bool {
  @rights(server) != @rights(0)
    or (@user == colleague and @rights(0) < 4 and @rights(@group) < @mode >> 6)
}

fn in_product(name: Str) -> Path {
  top: Path = "p"
  top.inside(name) else panic("a product's file is inside its folder")
}

fn access_to(name: Str) -> Access? {
  found = try file_details.metadata(in_product(name), false)
  if found.kind is :folder { return none }
  Access { user: found.user, group: found.group, mode: found.mode }
}

test "apply stops if a replaced default can't keep its permissions" with scenarios {
  with_product(sample, () => {
    write_register([finished("copy", "bold")])
    share_with_server("p/default/title.txt", each(0o640, 0o664))
    before = main_host().edit_disk(disk => copy disk.files)
    expect run_command("apply p") == permissions_refusal("p/default/title.txt")
    expect main_host().edit_disk(disk => copy disk.files) == before
  })
}

test "a command stops if the register can't keep its permissions" with scenarios {
  with_product(sample, () => {
    // The only winner that can go ahead has no file to write, so nothing is saved before it does.
    write_register(
      [finished("a", "short"), finished("b", "long"), finished("c", "bare")],
      sample_variants + `, "bare": {"hides": ["legal.txt"]}`,
    )
    share_with_server("p/experiments.json", 0o664)
    before = main_host().edit_disk(disk => copy disk.files)
    expect run_command(each("apply p", "choose p title.txt a"))
      == permissions_refusal("p/experiments.json")
    expect main_host().edit_disk(disk => copy disk.files) == before
  })
}

test "a file that anyone may read needn't keep its group" with scenarios {
  with_product(sample, () => {
    write_register([finished("copy", "bold")])
    share_with_server(each("p/default/title.txt", "p/experiments.json"), 0o644)
    expect lines_of("apply p").last() == "Done: 1 winner promoted, 0 held back, 1 variant retired."
  })
}

test "every file and folder that's in the defaults before and after keeps its permissions" {
  set_time_limit(120s)
  private_mode = 0x1c0  // rwx------
  var rng = random.new(6), refilled_folders = 0
  for _ in 0..500 {
    world = random_world(edit rng)
    with Fs, Disk, FileInfo, FileControl = world.disk() {
      if not world.defaults.has("d") and rng.below(2) == 0 { io.make_folders("p/default/d/e") }
      for entry in io.walk("p/default", _ => true) {
        file_details.chmod(in_defaults(entry.name), private_mode)
      }

      before = default_modes()
      clean_up()
      after = default_modes()
      for path, mode in after { expect not before.has(path) or mode == private_mode }

      files_below = after.keys().filter(path => path.starts_with("d/") and not path.ends_with("/"))
      if before.has("d/") and after.has("d/") and not files_below.any(path => before.has(path)) {
        refilled_folders += min(files_below.size, 1)
      }
    }
  }

  // The hardest case is a folder that stays while none of its files do.
  expect refilled_folders >= 10
}

test "whoever runs a cleanup, it changes nobody's access to a file, or changes nothing" {
  set_time_limit(120s)
  modes = [0o600, 0o604, 0o640, 0o644, 0o660, 0o664, 0o755]
  var rng = random.new(15), refusals = 0, regrouped = 0
  for _ in 0..600 {
    world = random_world(edit rng)
    after = world.cleaned()
    var replaced = world.defaults.keys()
      .filter(path => (after.defaults.get(path) else world.defaults[path]) != world.defaults[path])
      .map(path => "default/{path}")
    if after != world { replaced.push("experiments.json") }

    with Fs, Disk, FileInfo, FileControl = world.disk() {
      var before = Map<Text, Access>()
      for name in world.defaults.keys().map(path => "default/{path}") + ["experiments.json"] {
        access = Access {
          user: if rng.below(4) == 0 { colleague } else { me },
          group: if rng.below(2) == 0 { server } else { mine },
          mode: modes[rng.below(modes.size)],
        }

        file_details.chown(in_product(name), access.user, access.group)
        file_details.chmod(in_product(name), access.mode)
        before[name] = access
      }

      Fs.user = me
      Fs.group = mine
      files = copy Fs.files
      at_risk = replaced.filter(name => before[name].is_beyond_me())
      clean_up() catch io.Error(failure) {
        expect at_risk.any(name => failure.path.starts_with("p/{name} ")) and Fs.files == files
        refusals += 1
        continue
      }

      for name, was in before {
        now = access_to(name) else continue
        expect [0, mine, server].all(group => now.rights(group) == was.rights(group))
        if now.group != was.group { regrouped += 1 }
      }

      expect at_risk.is_empty()
    }
  }

  expect refusals >= 100 and regrouped >= 50
}
