import random
import ./model { random_entries, random_world }
import ./store

test "a path is in scope if it's an entry or lies below one" {
  scope: Scope = Set.of([Text("signup"), Text("shared/é")])
  expect is_in_scope(scope, each("signup", "signup/a", "signup/a/b", "shared/é", "shared/é/a"))
  expect not is_in_scope(scope, each("signup-old/a", "sign", "a/signup", "shared", "shared/éa"))
  expect is_in_scope(none, "anything")
}

test "a random scope is refused just when the model says" {
  set_time_limit(120s)
  var rng = random.new(11), accepted = 0, refused = 0
  for _ in 0..2000 {
    var world = random_world(edit rng)
    world.tests["e0"].scope = random_entries(edit rng)
    with Fs, Disk, FileInfo, FileControl = world.disk() {
      if world.tests["e0"].is_running() and not world.accepts(world.tests["e0"]) {
        expect store.read_snapshot("p") fails register.Invalid { .. }
        refused += 1
      } else {
        _ = store.read_snapshot("p")
        if world.tests["e0"].is_running() { accepted += 1 }
      }
    }
  }

  expect accepted >= 50 and refused >= 50
}
