// Paths at which winners can't all have their way. Besides wanting different contents, they may
// want a file and a folder of the same name, which a group can see but no one folder can hold.
import ./product { Entry }
import ./terms { conflict_at }
import ./winners { Winner }

// What a winner wants at one path.
data Stance { wish: Entry?, has_folder: Bool }

fn stance_at(winner: Winner, path: Str) -> Stance {
  Stance { wish: winner.wishes.get(path), has_folder: winner.folders.has(path) }
}

fn Stance.opposes(self, other: Stance) -> Bool {
  (@wish is not none and other.wish is not none and @wish != other.wish)
    or (@wish is some(:file(_)) and other.has_folder)
    or (@has_folder and other.wish is some(:file(_)))
}

pub fn disagree(one: Winner, other: Winner, path: Str) -> Bool {
  claim result == conflict_at(one.wishes, other.wishes, path)

  stance_at(one, path).opposes(stance_at(other, path))
}

pub spec fn has_rival_at(winner: Winner, winners: [Winner], path: Str) -> Bool {
  any other in winners {
    other.experiment != winner.experiment and conflict_at(winner.wishes, other.wishes, path)
  }
}

pub fn has_rival(winner: Winner, winners: [Winner], path: Str) -> Bool {
  claim result == has_rival_at(winner, winners, path)

  winners.any(other => other.experiment != winner.experiment and disagree(winner, other, path))
}

// For each path, the experiments whose winners take each stance there. Winners that agree, as those
// on one base do, then count as one rival.
type Camps = Map<Text, Map<Stance, List<Size>>>

spec fn lists(camps: Camps, path: Str, stance: Stance, experiment: Size) -> Bool {
  camps.get(path) is some(stances)
    and stances.get(stance) is some(experiments)
    and experiments.has(experiment)
}

spec fn takes(winner: Winner, path: Str, stance: Stance, experiment: Size) -> Bool {
  winner.experiment == experiment
    and (winner.wishes.has(path) or winner.folders.has(path))
    and stance == stance_at(winner, path)
}

spec fn are_camps_of(winners: [Winner], camps: Camps) -> Bool {
  every path: Text, stance: Stance, experiment: Size {
    lists(camps, path, stance, experiment)
      == any winner in winners { takes(winner, path, stance, experiment) }
  }
}

fn find_camps(winners: [Winner]) -> Camps {
  claim are_camps_of(winners, result)

  var camps = Camps()
  for at, winner in winners {
    invariant are_camps_of(winners[..at], camps)

    add_stances(edit camps, winner)
  }

  camps
}

fn add_stances(edit camps: Camps, winner: Winner) {
  claim every path: Text, stance: Stance, experiment: Size {
    lists(camps, path, stance, experiment)
      == (lists(old camps, path, stance, experiment) or takes(winner, path, stance, experiment))
  }

  paths = winner.paths()
  for at, own in paths {
    invariant every path: Text, stance: Stance, experiment: Size {
      lists(camps, path, stance, experiment)
        == (lists(old camps, path, stance, experiment)
          or (paths[..at].has(path) and takes(winner, path, stance, experiment)))
    }

    edit stances = camps.get_or_insert(own, Map())
    stances.get_or_insert(stance_at(winner, own), []).push(winner.experiment)
  }
}

// Returns, for each winner, the paths at which it disagrees with another.
pub fn find_clashes(winners: [Winner]) -> List<List<Text>> {
  claim result.size == winners.size
  claim every at, winner in winners {
    every path: Text { result[at].has(path) == has_rival_at(winner, winners, path) }
  }

  camps = find_camps(winners)
  winners.map(winner => clashes_of(camps, winner))
}

fn clashes_of(camps: Camps, winner: Winner) -> List<Text> {
  claim every winners: List<Winner> {
    if are_camps_of(winners, camps) {
      every path: Text { result.has(path) == has_rival_at(winner, winners, path) }
    }
  }

  winner.paths().filter(path => is_opposed(camps, winner, path))
}

fn is_opposed(camps: Camps, winner: Winner, path: Str) -> Bool {
  claim every winners: List<Winner> {
    if are_camps_of(winners, camps) { result == has_rival_at(winner, winners, path) }
  }

  own = stance_at(winner, path)
  prove every winners: List<Winner> {
    if are_camps_of(winners, camps) {
      every other in winners {
        if conflict_at(winner.wishes, other.wishes, path) {
          takes(other, path, stance_at(other, path), other.experiment)
            and lists(camps, path, stance_at(other, path), other.experiment)
            and own.opposes(stance_at(other, path))
        }
      }
    }
  }

  camps[path].any((stance, experiments) => {
    own.opposes(stance) and experiments.any(other => other != winner.experiment)
  })
}
