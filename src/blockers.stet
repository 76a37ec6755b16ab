// Counts the winners that each running experiment blocks.
import ./plan { Verdict }

// `alone` counts those that nothing else holds back.
pub data Blocker { experiment: Size, winners: Int = 0, alone: Int = 0 }

// Returns the experiments that block a winner. Those that block most come first, and ties are in
// the register's order.
pub fn find_blockers(verdicts: [Verdict]) -> List<Blocker> {
  var blockers = Map<Size, Blocker>()
  for verdict in verdicts {
    experiments = Set.of(verdict.blocks.map(block => block.experiment))
    for experiment in experiments {
      edit blocker = blockers.get_or_insert(experiment, Blocker { experiment })
      blocker.winners += 1
      if experiments.size == 1 and verdict.is_safe_if_unblocked() { blocker.alone += 1 }
    }
  }

  blockers.values().sorted_by(blocker => (-blocker.winners, blocker.experiment))
}
