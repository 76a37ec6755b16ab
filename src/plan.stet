// Decides what a cleanup does.
part proofs/plan

import ./blockers { Block, are_blocks_of, find_blocks }
import ./clashes { find_clashes }
import ./hidden_folders { find_hidden_folders, hides_folder_at, is_resumed }
import ./misfits { find_misfits }
import ./product { Asset, Entries, Files, Group, Product, listed_at }
import ./retirement { Fate, are_justified, find_fates }
import ./reversals { find_reversals, reverses_at }
import ./scopes { is_well_scoped }
import ./terms {
  bases_stay, default_after, default_before, conflict_at, group_stays, has_file, in_scope,
  is_file_with, lies_below, misfit_at, seen_after, seen_before, sees_from_under, stays_whole,
  whole_keeps_overrides,
}
import ./winners { Winner, find_winners, is_winner_of }

// A winner, and all that holds it back.
pub data Verdict {
  winner: Winner,
  blocks: List<Block>,
  clashes: List<Text>,    // With other winners.
  reversals: List<Text>,  // Its clashes with earlier promotions.
  misfits: List<Text>,
  hidden_folders: List<Text>,
}

pub fn Verdict.is_safe(self) -> Bool {
  // The other claims call this, so they'd still hold if it let no winner through.
  claim result
    == (@blocks.size + @clashes.size + @reversals.size + @misfits.size + @hidden_folders.size == 0)

  @blocks.is_empty() and @is_safe_if_unblocked()
}

pub fn Verdict.is_safe_if_unblocked(self) -> Bool {
  claim result == (@clashes.size + @reversals.size + @misfits.size + @hidden_folders.size == 0)

  @clashes.is_empty()
    and @reversals.is_empty()
    and @misfits.is_empty()
    and @hidden_folders.is_empty()
}

// Returns the paths at which it waits for a person's choice.
pub fn Verdict.disputes(self) -> List<Text> { Set.of(@clashes + @reversals).keys() }

// Whether the two want different things at some path that both have or hide.
spec fn differ(one: Winner, other: Winner) -> Bool {
  any path, wish in one.wishes {
    other.wishes.get(path) is some(rival_wish) and wish != rival_wish
  }
}

spec fn has_rival_among(verdicts: [Verdict], winner: Winner, path: Str) -> Bool {
  any other in verdicts {
    other.winner.experiment != winner.experiment
      and conflict_at(winner.wishes, other.winner.wishes, path)
  }
}

// Whether each of the register's winners has one verdict, which lists just what really stands in
// its way. So a winner that nothing stands in the way of is safe.
pub spec fn are_verdicts_on(product: Product, verdicts: [Verdict]) -> Bool {
  (every at, experiment in product.experiments {
    if experiment.stage is :finished(_, _) {
      any verdict in verdicts { verdict.winner.experiment == at }
    }
  })
    and verdicts.all_distinct(verdict => verdict.winner.experiment)
    and every verdict in verdicts {
      is_winner_of(product, verdict.winner)
        and are_blocks_of(product, verdict.winner, verdict.blocks)
        and (every path: Text {
          verdict.clashes.has(path) == has_rival_among(verdicts, verdict.winner, path)
        })
        and (every path: Text {
          verdict.reversals.has(path) == reverses_at(product, verdict.winner, path)
        })
        and (every path: Text {
          verdict.hidden_folders.has(path) == hides_folder_at(product, verdict.winner, path)
        })
        and every path: Text {
          verdict.misfits.has(path) == misfit_at(product.defaults, verdict.winner.wishes, path)
        }
    }
}

// Whether the experiment with this name has a winner that goes ahead.
pub spec fn is_promoted(product: Product, verdicts: [Verdict], name: Str) -> Bool {
  any verdict in verdicts {
    verdict.is_safe() and product.experiments.get(verdict.winner.experiment)?.name == name
  }
}

spec fn is_asked_for(verdicts: [Verdict], changes: Entries) -> Bool {
  every path, change in changes {
    any verdict in verdicts {
      verdict.is_safe() and verdict.winner.wishes.get(path) == change
    }
  }
}

spec fn is_granted(defaults: Files, changes: Entries, winner: Winner) -> Bool {
  every path, wish in winner.wishes { default_after(defaults, changes, path) == wish }
}

spec fn held_back(verdicts: [Verdict]) -> [Winner] {
  verdicts.filter(verdict => not verdict.is_safe()).map(verdict => verdict.winner)
}

pub type Plan {
  pub readonly verdicts: List<Verdict>,
  pub readonly changes: Entries,   // What to write to the defaults, and what to remove from them.
  pub readonly fates: List<Fate>,  // One for each of the product's variants.
}

// Whether every running group sees the same at every path in its experiment's scope, and keeps
// every variant that it's built on.
pub spec fn Plan.spares_running_groups(self, product: Product) -> Bool {
  every experiment in product.experiments {
    if experiment.stage is :running {
      every group in experiment.groups {
        stays_whole(product.variants, @fates, group) and every path: Text {
          if in_scope(experiment.scope, path) {
            seen_after(product, @changes, @fates, group, path) == seen_before(product, group, path)
          }
        }
      }
    }
  }
}

// The defaults change a file at a time. Whichever of them have changed when a cleanup stops, every
// running group sees the same in its scope, and each scope that was accepted still is.
pub proof fn stopping_is_harmless(product: Product, plan: Plan, left: Product) {
  require plan.spares_running_groups(product), identical(left.variants, product.variants)
  require every path: Text {
    default_before(left.defaults, path) == default_before(product.defaults, path)
      or default_before(left.defaults, path) == default_after(product.defaults, plan.changes, path)
  }

  claim every experiment in product.experiments {
    every group in experiment.groups {
      every path: Text {
        if experiment.stage is :running and in_scope(experiment.scope, path) {
          seen_before(left, group, path) == seen_before(product, group, path)
        }
      }
    }
  }

  claim every experiment in product.experiments {
    if experiment.stage is :running
        and experiment.groups.size > 0
        and is_well_scoped(product.defaults, product.variants, experiment) {
      is_well_scoped(left.defaults, product.variants, experiment)
    }
  }

  prove every group: Group {
    if stays_whole(product.variants, plan.fates, group) {
      every path: Text {
        terms.override_after(product.variants, plan.fates, group, path)
          == terms.override_at(product.variants, group, path)
      }
    }
  } by {
    whole_keeps_overrides(product.variants, plan.fates, group)
  }
}

// Whether the winner's group sees a change to the defaults at or below this path, or hides
// something there. A file that a cleanup has begun to write for it is a change.
spec fn edits_at(product: Product, winner: Winner, path: Str) -> Bool {
  any own: Text {
    terms.is_at_or_below(own, path)
      and terms.override_at(product.variants, winner.group, own) is some(entry)
      and (entry is :hidden
        or entry != default_before(product.defaults, own)
        or product.experiments.get(winner.experiment)?.writing.has(own) == true)
  }
}

// Nobody is asked to choose at a path unless two winners both edited it. So those that edited
// different files of a copied folder don't wait for each other.
pub proof fn only_edits_clash(product: Product, plan: Plan) {
  require are_verdicts_on(product, plan.verdicts)
  claim every verdict in plan.verdicts {
    every path in verdict.clashes {
      edits_at(product, verdict.winner, path) and any other in plan.verdicts {
        other.winner.experiment != verdict.winner.experiment
          and edits_at(product, other.winner, path)
      }
    }
  }

  prove every verdict in plan.verdicts {
    every path: Text {
      if verdict.winner.wishes.has(path) or terms.has_folder(verdict.winner.wishes, path) {
        edits_at(product, verdict.winner, path)
      }
    }
  }
}

// A promoted winner only changes a default to an old copy if a person chose those bytes for it.
pub proof fn old_copies_need_a_choice(product: Product, plan: Plan) {
  require are_verdicts_on(product, plan.verdicts)
  claim every verdict in plan.verdicts {
    every path, wish in verdict.winner.wishes {
      if verdict.is_safe()
          and wish != default_before(product.defaults, path)
          and terms.old_copy_at(product.variants, verdict.winner.group, path) is not none {
        product.experiments.get(verdict.winner.experiment) is some(experiment)
          and experiment.restore.get(path) is some(digest)
          and wish == :file(digest)
      }
    }
  }
}

// What the cleanup and its changes to the register rely on.
pub spec fn Plan.is_for(self, product: Product) -> Bool {
  @spares_running_groups(product)
    and are_verdicts_on(product, @verdicts)
    and @fates.size == product.variants.size
    and bases_stay(product.variants, @fates, 0)
    and every verdict in @verdicts {
      verdict.is_safe() or group_stays(@fates, verdict.winner.group)
    }
}

pub fn Plan.new(product: Product) -> Plan {
  // SPEC.md has three rules. First, every group in a running experiment sees exactly the same files
  // and bytes after cleanup.
  claim result.spares_running_groups(product)

  // Second, two winners that change one path differently wait for a person's choice.
  claim every one in result.verdicts {
    every other in result.verdicts {
      if one.winner.experiment != other.winner.experiment and differ(one.winner, other.winner) {
        not one.is_safe()
      }
    }
  }

  // Third, a losing variant stays while a running one inherits from it.
  claim every experiment in product.experiments {
    if experiment.stage is :running {
      every group in experiment.groups { stays_whole(product.variants, result.fates, group) }
    }
  }

  claim are_verdicts_on(product, result.verdicts) and result.is_for(product)

  // A default that was promoted while a test ran is never changed for that test's winner.
  claim every verdict in result.verdicts {
    if verdict.is_safe()
        and product.experiments.get(verdict.winner.experiment) is some(experiment) {
      every path, _ in experiment.overtaken {
        not (verdict.winner.wishes.has(path) and result.changes.has(path))
      }
    }
  }

  // Together, the promoted winners never make one name both a file and a folder.
  claim every path: Text { not misfit_at(product.defaults, result.changes, path) }

  // No winning work is lost: it's all in the defaults afterward, or its variants all stay.
  claim every verdict in result.verdicts {
    if verdict.is_safe() {
      is_granted(product.defaults, result.changes, verdict.winner)
    } else {
      stays_whole(product.variants, result.fates, verdict.winner.group)
    }
  }

  // If a promoted winner hides a path, each file that it sees below that is the hiding variant's
  // own, or an heir's. None is one that it was meant to hide. That's settled when its promotion
  // begins.
  claim every verdict in result.verdicts {
    every path, wish in verdict.winner.wishes {
      every below: Text {
        if verdict.is_safe() and wish is :hidden and lies_below(below, path) {
          is_resumed(product, verdict.winner)
            or not sees_from_under(product, verdict.winner.group, path, below)
        }
      }
    }
  }

  // The defaults only change as a promoted winner asks.
  claim is_asked_for(result.verdicts, result.changes)

  // Every variant that can go does, and each one that stays keeps its base.
  claim are_justified(product, held_back(result.verdicts), result.fates)
  claim bases_stay(product.variants, result.fates, 0)

  verdicts = find_verdicts(product)
  waiting = verdicts.filter(verdict => not verdict.is_safe()).map(verdict => verdict.winner)
  fates = find_fates(product, waiting)
  prove every group: Group {
    if stays_whole(product.variants, fates, group) {
      every path: Text {
        terms.override_after(product.variants, fates, group, path)
          == terms.override_at(product.variants, group, path)
      }
    }
  } by {
    whole_keeps_overrides(product.variants, fates, group)
  }

  changes = safe_changes(product, verdicts)
  prove every verdict in verdicts {
    if verdict.is_safe() { is_granted(product.defaults, changes, verdict.winner) }
  }

  prove every path: Text { not misfit_at(product.defaults, changes, path) } by {
    promotions_fit(product, verdicts, changes, path)
  }

  Plan { verdicts, changes, fates }
}

fn find_verdicts(product: Product) -> List<Verdict> {
  claim are_verdicts_on(product, result)

  winners = find_winners(product)

  // A blocked winner still counts as a rival, or the first to be free would win with nobody asked.
  clashes = find_clashes(winners)
  List.filled_by(winners.size, at => Verdict {
    winner: winners[at],
    blocks: find_blocks(product, winners[at]),
    clashes: clashes[at],
    reversals: find_reversals(product, winners[at]),
    misfits: find_misfits(product, winners[at]),
    hidden_folders: find_hidden_folders(product, winners[at]),
  })
}

fn safe_changes(product: Product, verdicts: [Verdict]) -> Entries {
  claim every path, change in result {
    change != default_before(product.defaults, path) and any verdict in verdicts {
      verdict.is_safe() and verdict.winner.wishes.get(path) == change
    }
  }

  claim every verdict in verdicts {
    if verdict.is_safe() {
      every path, wish in verdict.winner.wishes {
        wish == default_before(product.defaults, path) or result.has(path)
      }
    }
  }

  var changes = Entries()
  for verdict in verdicts {
    if not verdict.is_safe() { continue }
    for path, wish in verdict.winner.wishes {
      if wish != product.default_entry(path) { changes[path] = wish }
    }
  }

  changes
}

// Whether a promoted winner hides this path, or has a file there that isn't a copy.
pub spec fn Plan.promotes(self, path: Str) -> Bool {
  any verdict in @verdicts { verdict.is_safe() and verdict.winner.wishes.has(path) }
}

// The same, of the winner of the experiment with this name.
pub spec fn Plan.promotes_for(self, product: Product, name: Str, path: Str) -> Bool {
  any verdict in @verdicts {
    verdict.is_safe()
      and verdict.winner.wishes.has(path)
      and product.experiments.get(verdict.winner.experiment)?.name == name
  }
}

// Returns each such path, with the name of the last experiment in the register that's promoted
// there.
pub fn Plan.promoters(self, product: Product) -> Map<Text, Text> {
  claim every path: Text { result.has(path) == @promotes(path) }
  claim every path, name in result { @promotes_for(product, name, path) }

  var promoters = Map<Text, Text>()
  for verdict in @verdicts {
    if not verdict.is_safe() { continue }
    name = product.experiments[verdict.winner.experiment].name
    for path, _ in verdict.winner.wishes { promoters[path] = name }
  }

  promoters
}

// Returns the product with the defaults that the cleanup would leave. Retired variants are still
// in it, so that every group keeps its position.
pub fn Plan.outcome(self, take product: Product) -> Product {
  claim identical(result.variants, (old product).variants)
    and identical(result.experiments, (old product).experiments)
  claim every path: Text {
    default_before(result.defaults, path) == default_after((old product).defaults, @changes, path)
  }

  claim every group: Group {
    if stays_whole((old product).variants, @fates, group) {
      every path: Text {
        seen_before(result, group, path) == seen_after(old product, @changes, @fates, group, path)
      }
    }
  } by {
    whole_keeps_overrides((old product).variants, @fates, group)
  }

  product.with_changes(@changes)
}

// Returns every file that the group would see after the cleanup, or none if that retires it.
pub fn Plan.view_after(self, product: Product, group: Group) -> List<Asset>? {
  proved require @fates.size == product.variants.size and bases_stay(product.variants, @fates, 0)
  claim (result is not none) == group_stays(@fates, group)
  claim if result is some(assets) {
    every path: Text {
      listed_at(assets, path) == seen_after(product, @changes, @fates, group, path)
    }
  }

  if group is some(at) and @fates[at] is :retired { return none }
  proof terms.staying_is_whole(product, @fates, group)
  @outcome(product).view(group)
}
