# Notes

## Rules that must always hold
1. Every group in a running experiment sees exactly the same files and bytes in that experiment's
   scope after cleanup. Without a scope, that's every path.
2. Two winners that change one path differently both wait until a person chooses. If their tests
   overlapped and one is already promoted, the other waits, even if an `apply` was cut short.
3. A variant stays while a running one inherits from it, however distantly.
4. No winning work is lost: a winner is promoted whole, or it waits with all of its folders.
5. Nothing gets into the defaults, or out of them, unless a promoted winner asked for it.
6. A preview changes nothing.
7. A cleanup that's cut short disturbs no running group, and running it again finishes it.
8. No command accepts a scope that leaves out something its running experiment tests, and no cleanup
   turns an accepted scope into a refused one.
9. A scope only lifts blocks. It never lets a clash through, or retires a variant that a running one
   inherits from.
10. A winner's copy of a default file asks for nothing. It makes nobody wait, and never undoes
    another winner's edit, even if its own winner is promoted later or an `apply` is cut short.
11. If two winners edited different files of one copied folder, and nothing else is in their way,
    one `apply` puts both edits in the defaults.
12. Unless a person chooses it, no `apply` brings back an old copy, even after one was cut short.
13. A winner's edit is only left out by a person's choice, and no `apply` adds to a `leave_out`.
14. A command that can't keep a replaced file's permissions changes nothing.

## Other rules
- A running group sees every default file in its experiment's scope that it doesn't override or
  hide. So a plain control group blocks every winner that would change the defaults there, and with
  no scope, even on an unrelated page. A variant in two running experiments is judged for each.
- A finished experiment's scope has no effect, though it has to be a list of valid paths that isn't
  empty. Commands keep a scope's order and repeats. `"scope": null` is the same as no scope.
- A refused scope's message is about the first experiment at fault. It names the first invalid path,
  or else the paths left out and the entries with nothing there, cut short as in a reason.
- A refused `leave_out` is reported after any refused scope, and for the first experiment at fault.
  A win by `default` has no paths, so it can't leave any out.
- `show --experiment` lists every file that the group sees if that experiment has no scope.
- Under "Running groups afterward", a scope's entries appear once each, sorted and cut short as in a
  reason. One that lies below another is still named.
- Under "Blocking tests", a winner counts once for an experiment, however many of its groups block
  it. Those that block most come first, with ties in the register's order.
- A winner's file is a copy if its group sees the same bytes there as the defaults now have. Hiding
  a path that the defaults don't have isn't a copy, so it can still clash.
- An experiment only leaves an old copy out unasked if the winner that it had at that `apply` had
  the file, whether or not `leave_out` listed it. That goes by the bytes, so another winner with the
  same ones leaves them out too. Choosing the experiment at that path ends it.
- Old copies are noted just before the defaults change. If `apply` stops in between, the notes stay,
  so an edit to such a file in a finished experiment's winner still waits for a choice.
- A file is an old copy whenever it has the bytes that were noted, so undoing an edit makes it one
  again. If the default has those bytes again too, it's a plain copy.
- An old copy's clash names the latest experiment that was promoted at that path, counted as for
  `overtaken`. That name is shown in place of the one in `overtaken`, if the winner has both.
- Choosing an old copy only lets that experiment bring back those bytes. The choice lapses if
  `apply` promotes something else there first.
- An experiment's `old_copies` and `restore` are refused unless it's finished.
- Before `apply` changes the defaults, it lists the files that it will write for each winner under
  `writing`. Those are never copies, so after an interruption they still clash and are still noted
  in `overtaken`. The list goes when the winner is promoted, and is refused unless it's finished.
- A winner brings what it inherits from its bases. A win by `default` asks for nothing, so it
  clashes with nobody.
- A blocked winner still clashes with its rivals. One that has already been promoted only clashes
  through `overtaken`, so not with an experiment that started after its promotion.
- A promoted path is noted in `overtaken` unless it's a copy or was left out, so hiding a path with
  nothing there is noted. A later promotion replaces the name, and of several at once, the last in
  the register is named.
- `overtaken` is only allowed on running and finished experiments, and its keys have to be valid
  paths. The experiments that it names needn't exist.
- Under a path, the report has one `default` line for each promotion that the clashing winners would
  undo there, in sorted order.
- Choosing `default` is refused where the report has no `default` line. If a finished experiment
  is named `default`, the name means that experiment.
- Choosing `default` takes the path from every finished experiment's winner that would change it,
  even one that's free to go ahead. It takes nothing below that path, unless the defaults have a
  folder there. That's then choosing a folder.
- A winner that hides a path doesn't clash with one that adds a file below it. If both are ready
  they're promoted together, and the file goes in. If the file is promoted first, the other winner
  is held back for hiding a folder.
- One winner's file clashes with another's folder of the same name. A winner that would put a file
  and a folder of one name in the defaults waits until its variant hides one of them, or an earlier
  `apply` has removed it.
- A choice only takes the disputed path from the winners that disagree there, along with their files
  below it if it's to be a file. If it's to be a folder, each that wanted a file there also loses
  the paths that it hides below. A choice takes no copy, and the rest of each winner is promoted.
- Hiding a folder doesn't change what a group sees. A winner waits if it hides a path, doesn't leave
  that out, and still sees a file below it from the defaults or from a base of the hiding variant,
  even one that it leaves out. Hiding a path with nothing at or below it is "no change".
- Losers are retired even while their experiment's winner waits.
- A variant that's in no experiment stays, along with its bases. A folder in variants/ that the
  register doesn't name is neither read nor changed.
- A variant has to have a folder, unless it hides something. It can't both have and hide a path.
- Every command refuses a product in which a variant has no folder while variants/ has a folder
  that's neither a variant nor under `clearing`. A plain file or a link there doesn't count.
- An unknown field in the register is refused, and so is a link, a pipe or a device among the
  assets.
- Every file is an asset, so one such as .DS_Store can clash, block and be promoted.
- Paths are compared byte for byte, and two that differ only in case aren't refused.
- A new default never overwrites a file. If its name turns out to be taken, as by another spelling,
  `apply` stops there with an error, and keeps every variant.
- A replaced default keeps its permissions, and so does every folder that stays. A new one gets the
  usual ones, and doesn't take a setgid folder's group. A folder above a promoted path is removed if
  it's left empty, even if it was empty before.
- A command that can't keep the permissions of a default that it replaces, or of the register, stops
  before it changes anything. The group may change only if there's no ACL and it has the same rights
  as everyone else, as in modes 644 and 600. A colleague is taken to be in their file's group. So
  that file becomes the user's, unless it's closed to others and its group has fewer rights than its
  owner, as in mode 640. That stops too.
- Retired variants are deleted, and not moved aside.
- `apply` makes a fresh plan, and prints it. The defaults change a file at a time, so people who are
  in no experiment may see part of a winner until it ends, or until an interrupted one is run again.
- An interrupted run may leave `clearing` in the register, and .expfold-staging beside it. The next
  `apply` removes both.
- A winner may be promoted along with another that adds a file below a path that it hides. `apply`
  first marks its experiment `"promoting": true`, so that after an interruption it isn't held back
  for hiding that folder. The mark goes when it's promoted.
- Runs on one product take turns. An edit by hand during `apply` is only noticed if it's to the
  register, or to a winner's file that has yet to be copied. Where winners agree on a file, just one
  of theirs is copied.
