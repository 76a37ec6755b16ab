# Notes

## Rules that must always hold
1. Every group in a running experiment sees exactly the same files and bytes in that experiment's
   scope after a cleanup, even one that's cut short. Without a scope, that's every path.
2. Two winners that change one path differently both wait until a person chooses. If their tests
   overlapped and one is already promoted, the other waits, even if an `apply` was cut short.
3. A variant stays while a running one inherits from it, however distantly.
4. No winning work is lost: a winner is promoted whole, or it waits with all of its folders. An edit
   is only left out by a person's choice, and no `apply` adds to a `leave_out`.
5. Nothing gets into the defaults, or out of them, unless a promoted winner asked for it.
6. A preview changes nothing.
7. Running `apply` again finishes a cleanup that was cut short.
8. A scope only lifts blocks, and has no bearing on clashes or on what a running variant inherits.
   No command accepts one that omits something its running experiment tests, and no cleanup turns an
   accepted scope into a refused one.
9. A winner's copy of a default asks for nothing. It makes nobody wait and never undoes another
   winner's edit, even if its own winner is promoted later or an `apply` is cut short. So if nothing
   else is in their way, edits to different files of one copied folder all go in by one `apply`.
10. Unless a person chooses it, no `apply` brings back an old copy, even after one was cut short.
11. A command that can't keep a replaced file's permissions changes nothing.

## Other rules

### What every command refuses
- An unknown field in the register, and a link, a pipe or a device among the assets. Every other
  file is an asset, so one such as .DS_Store can clash, block and be promoted.
- A variant that both has and hides a path, or that has no folder and hides nothing.
- A variant with no folder, while variants/ has a folder that's neither a variant nor under
  `clearing`. A plain file or a link there doesn't count. Otherwise a folder that the register
  doesn't name is neither read nor changed.
- `leave_out`, `old_copies`, `restore`, `writing` or `promoting` on an experiment that isn't
  finished, and `scope` or `overtaken` on one that's promoted.
- A key of `overtaken` that isn't a valid path. The experiments that it names needn't exist.
- A scope that's empty or has an invalid path. While its experiment runs, it has to cover what the
  groups have or hide through their bases too, and each entry needs such a path or a default at or
  below it. The message names the first invalid path, or else the paths that are omitted and the
  entries with nothing there.
- A `leave_out` entry that isn't a path which the winner has or hides, itself or through a base. So
  a folder's files have to be listed one by one, and a win by `default` can't leave any out.
- A scope is refused before a `leave_out`, and each for the first experiment at fault.

### Blocks and scopes
- A variant in two running experiments is judged for each.
- A scope goes by whole names, so `signup` doesn't cover signup-old/title.txt.
- A finished experiment's scope has no effect, and goes with the promotion. Until then, commands
  keep its order and repeats. `"scope": null` is the same as no scope, and `show --experiment` then
  lists every file that the group sees.

### Winners and clashes
- A winner brings what it inherits from its bases, including copies and old copies. A win by
  `default` asks for nothing, so it clashes with nobody.
- Hiding a path that the defaults don't have is reported as "no change", but it isn't a copy. So it
  can clash, and it's noted in `overtaken`.
- A blocked winner still clashes with its rivals. One that has been promoted doesn't clash with an
  experiment that started later, unless that has an old copy.
- One winner's file clashes with another's folder of the same name. A winner that would put both in
  the defaults waits until its variant hides one of them, or an earlier `apply` has removed it.
- Hiding a folder doesn't change what a group sees. A winner waits if it hides a path, doesn't leave
  that out, and still sees a file below it from the defaults or from a base of the hiding variant,
  even one that it leaves out.
- A winner that hides a path doesn't clash with one that adds a file below it. If both are ready
  they're promoted together, the file goes in, and the first is marked `promoting` meanwhile. If the
  file is promoted earlier, the other winner is held back for hiding a folder.

### Earlier promotions
- A promoted path is noted in `overtaken` unless it's a copy or was left out.
- `overtaken` and `old_copies` name the latest experiment that was promoted at a path, and of
  several at once, the last in the register. A clash shows the old copy's name, if the winner has
  both.
- Old copies are noted on every variant, even a draft in no experiment, just before the defaults
  change. If `apply` stops in between, the notes stay.
- A file is an old copy whenever it has the bytes that were noted, so undoing an edit makes it one
  again. If the default has those bytes again too, it's a plain copy.
- A finished experiment gets its own `old_copies`, for the files that its winner had at that
  `apply`, whether or not `leave_out` listed them. Any winner of it with those bytes leaves them out
  unasked. One that wants anything else there but the present default waits for a choice.

### Choices
- A choice takes the path from the winners that disagree there, along with their files below it if
  it's to be a file. If it's to be a folder, each that wanted a file there also loses the paths that
  it hides below, so the folder keeps its files. A choice takes no copy.
- Choosing an experiment removes the path from its `overtaken` and `old_copies`. If its winner has
  an old copy there, `restore` records that just this experiment may bring back just those bytes.
  That lapses if `apply` promotes something else there first.
- Choosing `default` takes the path from every winner that would change it, even one that's free to
  go ahead. Where the defaults have a folder, that's choosing a folder. It's refused where the
  report has no `default` line. If a finished experiment is named `default`, the name means that
  experiment.

### The cleanup
- `apply` makes a fresh plan, and prints it. The defaults change a file at a time, so people who are
  in no experiment may see part of a winner until it ends, or until an interrupted one is run again.
- Losers are retired even while their experiment's winner waits.
- A file under `writing` still clashes, and is still noted in `overtaken`. `writing` and `promoting`
  go when the winner is promoted. The next `apply` also removes `clearing` and .expfold-staging.
- A new default never overwrites a file. If its name turns out to be taken, `apply` stops there with
  an error, and keeps every variant.
- Where winners agree on a file, just one of theirs is read, so an edit to another's goes unnoticed.
- A replaced default keeps its permissions, and so does every folder that stays. A new one gets the
  usual ones. A folder above a promoted path is removed if it's left empty, even if it was before.
- A replaced file's group may change only if there's no ACL and the group has the same rights as
  everyone else, as in modes 644 and 600. A colleague is taken to be in their file's group. So that
  file only stops a command if it's closed to others and its group has fewer rights than its owner,
  as in mode 640.

### The report
- A reason or a refused scope names the first three paths in sorted order, and counts the rest. So
  does "Running groups afterward" for a scope's entries, each once, even if one lies below another.
- Under a clashing path there's one `default` line for each promotion that its winners would undo,
  in sorted order.
- Under "Blocking tests", a winner counts once for an experiment, however many of its groups block
  it. Those that block most come first, with ties in the register's order.
