# expfold

Folds the winners of finished experiments into a product's default assets and clears the losers. It
holds back any winner that would change what a running test sees.

    stet build -o tmp/expfold

    cp -R demo tmp/shop
    tmp/expfold preview tmp/shop                  # what would happen; changes nothing
    tmp/expfold show tmp/shop long-green --after  # the files that one group would then see
    tmp/expfold choose tmp/shop hero.svg spring   # settle a clash in favor of an experiment
    tmp/expfold apply tmp/shop                    # do it

The preview begins:

    Safe promotions
      headline, won by short
        replace   title.txt

    Clashing winners
      hero.svg
        spring, won by cats, has the file 67df1325af8b
        summer, won by dogs, has the file 41d5a647c58b
      To settle one, run: expfold choose PRODUCT PATH EXPERIMENT

    Held back
      spring, won by cats
        waits for a choice at hero.svg
      summer, won by dogs
        waits for a choice at hero.svg
      button, won by start
        blocked by color: its group long would see a change to button.txt
        blocked by color: its group long-green would see a change to button.txt

    Blocking tests
      color blocks 1 winner, 1 by itself, and has no scope

"By itself" counts the winners that no other test blocks, and that have no other reason to wait. The
preview goes on to say which variants are retired, why each of the others stays, and what the
running groups see afterward. `apply` deletes retired variants for good, so keep the product in
version control. If it's interrupted, run it again.

The exit code is 0 on success, even if winners are held back. It's 1 if the product or the request
is refused or a file can't be read or written, 2 for a wrong command line, and 3 if the work was
done but its report couldn't be printed.

A replaced default keeps its permissions, and so does the register. If one can't, as when it has
mode 640 and a group that you aren't in, the command names it, changes nothing and exits with 1.

## A product's folder

    default/            the default assets
    variants/NAME/      each variant's files, which override the defaults or add to them
    experiments.json    the register

```json
{
  "variants": {
    "short": {},
    "long": {},
    "long-green": {"base": "long", "hides": ["legal.txt"]}
  },
  "experiments": {
    "headline": {"status": "finished", "groups": ["short", "long"], "winner": "short"},
    "color": {"status": "running", "groups": ["default", "long-green"]}
  }
}
```

A group is named after the variant that it sees, and `default` is a control group. At each path it
gets what its variant has or hides there, or else what that one's `base` does, and so on down to the
defaults. `hides` lists files, and not folders: a winner that hides a folder is held back until it
lists the files in it. If nothing won, the `winner` is `default`.

A variant that only hides files needs no folder. But then variants/ can't have a folder that the
register doesn't name, since that may be the variant's own, misspelled.

The commands rewrite the register. `choose` adds the path to the `leave_out` of the winners that
lost it, and removing it there undoes the choice. If you choose a folder over a file, a winner that
wanted the file also loses the paths that it hides below there, so the folder keeps its files. Every
command refuses a `leave_out` entry that isn't a path which that winner has or hides, itself or
through a base, so list a folder's files one by one.

`apply` drops retired variants, and marks an experiment `promoted` once its winner is in. The
experiment is dropped with its last variant. An interrupted `apply` may leave `clearing`,
`promoting` or `writing` in the register, for the next to finish.

A test that's running may have or hide a path that's promoted. `apply` then notes on it which
experiment that was, as in `"overtaken": {"title.txt": "headline"}`. If its winner wants something
other than the present default there, that's a clash:

    title.txt
      color, won by green, has the file 5f0aa2c493d9
      default, from headline, has the file c45a07cddcc7

Choosing `color` removes the path from its `overtaken`. To keep what's there, run
`expfold choose PRODUCT title.txt default`.

## Copies

You can start a variant by copying a page's whole folder. A winner's file that has the same bytes as
the default at that path is a *copy*, whether it's the variant's own or comes from a base. A copy
asks for nothing. It's listed as `no change`, clashes with nobody, and isn't noted in `overtaken`.
So if two winners edited different files of one folder, one `apply` puts both edits in.

A variant's file is an *old copy* if it matched a default when `apply` replaced or removed that, and
hasn't changed since. `apply` notes it in the variant's `old_copies`, even if that's a draft in no
experiment. A winner that would bring one back, its own or a base's, waits for a choice, as it does
where it's overtaken. Choosing `default` leaves the file out. Choosing the winner lets it in, and is
recorded in that experiment's `restore`.

An experiment that was already finished at that `apply` isn't asked. Its winner's file goes in the
experiment's own `old_copies`, and is reported as `leave out`. If you then edit it or name another
winner, and that wants anything else there but the present default, it waits for a choice.

## Scopes

A running test with a control group blocks changes to every page, unless it has a scope. That lists
the files and folders that its people are shown:

```json
"color": {
  "status": "running",
  "groups": ["default", "green"],
  "scope": ["signup", "shared/logo.svg"]
}
```

It then only blocks a winner that would add, replace or remove a file there. A path is in scope if
it's an entry or lies below one, so `signup` doesn't cover signup-old/title.txt. There are no
wildcards. Once the experiment has finished its scope has no effect, and it goes with the promotion.

**The program can't know what a page loads, so list the shared files too,** such as logos, styles
and fonts. One that you leave out can change in the middle of the test, with no warning. To check a
scope, list what a group sees in it, with or without `--after`:

    expfold show PRODUCT green --experiment color

Every command refuses a scope that's empty, has an invalid path or is on a promoted experiment. A
running experiment's scope also has to cover every path that its groups have or hide, themselves or
through a base, and each entry needs such a path or a default file at or below it.

## Limits

- **Case.** Paths are compared byte for byte, so on a disk that ignores case, spell each one way.
  There the preview misses a clash between Hero.svg and hero.svg. `apply` stops when it finds the
  name taken, with the first winner's file already in the defaults, and keeps every variant. The
  scope `signup` doesn't block a new Signup/hint.txt, though such a disk puts it in that folder.
- **A new file above a scope's entry.** With the scope `faq/1.txt`, a winner's new file named `faq`
  is out of scope, so it's promoted. If that test's winner has faq/1.txt, it later waits for needing
  a file and a folder of one name, which `choose` can't settle. The scope `faq` prevents it.
- **Old files that `apply` didn't see.** If a default is changed by hand, or a variant is only
  registered after `apply` changed it, the old file counts as an edit and can be promoted. So
  register a draft as soon as you copy it.
- **Copies that an earlier build left out.** It put them in `leave_out`, where they now count as
  choices, and noted no old copies. If you remove such an entry, update or delete the file too. Nor
  can that build open a register that has `old_copies`.
- **Edits during `apply`.** It only notices an edit to the register, or to a winner's file that it
  has yet to copy. A file that's added to a winner meanwhile is deleted with it, without a word.
- **A colleague's file.** Unless you're root, a file that you replace becomes yours. With a mode
  such as 660, its old owner then has to be in its group to read it, which isn't checked.
- **A new default's permissions.** It's made beside the register, so it takes neither a setgid
  folder's group nor its folder's default ACL. If you rely on those, set them after `apply`.
- **A misnamed variants/.** If every variant hides something, that goes unnoticed. A winner's hidden
  paths are then removed from the defaults, and its files don't go in.
- **A name under `clearing`.** If an interrupted `apply` left a name there, the next one deletes any
  new folder of that name in variants/.
- **Previews that overlap.** Commands on one product take turns, but previews can share one. A steady
  stream of them keeps `apply` and `choose` waiting.
- **Choosing `default` over a new folder.** If a winner hides the file `faq` and adds faq/1.txt,
  choosing `default` at `faq` leaves it needing a file and a folder of one name. That takes an edit
  by hand.
- **Older promotions.** One that was made before `overtaken` existed isn't noted anywhere. To guard
  it, add the entry by hand. If an `apply` was cut short before `writing` existed, finish it with
  that build, since this one takes the files that it wrote for copies.

## What's proved, and what's tested

The proofs hold for every product, and compare files by their SHA-256. They compare paths byte for
byte, so they miss two spellings of one name on a disk that ignores case. They're about calls that
return, so they don't rule out a crash.

They also take the files and the register as they are now. A file is only an old copy if the
register says so, so they don't rule out the old files that `apply` didn't see, under "Limits".

**Proved of scopes.** The check on running experiments' scopes passes exactly when each covers all
that its groups have or hide, and has something at or below every entry. No product is opened
without passing it.

**Proved of `leave_out`.** Its check passes exactly when each entry is a path that the winner has or
hides. No product is opened without passing it. That no command writes an entry which is then
refused is only tested.

**Proved of the plan,** which `preview` prints and `apply` carries out. It's made from just the
register's variants and experiments, and the files that were read.

- Every running group sees the same file, or none, at every path in its experiment's scope after the
  planned cleanup. Its variant stays, and so does every variant that this is built on.
- It also sees the same there if the cleanup stops partway. Finished or not, a cleanup leaves
  something at or below each entry of a running experiment's scope.
- A winner asks for just what its group has or hides, apart from its copies, the paths in its
  `leave_out`, and the files that still have the bytes in its experiment's `old_copies`. A file
  that's listed under `writing` isn't a copy.
- Two winners that ask for different things at one path are both held back. That includes a file
  against a folder. They only clash if both edit, add or hide something at or below that path.
- A winner is held back exactly when one of these is true, and the plan names just the paths and
  groups that make it so:
  - It has such a clash.
  - It would change a default at a path in its experiment's `overtaken` or `old_copies`.
  - It would change a default to an old copy, its own or a base's, whose bytes aren't in `restore`.
  - It would change what a running group sees in its scope. No other reason depends on a scope.
  - It would need a file and a folder of one name.
  - It hides a folder, but still sees a file in it from the defaults or from a base of the hiding
    variant. This is skipped for a winner that's marked `promoting`.
- The files that a promoted winner asks for are all in the defaults afterward, and those that it
  asks to hide are gone. A winner that's held back keeps its variant and all its bases.
- The defaults only change as a promoted winner asks, and never come to need a file and a folder of
  one name.
- A variant stays exactly when it's running, is a winner that's held back, is in no experiment, or
  is the base of one that stays. The plan's reason for keeping it is true.

**Proved of the register** that each command works out. These stop short of its JSON.

- In a running experiment, a cleanup changes nothing but `overtaken`. There it notes just the
  promoted paths that a group has or hides, each with an experiment that was promoted at that path.
  A copy doesn't count as promoted.
- It drops just the retired variants, and adds just those to `clearing`. Every other variant keeps
  its base, its hides and its experiments.
- A promoted winner's experiment is marked `promoted`, or dropped. One that waits keeps its winner,
  its scope, its `overtaken` and its `leave_out`. Only one that's being promoted gets marked
  `promoting`.
- Both before and after the defaults change, each variant's `old_copies` gains just its files that
  match a default which changes, and each finished experiment's gains just its winner's copies of
  those. No path that was noted is dropped.
- If `apply` stops while it's changing the defaults, the winners that it planned with ask for
  nothing new in the next run. Those that it was promoting still ask for all that they did. This
  doesn't cover a test that finishes in between.
- Choosing a winner removes the path from its experiment's `overtaken` and `old_copies`, and puts
  any old copy that it has there in `restore`. Otherwise it only adds to the `leave_out` of the
  winners that disagree at that path. It adds the path itself, and the files that they ask for below
  it if it's to be a file. If it's to be a folder, it adds what those that wanted a file hide below
  it. What they have left doesn't clash there with the chosen winner.
- Choosing `default` only adds to the `leave_out` of the winners that would change the path. It adds
  the path, and if the defaults have a folder there, what those that wanted a file hide below it.
- Every register that's saved passes the checks on a register's own contents. That it still
  matches the folders in variants/ is only tested.

**Proved of what's shown.** These stop short of the printed text.

- The list of files behind `show` is just what the group sees, or with `--after` what it would see.
  Cutting that down to a scope keeps just the files in it.
- The report can only say that a group "sees the same" if it does in its experiment's scope, and its
  count of the files there is right.
- The list behind "Blocking tests" has each experiment that blocks a winner once, with the right two
  counts, and in the right order.

**Proved of the disk.** These limit what's done, and don't show that it all gets done. They leave
out the code that saves the register, handles the temporary files in .expfold-staging, or removes
empty folders.

- `apply` only removes or replaces a default file that the plan changes. Before that, the steps that
  prepare the new files and save `promoting`, `writing` and `old_copies` have to succeed. It saves
  the rest of the register afterward.
- It only overwrites a default at a path where it read one.
- It only removes a variant's folder after saving the register, and only if that has the name under
  `clearing` and not among its variants.
- `preview` and `show` do nothing to files but read and lock them. `choose` only opens the product
  and saves its register.

**Checked at run time.** Each register's JSON is read back before it's saved. Before `apply` changes
the defaults, it checks that the register and the files that it will put there haven't changed since
it made the plan. It doesn't check a winner's copies again, or the defaults that it replaces. Each
path that it notes in `overtaken` has to be valid.

**Only tested:** reading the JSON and the folders, which names and paths are allowed, refusing a
misnamed folder, finding the experiment or group that a command names, when a choice is refused,
which promotion a clash names, when `restore` lapses, the report's text, that the right bytes and
register reach the disk, that files and folders keep their permissions or else the command stops,
and taking turns and recovering from a crash. So is that `show --experiment` uses that experiment's
scope. Each proof is about one command, so it's also only tested that, over several cleanups,
experiments which overlapped never undo each other, no old copy comes back without a choice, and no
edit is left out without one.

The tests compare random products with a plain model, through histories of choices, cleanups and new
experiments, with and without scopes. They also simulate kills, power cuts, failing disks and two
runs at once, and run the built program on a real disk, with hundreds of winners and a hundred
scoped tests too. Users other than root are only tried on a simulated disk.
