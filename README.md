# expfold

expfold is for a team that tests its sign-up text and pictures on different groups of people. When
experiments finish, it makes the winning files the ones that everybody gets, and deletes the losers.
It holds back any winner that would change what a running experiment's people see.

## What it works on

A *product* is a folder with three things in it:

    default/            the defaults, which are the files that people normally get
    variants/NAME/      each variant's files, which replace defaults or add to them
    experiments.json    the register, which lists the variants and the experiments

You write the register, and the commands keep it up to date:

```json
{
  "variants": {
    "short": {},
    "long": {},
    "long-green": {"base": "long", "hides": ["legal.txt"]}
  },
  "experiments": {
    "headline": {"status": "finished", "groups": ["short", "long"], "winner": "short"},
    "color": {"status": "running", "groups": ["default", "long-green"]}
  }
}
```

A variant can be built on another, its `base`, and can list files that it `hides`. Each of an
experiment's `groups` is named after the variant that its people see, and `default` is a control
group. At each path a group gets what its variant has or hides, or else what the base does, and so
on down to the defaults. When an experiment ends, set its `status` to `finished` and name its
`winner`, which is `default` if nothing won.

A *cleanup* then does two things. It *promotes* each winner that's safe, by making its changes to
the defaults. It also *retires* the variants that are no longer needed, by deleting them for good,
so keep your product in version control.

## A first cleanup

From this project's folder, build the program with `stet build -o tmp/expfold`. Then copy the demo
product, and ask what a cleanup would do. A preview changes nothing.

```console
$ cp -R demo tmp/shop
$ tmp/expfold preview tmp/shop
Safe promotions
  headline, won by short
    replace   title.txt

Clashing winners
  hero.svg
    spring, won by cats, has the file 67df1325af8b
    summer, won by dogs, has the file 41d5a647c58b
  To settle one, run: expfold choose PRODUCT PATH EXPERIMENT

Held back
  spring, won by cats
    waits for a choice at hero.svg
  summer, won by dogs
    waits for a choice at hero.svg
  button, won by start
    blocked by color: its group long would see a change to button.txt
    blocked by color: its group long-green would see a change to button.txt

Blocking tests
  color blocks 1 winner, 1 by itself, and has no scope

Variants
  keep   cats: it won spring, and is held back
  keep   dogs: it won summer, and is held back
  keep   long-green: it's running in color
  keep   long: it's running in color
  keep   start: it won button, and is held back
  retire plain
  retire short

Running groups afterward
  color: long on default sees the same 4 files
  color: long-green on long on default sees the same 4 files

Preview only. Applying it would leave 1 winner promoted, 3 held back, 2 variants retired.
```

`short` is safe to promote. `cats` and `dogs` *clash*, which means that they want different things
at one path, so both wait for you to choose. `start` is *blocked*, because the running experiment
`color` would see its button. "By itself" counts the winners that wait for nothing else.

Settle the clash by naming the experiment that should have its way, and then do the cleanup:

```console
$ tmp/expfold choose tmp/shop hero.svg spring
Recorded: the winner of spring has its way at hero.svg.
$ tmp/expfold apply tmp/shop
Safe promotions
  headline, won by short
    replace   title.txt
  spring, won by cats
    replace   hero.svg
  summer, won by dogs
    leave out hero.svg

Held back
  button, won by start
    blocked by color: its group long would see a change to button.txt
    blocked by color: its group long-green would see a change to button.txt

Blocking tests
  color blocks 1 winner, 1 by itself, and has no scope

Variants
  keep   long-green: it's running in color
  keep   long: it's running in color
  keep   start: it won button, and is held back
  retire cats
  retire dogs
  retire plain
  retire short

Running groups afterward
  color: long on default sees the same 4 files
  color: long-green on long on default sees the same 4 files

Done: 3 winners promoted, 1 held back, 4 variants retired.
```

`start` will go ahead in a cleanup after `color` has finished. In the register, an experiment whose
winner is in gets the status `promoted`, and is dropped with its last variant.

To list the files that a group sees, each with the start of its SHA-256, use `show`. Add `--after`
for what it would see after a cleanup.

```console
$ tmp/expfold show tmp/shop long-green
25704f802a26  button.css  (from long-green)
4d97a1f34f99  button.txt  (from default)
1b147e8161b2  hero.svg  (from long)
d49dc5fddbc5  title.txt  (from long)
```

The exit code is 0 on success, even if winners are held back. It's 1 if the product or the request
is refused or a file can't be read or written, 2 for a wrong command line, and 3 if the work was
done but its report couldn't be printed.

## Everyday use

**Choices.** `choose` adds the path to a list named `leave_out` in each experiment that lost it, and
the rest of those winners can still be promoted. To undo a choice, remove the path from that list.

**Scopes.** A running experiment with a control group blocks changes to every page. To avoid that,
give it a *scope*, which lists the files and folders that its people are shown:

```json
"color": {"status": "running", "groups": ["default", "green"], "scope": ["signup", "logo.svg"]}
```

It then only blocks changes at or below those paths. The scope has to cover all that its groups have
or hide, and there are no wildcards. **The program can't know what a page loads, so list the shared
files too,** such as logos, styles and fonts. One that you omit can change in the middle of the
experiment, with no warning. To check a scope, add `--experiment color` to `show`, which then lists
just the files in it.

**Copies.** You can start a variant by copying a page's whole folder. A winner's file with the same
bytes as the default is a *copy*. It asks for nothing, and is reported as `no change`. So if two
winners edited different files of one folder, one cleanup puts both edits in.

## Rarer cases

**A winner would undo an earlier promotion.** That's reported as a clash with `default`. Choose the
experiment to let its winner in, or choose `default` to keep what's there. It comes up in two ways:

- An experiment is *overtaken* if a path that it tests is promoted while it runs. `apply` notes that
  in its `overtaken`, and its winner has to wait if it wants something else there.
- A variant's copy becomes an *old copy* when a cleanup replaces or removes that default. `apply`
  notes it in the variant's `old_copies`, and a winner that would bring it back has to wait. But if
  the experiment had already finished by then, the untouched file is just left out. A later edit to
  it waits for a choice.

**A winner doesn't fit.** It waits if the defaults would need a file and a folder of one name. It
also waits if it hides a folder that has files in it, since `hides` has to list the files.

**`apply` is interrupted.** Run it again. Meanwhile the register may have three *marks* for the next
run, which you should leave alone. `writing` lists the files that were going in, so that they aren't
taken for copies. `promoting` says that a winner had already passed the check on hidden folders.
`clearing` lists the retired variants that are still to be deleted.

**A file can't keep its permissions.** If a default or the register would lose them by being
replaced, the command names it and changes nothing. That happens with mode 640 and a group that you
aren't in.

NOTES.md has the finer rules.

## Limits

- **Edits during `apply`.** It only notices an edit to the register, or to a winner's file that it
  has yet to read for promotion. A file that's added to a winner meanwhile is deleted with it.
- **Old files that `apply` didn't see.** If a default is changed by hand, or a variant is registered
  after `apply` changed it, the old file counts as an edit. So register a draft when you copy it.
- **A misnamed variants/.** If every variant hides something, this goes unnoticed. What a winner
  hides is then removed from the defaults, and its files don't go in.
- **A name under `clearing`.** The next `apply` deletes even a new folder of that name in variants/.
- **Previews that overlap.** Commands on one product take turns, but previews can run together. A
  steady stream of them keeps `apply` and `choose` waiting.
- **Case.** Paths are compared byte for byte, so spell each one way. On a disk that ignores case,
  the preview misses a clash between Hero.svg and hero.svg. `apply` puts the first in, stops at the
  second, and keeps every variant. Nor does the scope `signup` block a new Signup/hint.txt.
- **A file and a folder that `choose` can't settle.** Two cases take an edit by hand. If a winner
  hides the file `faq` and adds faq/1.txt, choosing `default` at `faq` leaves it needing both. And
  the scope `faq/1.txt` doesn't block a new file named `faq`, which is then in the way of that
  experiment's own faq/1.txt. The scope `faq` prevents that.
- **A new default's permissions.** It takes neither a setgid folder's group nor its folder's default
  ACL. If you rely on those, set them after `apply`.
- **A colleague's file.** Unless you're root, a file that you replace becomes yours. With a mode
  such as 660, its old owner then has to be in its group to read it, which isn't checked.
- **Registers from earlier builds.** Promotions from before `overtaken` existed aren't noted, so add
  those by hand. A build from before `old_copies` can't open a register that has them. It put old
  copies in `leave_out`, so if you remove such an entry, update or delete the file too. If a build
  from before `writing` was interrupted, finish that cleanup with the same build.

## What's proved

The proofs hold for every product. They compare files by SHA-256 and paths byte for byte, and only
know of the old copies that the register notes. They don't rule out a crash.

**The plan,** which `preview` prints and `apply` carries out:

- Every running group sees the same files in its experiment's scope afterward, even if the cleanup
  stops partway. Its variant and all of that one's bases stay.
- Two winners that want different things at one path are both held back. They only clash if both
  edit, add or hide something at or below it.
- A winner asks for just what its group has or hides, apart from its copies and what's left out. It
  gets all of that, or it's held back and keeps its variant and its bases.
- A winner is held back exactly when it clashes, is blocked, would undo an earlier promotion without
  a choice, or doesn't fit. The plan names just the paths and groups at fault. After an
  interruption, the marks have the effects that are described above.
- The defaults only change as a promoted winner asks, and never come to need a file and a folder of
  one name.
- A variant stays exactly when it's running, is a winner that's held back, is in no experiment, or
  is the base of one that stays.

**The register** that a command works out, short of writing it as JSON:

- A cleanup drops just the retired variants, and never leaves a promoted winner to be promoted
  again. A waiting experiment keeps its winner, its scope and its `leave_out`.
- A cleanup's only change to a running experiment is to note each path at which it's overtaken.
- A cleanup notes just the files that become old copies, and does so before the defaults change.
- If a cleanup is interrupted, its winners ask for nothing new in the next one, and those that it
  was promoting ask for all that they did. This doesn't cover an experiment that ends in between.
- A choice only adds to the `leave_out` of the winners that lost it. They lose nothing but that path
  and, where a file meets a folder, paths below it. What they have left doesn't clash there with a
  chosen winner. The only other change is to let that winner undo an earlier promotion at the path.
- A product is refused if a running scope omits something that's tested or has an entry with nothing
  there, or if a `leave_out` has a path that its winner doesn't. Those checks refuse nothing else,
  and no cleanup empties a scope's entry. Every register that's saved is valid in itself.

**What's shown,** short of the printed text:

- `show` works from just the files that the group sees, or would see.
- The report only says that a group "sees the same" if it does, and its count of files is right. So
  are the counts and the order under "Blocking tests".

**The disk.** These limit what's done, and don't show that it all gets done. They leave out saving
the register, the temporary files in .expfold-staging, and removing empty folders.

- `preview` and `show` only read and lock files. `choose` only opens the product and saves its
  register.
- `apply` only removes or replaces a default that the plan changes, and only overwrites one that it
  read. It first gets the new files ready and saves the marks on their winners. It records the
  promotions afterward.
- It only deletes a variant's folder once the saved register has retired that variant.

## What's only tested

Three things are checked on every run. A register's JSON is read back before it's saved, and each
path that's noted in `overtaken` has to be valid. Before the defaults change, the register and the
files that are going in have to be as they were when the plan was made.

The rest is only tested:

- Reading the JSON and the folders, which names and paths are allowed, and refusing a misnamed
  folder.
- Finding the experiment, group or scope that a command names, and when a choice is refused.
- The report's text, including which promotion a clash names.
- That the right bytes and register reach the disk, that the next command accepts them, and that
  files and folders keep their permissions.
- Taking turns, and recovering from a crash.
- Anything that spans several commands. That includes when a choice for an old copy lapses, that
  experiments which overlapped never undo each other, and that no old copy comes back and no edit is
  left out without a choice.

The tests compare random products with a plain model, through histories of choices, cleanups and new
experiments. They simulate kills, power cuts, failing disks, other users and two runs at once. The
scripts in test/ run the built program on a real disk, with large products and the example above.

To check it all, run `stet prove --thorough` and then `stet test --thorough --scripts`.
