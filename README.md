# expfold

Folds the winners of finished experiments into a product's default assets and clears the losers. It
holds back any winner that would change what a running test sees.

    stet build -o tmp/expfold

    cp -R demo tmp/shop
    tmp/expfold preview tmp/shop                  # what would happen; changes nothing
    tmp/expfold show tmp/shop long-green --after  # the files that one group would then see
    tmp/expfold choose tmp/shop hero.svg spring   # settle a clash in favor of an experiment
    tmp/expfold apply tmp/shop                    # do it

The preview begins:

    Safe promotions
      headline, won by short
        replace   title.txt

    Clashing winners
      hero.svg
        spring, won by cats, has the file 67df1325af8b
        summer, won by dogs, has the file 41d5a647c58b
      To settle one, run: expfold choose PRODUCT PATH EXPERIMENT

    Held back
      spring, won by cats
        waits for a choice at hero.svg
      summer, won by dogs
        waits for a choice at hero.svg
      button, won by start
        blocked by color: its group long would see a change to button.txt
        blocked by color: its group long-green would see a change to button.txt

It goes on to say which variants are retired, why each of the others stays, and what the running
groups see afterward. `apply` deletes retired variants for good, so keep the product in version
control. If it's interrupted, run it again.

The exit code is 0 on success, even if winners are held back. It's 1 if the product or the request
is refused or a file can't be read or written, 2 for a wrong command line, and 3 if the work was
done but its report couldn't be printed.

## A product's folder

    default/            the default assets
    variants/NAME/      each variant's files, which override the defaults or add to them
    experiments.json    the register

```json
{
  "variants": {
    "short": {},
    "long": {},
    "long-green": {"base": "long", "hides": ["legal.txt"]}
  },
  "experiments": {
    "headline": {"status": "finished", "groups": ["short", "long"], "winner": "short"},
    "color": {"status": "running", "groups": ["default", "long-green"]}
  }
}
```

A group is named after the variant that it sees, and `default` is a control group. At each path it
gets what its variant has or hides there, or else what that one's `base` does, and so on down to the
defaults. `hides` lists files, and not folders. If nothing won, the `winner` is `default`.

The commands rewrite the register. `choose` adds the path to the `leave_out` of the winners that
lost it, and removing it there undoes the choice. `apply` drops retired variants, and marks an
experiment `promoted` once its winner is in. The experiment is dropped with its last variant.

## What's proved, and what's tested

These are proved of the plan, for every product. Files are compared by their SHA-256.

- Every running group sees the same file, or none, at every path after the planned cleanup.
- Its variant stays, and so does every variant that this is built on.
- Two winners that want different things at one path are both held back, unless one leaves it out.
- A promoted winner's files are all in the defaults afterward and its hidden ones are gone, apart
  from the paths in its `leave_out`. A winner that's held back keeps its variant and all its bases.
- The defaults only change as a promoted winner asks.
- A winner is blocked exactly when its promotion would change a file for a running group.

The compiler also checks that `preview` and `show` do nothing to files but read and lock them.

The rest is only tested: reading the register and the folders, carrying out the plan, recording a
choice, the report, clashes between a file and a folder, and that every winner which can be promoted
is and every variant which can go does. The tests compare whole cleanups of random products with a
plain model, and simulate kills, power cuts, failing disks and two runs at once.

On every `apply`, it's checked that the copied files and the register are still the ones that were
planned from.
