# Notes

## Open questions
- **Does a running group see every default file?** The spec says that it sees "exactly the same
  files and bytes", so this takes it that it does. A running experiment with a plain control group
  therefore blocks every winner that would change the defaults, even on an unrelated page. If an
  experiment only ever reads one part of the assets, the register could say so and more would be
  promoted, but nothing here could check that it's true.
- **Is a winner's unchanged copy of a default file a change?** For clashes this takes it that it is,
  since that's the file which the winning group saw. Otherwise the copy could later undo another
  winner's change with nobody asked.

## Rules that must always hold
1. Every group in a running experiment sees exactly the same files and bytes after cleanup.
2. Two winners that change one path differently both wait until a person chooses.
3. A variant stays while a running one inherits from it, however distantly.
4. No winning work is lost: a winner is promoted whole, or it waits with all of its folders.
5. Nothing gets into the defaults, or out of them, unless a promoted winner asked for it.
6. A preview changes nothing.
7. A cleanup that's cut short disturbs no running group, and running it again finishes it.
