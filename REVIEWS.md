# Reviews

## 2027-01-07, of 1e701f9

**No bug found.** All of this was tried on the built program and a real disk:

- 1,400 random histories of copied folders, hidden paths, bases, scopes, choices and cleanups, with
  3,600 of the cleanups killed. No running group saw a change, no edit was lost or undone without a
  choice, and running `apply` again led to the same files and register.
- One cleanup with a kill or a disk error at each of its file calls (696 runs), eight commands at
  once, and a register that's cut short.
- Odd names, hard links, a link to the product, a link as .expfold-staging, and permissions.
- Size: 100 variants that each copy 2,000 files (24 s to apply), 100,000 files in one folder (19 s),
  300 winners on a base of 5,000 files (5 s, 700 MB), 2,000 bases in a chain, 900 nested folders and
  a 2 GB file.

A disk that ignores case and a real power cut weren't tried.

### Gaps for the owner to decide
README.md or NOTES.md names each of these. Each was seen, and could hurt a user. The worst is first.

1. **An untouched file can undo a promotion, as a "safe promotion".** `short` and `start` both copy
   signup/. `short` edits the title to "Join us", `start` edits the button, and both win. `start` is
   blocked, so `apply` promotes `short` and puts the title in the `leave_out` of `start`'s
   experiment. Now start a follow-up test of `start` against `next`, which is built on it and edits
   legal.txt. When `next` wins, `apply` puts the old title back with no choice asked, and `short` is
   long deleted. The only sign is a `replace` line. The same happens to a draft that was copied
   before a promotion and tested after it, and to a default that's corrected by hand during a test,
   such as legal.txt. Should a file that was once a copy stay one until it's edited?
2. **`leave_out` doesn't tell a person's choice from a copy.** Take `start` above, while it waits.
   If someone then edits its title, `apply` says "leave out" and deletes the edit with the variant,
   though nobody chose against it. If someone empties `leave_out`, as to undo a choice, `apply` puts
   the old title back. Should copies be recorded apart from choices?
3. **Edits during `apply` are lost, with exit code 0.** That was so for a file added to a winner, an
   edit to a winner's copy, and an edit to a default that's about to be replaced.
4. **A scope that omits a shared file lets it change mid-test.** With the scope `signup`, a winner
   replaces the logo outside it, and the control group is said to see "the same 3 files in signup".
5. **A copy in a running test still forces a choice.** A test's groups all copy signup/, and another
   winner's title is promoted meanwhile. The test's winner then waits at a title that it never
   touched. This is the open question in NOTES.md.
6. **Choosing `default` can leave a winner stuck.** A winner hides the file `faq`, adds faq/1.txt,
   and is overtaken at `faq`. After `choose PRODUCT faq default` it "would need both a file and a
   folder", and `choose` refuses both paths. It takes an edit by hand to go on, as it does in
   README.md's limit on a new file above a scope's entry.
7. **An `apply` that was cut short before `writing` existed loses its `overtaken` note.** With the
   winner's title already in the defaults and no mark, this build notes nothing on a running test of
   that title, whose winner later replaces it unasked.
8. **New defaults miss a setgid folder's group.** With the umask 027 they get mode 640 and the
   user's own group, so a server that reads through the folder's group couldn't open them.
