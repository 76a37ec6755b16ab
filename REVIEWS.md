# Reviews

## 2027-01-07, of 1e701f9

**No bug found.** All of this was tried on the built program and a real disk:

- 1,400 random histories of copied folders, hidden paths, bases, scopes, choices and cleanups, with
  3,600 of the cleanups killed. No running group saw a change, no edit was lost or undone without a
  choice, and running `apply` again led to the same files and register.
- One cleanup with a kill or a disk error at each of its file calls (696 runs), eight commands at
  once, and a register that's cut short.
- Odd names, hard links, a link to the product, a link as .expfold-staging, and permissions.
- Size: 100 variants that each copy 2,000 files (24 s to apply), 100,000 files in one folder (19 s),
  300 winners on a base of 5,000 files (5 s, 700 MB), 2,000 bases in a chain, 900 nested folders and
  a 2 GB file.

A disk that ignores case and a real power cut weren't tried.

### Gaps for the owner to decide
README.md or NOTES.md names each of these. Each was seen, and could hurt a user. The worst is first.

1. **An untouched file can undo a promotion, as a "safe promotion".** `short` and `start` both copy
   signup/. `short` edits the title to "Join us", `start` edits the button, and both win. `start` is
   blocked, so `apply` promotes `short` and puts the title in the `leave_out` of `start`'s
   experiment. Now start a follow-up test of `start` against `next`, which is built on it and edits
   legal.txt. When `next` wins, `apply` puts the old title back with no choice asked, and `short` is
   long deleted. The only sign is a `replace` line. The same happens to a draft that was copied
   before a promotion and tested after it, and to a default that's corrected by hand during a test,
   such as legal.txt. Should a file that was once a copy stay one until it's edited?
2. **`leave_out` doesn't tell a person's choice from a copy.** Take `start` above, while it waits.
   If someone then edits its title, `apply` says "leave out" and deletes the edit with the variant,
   though nobody chose against it. If someone empties `leave_out`, as to undo a choice, `apply` puts
   the old title back. Should copies be recorded apart from choices?
3. **Edits during `apply` are lost, with exit code 0.** That was so for a file added to a winner, an
   edit to a winner's copy, and an edit to a default that's about to be replaced.
4. **A scope that omits a shared file lets it change mid-test.** With the scope `signup`, a winner
   replaces the logo outside it, and the control group is said to see "the same 3 files in signup".
5. **A copy in a running test still forces a choice.** A test's groups all copy signup/, and another
   winner's title is promoted meanwhile. The test's winner then waits at a title that it never
   touched. This is the open question in NOTES.md.
6. **Choosing `default` can leave a winner stuck.** A winner hides the file `faq`, adds faq/1.txt,
   and is overtaken at `faq`. After `choose PRODUCT faq default` it "would need both a file and a
   folder", and `choose` refuses both paths. It takes an edit by hand to go on, as it does in
   README.md's limit on a new file above a scope's entry.
7. **An `apply` that was cut short before `writing` existed loses its `overtaken` note.** With the
   winner's title already in the defaults and no mark, this build notes nothing on a running test of
   that title, whose winner later replaces it unasked.
8. **New defaults miss a setgid folder's group.** With the umask 027 they get mode 640 and the
   user's own group, so a server that reads through the folder's group couldn't open them.

## 2027-01-07, of e5d4f0b

**One bug found.** This review looked where the one above didn't, with the built program:

- 2,000 random products with no copies, against the build from before the ticket. Every report, file
  and register was the same.
- 2,000 with copies, against the same products with the copies taken out. Apart from "no change" and
  "leave out" lines, 17 differed, all over the rule on hiding a folder, which the ticket keeps.
- 1,200 histories in which tests start and finish, and choices are made, between a stopped `apply`
  and the next. 5,500 runs were stopped by SIGKILL, SIGINT, SIGTERM or SIGHUP. No running group saw
  a change, and no overlapping test undid an edit without a choice.
- Registers with repeated keys, nulls and a byte-order mark. A link as each part of a product, one
  product inside another, names that start with a dash, and closed or redirected output.
- Owners, groups, ACLs and attributes, a limit of 32 open files, and a limit on a file's size.
- Size: 250 winners against 250 running tests over 50,000 files (3 s to preview, 12 s to apply),
  40,000 folders that each become a file (23 s), and 100 winners that clash at 500 paths (1 s).

A disk that ignores case, a real power cut and a user other than root weren't tried.

### Bug
1. **A replaced default loses its group's access, if the user isn't in that group.**
   - Input: default/title.txt has mode 640 and the web server's group, as after
     `chown -R deploy:www-data`. A winner replaces it, and `apply` is run by the file's owner, who
     isn't in that group. I ran as root, and gave the system's refusal to such a user by
     `strace -f -e inject=fchown:error=EPERM expfold apply PRODUCT`.
   - Right answer: the server can still read the file, or else `apply` refuses before it changes
     anything. NOTES.md says "A replaced default keeps its permissions", and README.md's limit on
     groups is only about new defaults.
   - What it did: title.txt got mode 600 and the user's own group, so the server can't read it. The
     winner was deleted, the report said "Done", and the exit code was 0. The only sign is a line on
     standard error that names no file: "A saved file has fewer permissions or fewer attributes than
     it had before. (said once)". Mode 664 becomes 644, and experiments.json is narrowed likewise.

### More gaps for the owner to decide
Each was seen, and could hurt a user. The worst is first.

1. **Choosing a folder over a file can delete the folder's files.** The defaults have faq/1.txt and
   faq/2.txt. The winner of `single` hides both and merges them into the file `faq`. The winner of
   `extra` copies faq/ and adds 3.txt. The only clash is at `faq`. After `choose PRODUCT faq extra`,
   `apply` removes 1.txt and 2.txt, leaves out the merged file, and deletes both variants. Only
   3.txt is left, so text that both groups saw is nowhere in the product. The report does say
   `remove`, and this follows from the rules on copies and choices. Before the ticket, both files
   waited for a choice. Should choosing a folder also keep the chosen winner's copies in it?
2. **A winner that hides something is promoted without its files if variants/ is misnamed.** It
   hides old.svg, adds new.svg and edits the page to use that, but the folder is spelled variant/.
   If every variant hides something, `apply` removes old.svg, leaves the old page and drops the
   experiment, with exit code 0. The check on misnamed folders only looks inside variants/.
3. **Choosing `default` discards the edit of a winner that wasn't in the clash.** Two winners have
   the same new title, and only one is overtaken. The other is under "Safe promotions". After
   `choose PRODUCT title.txt default`, which names neither, both leave the title out and are
   deleted. NOTES.md gives this rule.
4. **A folder in `leave_out` is reported as left out, and its files are promoted.** With
   `"leave_out": ["signup"]` written by hand, `apply` replaces the file in signup/ and also prints
   "leave out signup". `./signup/title.txt` is accepted too, and has no effect. A scope takes
   folders, so a person may expect that here. Should such entries be refused?
5. **A new draft is deleted if its name is still under `clearing`.** An `apply` is killed just after
   it has removed variants/green. A designer makes a new variants/green, and hasn't yet put it in
   the register. The next `apply` deletes it, saying "retire green".
6. **Previews that overlap keep `apply` and `choose` out.** With three loops of `preview` on a large
   product, `choose` waited for the whole minute that they ran. NOTES.md says that runs take turns.
7. **New defaults miss their folder's default ACL too,** as they miss its group in gap 8 above. They
   take that of the product's top folder instead. So a file that's added to a folder which its ACL
   keeps private got mode 644 and no ACL.
