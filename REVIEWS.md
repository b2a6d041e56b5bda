# Reviews

## 2027-01-09, at a3be32f

**No bug found.** These were tried on the built program:
- 3,000 drawn portfolios with copies, links, clutter, odd skill names and rulings, against a separate model. The verdict, the counts and what `--sign` wrote or refused all agreed.
- Links that loop, leave the portfolio, come back in, or lead to the needs, rulings or forms. A portfolio inside itself. Names with backslashes and control characters, file dates from 1901 to 2440, and the largest need and reuse limit.
- Files and folders with real permissions denied, and a listing that fails part way.
- `--sign` with 12 runs at once (100 rounds), a failing sync, a closed or full output, its report appended to the rulings, and rulings that are read-only or reached through links.
- Up to 3,000 competing skills (9 s, cut short), 50 skills linked to one folder of 10,000 files (6 s), and a 5 GB file (10 s).

### For the owner to decide

Each was seen, and each could hurt a user. None is counted as a bug, since README.md names it or you could fairly want it. The worst is first.

1. **Should `--sign` be able to sign a piece that the coordinator never saw?** It signs what counts now, and that may not be what the last report showed. README.md warns of the second way here, but not of the first.
   - With `A: 1`, a report shows A/a as counted. The apprentice then adds A/0, and `--sign A` signs A/0 and leaves A/a spare.
   - With `a: 1`, `b: 1`, `c: 2` and no reuse, a has pieces 1, 2 and 3, b has 2 and 3, and c has 1 and 5. The report counts a/3, but `--sign c` and then `--sign a` signs a/2.
2. **Should a carriage return alone end a line, or be refused?** After a comment, it hides what follows. With the rulings `# March\rreject FINGERPRINT\r`, that piece counts and `--sign` signs it, with no warning. With the needs `A: 1\n# later\rB: 1\r` and B empty, the exit code is 0, and the only sign is "Folders that match no skill: B". Few editors still write such files.
3. **Should a signed piece keep its use when it leaves its folder?** With `A: 1`, `B: 1` and no reuse, A/a is signed and A/z is spare. The apprentice moves A/a to B and passes, with one piece signed for A and counted for B. The summary does say that the line matches nothing, and `--sign B` is refused. A signed link that can't be followed has the same effect.
4. **Should more names be clutter?** One report, its `:Zone.Identifier` file from a Windows download, and a `Shortcut.lnk` give "3 of 3, enough".
5. **Is "Don't edit the file during `--sign`" enough?** With the final rename held up for 1.5 s, a `reject` line that was appended meanwhile was lost, and the exit code was 0. Left alone, that window is milliseconds at most. An edit during the sync before it is noticed and kept.
6. **Should `--sign` refuse a file of rulings that has another hard link?** Signing A by one name and B by the other left two files with one line each, and no warning.

Two gaps that you've settled behave as README.md says: a prepared twin of a signed file stays signed, and a copy of a form that's in a hidden folder counts.

## 2027-01-09, at 45983e6

**Two bugs found.** This review looked where the last one didn't. Besides the cases below, these were tried on the built program:
- 5,000 drawn layouts against a separate model, with the portfolio, forms, `--linked` folders, needs and rulings inside each other, linked to each other, and named through links.
- 4,000 drawn portfolios of up to 14 skills. The number completed was always the most possible, also after `--sign`. Some 700 of 20 to 300 skills were timed.
- Options in other orders and spellings, paths with `/./` and `..`, lists from pipes, lists that aren't UTF-8, and names that try to forge a line on standard error.
- Signals during `--sign`, a low limit on open files, a leased file, constant renames elsewhere, and a slow output that doesn't block.
- `--sign` on rulings that are locked, or have another owner, an ACL, attributes or a 255-byte name.

### Bugs

1. **A link from a folder of forms into the portfolio turns real evidence into a blank form.**
   ```sh
   mkdir -p p/A forms
   echo 'A: 1' > needs
   echo 'Job:' > forms/job
   echo 'Job: gate' > p/A/gate
   ln -s ../p/A/gate forms/example
   evidence p --needs needs --max-uses 1 --blank forms
   ```
   - **Right answer:** exit 2, naming forms/example. NOTES.md says that a link out of a folder of forms needs a `--blank` for its target, and that's what happens if this one leads to an unrelated folder.
   - **What it did:** it printed "A: 0 of 1, short by 1" and `blank form  A/gate`, and exited with 1. Nothing mentions the link, and standard error is empty. A link to `../p` discounts the whole portfolio.
   - If the forms are inside the portfolio or a `--linked` folder, a link from them into a `--linked` folder is followed too.
2. **Skills that share one folder defeat the search at 30 skills, and `--exhaustive` then takes many minutes.** Here each of 38 skills needs 3, and has one piece of its own and a link to the same 19 jobs:
   ```sh
   mkdir -p p/jobs
   for j in $(seq 19); do echo "job $j" > p/jobs/$j; done
   for s in $(seq 38); do
     mkdir p/s$s; echo "own $s" > p/s$s/own; ln -s ../jobs p/s$s/jobs; echo "s$s: 3"
   done > needs
   evidence p --needs needs --max-uses 1 --exhaustive
   ```
   - **Right answer:** "9 of 38", within seconds, since each skill takes two of the 19 jobs. It's 57 small files, linked as SPEC.md says apprentices do. README.md allows for hard cases, but says that the search is usually instant for 50 skills, and may stop with "many more".
   - **What it did:** there was no report when I stopped it after 9 minutes, and the same for 42 and 50 skills. 30 skills with 15 jobs took 7 s, and 34 with 17 took 68 s.
   - Without `--exhaustive`, the report for 30 skills already says that the search was cut short, and advises that option. That can cost a skill. Of 43 drawn portfolios of this shape, with 40 or 50 skills and mixed needs, 30 were cut short, and 12 of those completed one skill fewer than was possible. Whether there's a shortfall isn't affected.

### For the owner to decide

These follow the six above.

7. **Should signing one skill be able to make another short?** README.md only says that it can change which pieces count. With no reuse, A and G need 1, and B to F need 2. A has pieces 0 and 6, B 0 and 8, C 2, 3 and 8, D 2 and 7, E 1 and 4, F 3 and 5, and G 4 and 6. The report says that C, D and E have enough. After `--sign D`, B and F do in place of C and E, so `--sign C` is refused. Signing them in one run works. It happened in 1 of the 4,000 drawn portfolios.
8. **Should a comment in the needs be able to drop a requirement?** With `#2 Safety: 3` and no such folder, the exit code is 0 and the report never mentions that skill. `B: 3 # was: 0` also passes, as a skill called "B: 3 # was" that needs nothing.
