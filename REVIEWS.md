# Reviews

## 2027-01-09, at a3be32f

**No bug found.** These were tried on the built program:
- 3,000 drawn portfolios with copies, links, clutter, odd skill names and rulings, against a separate model. The verdict, the counts and what `--sign` wrote or refused all agreed.
- Links that loop, leave the portfolio, come back in, or lead to the needs, rulings or forms. A portfolio inside itself. Names with backslashes and control characters, file dates from 1901 to 2440, and the largest need and reuse limit.
- Files and folders with real permissions denied, and a listing that fails part way.
- `--sign` with 12 runs at once (100 rounds), a failing sync, a closed or full output, its report appended to the rulings, and rulings that are read-only or reached through links.
- Up to 3,000 competing skills (9 s, cut short), 50 skills linked to one folder of 10,000 files (6 s), and a 5 GB file (10 s).

### For the owner to decide

Each was seen, and each could hurt a user. None is counted as a bug, since README.md names it or you could fairly want it. The worst is first.

1. **Should `--sign` be able to sign a piece that the coordinator never saw?** It signs what counts now, and that may not be what the last report showed. README.md warns of the second way here, but not of the first.
   - With `A: 1`, a report shows A/a as counted. The apprentice then adds A/0, and `--sign A` signs A/0 and leaves A/a spare.
   - With `a: 1`, `b: 1`, `c: 2` and no reuse, a has pieces 1, 2 and 3, b has 2 and 3, and c has 1 and 5. The report counts a/3, but `--sign c` and then `--sign a` signs a/2.
2. **Should a carriage return alone end a line, or be refused?** After a comment, it hides what follows. With the rulings `# March\rreject FINGERPRINT\r`, that piece counts and `--sign` signs it, with no warning. With the needs `A: 1\n# later\rB: 1\r` and B empty, the exit code is 0, and the only sign is "Folders that match no skill: B". Few editors still write such files.
3. **Should a signed piece keep its use when it leaves its folder?** With `A: 1`, `B: 1` and no reuse, A/a is signed and A/z is spare. The apprentice moves A/a to B and passes, with one piece signed for A and counted for B. The summary does say that the line matches nothing, and `--sign B` is refused. A signed link that can't be followed has the same effect.
4. **Should more names be clutter?** One report, its `:Zone.Identifier` file from a Windows download, and a `Shortcut.lnk` give "3 of 3, enough".
5. **Is "Don't edit the file during `--sign`" enough?** With the final rename held up for 1.5 s, a `reject` line that was appended meanwhile was lost, and the exit code was 0. Left alone, that window is milliseconds at most. An edit during the sync before it is noticed and kept.
6. **Should `--sign` refuse a file of rulings that has another hard link?** Signing A by one name and B by the other left two files with one line each, and no warning.

Two gaps that you've settled behave as README.md says: a prepared twin of a signed file stays signed, and a copy of a form that's in a hidden folder counts.
