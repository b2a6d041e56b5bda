# Notes

## Open questions about the spec
None.

## Rules that must always hold
Comments in src/ cite these by number.

1. The same contents count as one piece, however many names, copies or links they have.
2. An untouched blank form never counts as evidence, whatever the form is called.
3. A piece only serves skills that it was filed under, never serves one twice, and never exceeds the reuse limit. A signed piece keeps to that too, and serves its skill while it's evidence there, whatever else is filed.
4. Nobody is told that they're short of evidence when some allocation that keeps the rulings would fill every requirement.
5. A group that's said to compete really has too little evidence, and all of its members do compete. Every short skill is in exactly one.
6. Whatever couldn't be read is named beside the shortfall that it might explain.
7. The survey never changes the portfolio. That includes any file in a folder that it lists for a skill, at any depth and whatever it's called.
8. Adding clutter to a skill's folder changes nothing in the report but its own rows, and never the exit code. There are two exceptions: it can mend a broken link with an ordinary name, and in a `--blank` folder it's treated as any other name is, even if that folder is inside a skill's.
9. Every blank form comes from a file that's named by a `--blank`, or is really inside one. Every `--blank` supplies at least one, or there is no survey. A folder has to supply one that isn't one of Windows's files, which README.md lists.
10. Rejected contents never count where they're rejected, under any name.
11. `--sign` adds all of its lines or none, and never loses or alters a ruling.
12. `--sign` signs only pieces that counted, and only for the skills that were named.
13. `--sign` never leaves a file of rulings that the same survey would refuse.
14. A comment never hides the next line.

## Other rules
SPEC.md and README.md give the rest.

### The command line and the needs
- Any option but `--blank`, `--linked` and `--sign` is refused if it's given twice.
- A skill may need 0 pieces. A list with no skills, or with one skill twice, is refused.

### The portfolio
- Everything below a skill's folder counts for that skill, at any depth, including linked folders. A link to the portfolio's own top folder is ignored. Linux can't follow a path of over 40 links or 4,096 bytes, so what's beyond that is noted as unreadable.
- A skill's name has to match its folder's exactly. A skill with no folder has no evidence, and that's noted beside its shortfall. Folders that match no skill are named in the summary, and loose files at the top aren't surveyed.
- Empty files, pipes, sockets and devices aren't evidence.
- Each file is read to its end, however large it is, so a huge one can hold up the survey.
- A file that can't be read, or that's changed or replaced between being listed and being read to its end, doesn't count. It's noted as an unreadable folder is, and so is a link that's broken or can't be followed. A file that has several names is read by the first, and what happens there holds for them all.
- A link that leaves the named folders also gets a line on standard error, up to about 64 of them.

### Blank forms
- A blank form stops the survey if it can't be read or changes meanwhile, since its copies would otherwise count. So does an empty file that `--blank` names, and a broken link in a folder of forms. The message names what couldn't be read, in place of "no blank forms", even if the folder has nothing else.
- A link from the forms to a link in a `--linked` folder can need a `--blank` for that second link, even if it leads back to the forms.

### The report
- When skills can't all be completed, the ones that need fewer pieces beyond their signed ones, and then the ones listed first, tend to be preferred among equally good allocations. The same portfolio, list and rulings always give the same report.
- A name in a skill's folder that's clutter says so, even if it has a blank form's contents or `--blank` names it.
- A contested piece's row gives its name in the first member that competes for it, and not in one that it's signed for.
- Control characters and invalid bytes in a name are shown as U+FFFD.
- A ruling that matches nothing is listed for each line that gives it, with any tabs between its words.

### Rulings and `--sign`
- In a ruling, `reject` and `sign` are in small letters, and any run of spaces or tabs separates the words.
- The rulings' lines are checked before the portfolio is read, so a mistake in any of them is reported before a ruling that fits two pieces.
- If two different pieces have one fingerprint, a ruling that names a skill is refused only if both are in that skill's folder.
- A file of rulings may be kept in the portfolio or among the blank forms, so long as `--sign` has no lines to add.
- `--sign` adds a newline first if the file's last byte isn't one, even if it's a carriage return.
- If `--sign` names several skills that can't be signed, the reason names one. An unlisted skill comes before a short one.
