# Notes

## Open questions about the spec
- **Does "fill as many requirements as possible" count whole skills, or single pieces?** The survey does both, since the two never conflict: it completes as many skills as it can, and then fills as many of the remaining places as it can.
- **Does "how often one piece may be reused" include the first use?** The option is called `--max-uses`, and it does: 1 means no reuse. One limit covers every piece.
- **How is a blank form recognized?** The coordinator supplies the blanks, and a file is untouched if it has exactly the same bytes. A blank that an editor saved again with different bytes counts as evidence.
- **May a link lead out of the portfolio?** Only into a folder that the coordinator names, since the apprentice makes the links and the coordinator's rights follow them.
- **May a portfolio be edited during a survey?** It's taken to be at rest. A half-made copy counts as a piece if it doesn't change between being listed and being read, which may be only milliseconds. The alternative is to set aside files that changed in the last few seconds, but then evidence that was just filed wouldn't count.
- **Is there a largest file?** No. Every file is read to its end, so a huge one can hold up the survey, even if it's sparse and takes no room.

## Rules that must always hold
1. The same contents count as one piece, however many names, copies or links they have.
2. An untouched blank form never counts as evidence, whatever the form is called.
3. A piece only serves skills that it was filed under, never serves one twice, and never exceeds the reuse limit.
4. Nobody is told that they're short of evidence when some allocation would fill every requirement.
5. A group that's said to compete really has too little evidence, and all of its members do compete. Every short skill is in exactly one.
6. Whatever couldn't be read is named beside the shortfall that it might explain.
7. The survey never changes the portfolio.
8. Adding clutter to a skill's folder changes nothing in the report but its own rows, and never the exit code.
9. Every `--blank` supplies at least one form, or there is no survey.

## Other rules
- Everything below a skill's folder counts for that skill, at any depth, including linked folders. A link to the portfolio's own top folder is ignored. Linux can't follow a path of over 40 links or 4,096 bytes, so what's beyond that is noted as unreadable.
- A skill's name has to match its folder's exactly. A skill with no folder has no evidence, and that's noted beside its shortfall. Folders that match no skill are named in the summary, and loose files at the top aren't surveyed.
- Empty files, pipes, sockets and devices aren't evidence.
- A file that can't be read, or that's changed or replaced between being listed and being read to its end, doesn't count. It's noted as an unreadable folder is, and so is a link that's broken or can't be followed. A file that has several names is read by the first, and what happens there holds for them all.
- A link that leaves the named folders also gets a line on standard error, up to about 64 of them.
- A blank form stops the survey if it can't be read or changes meanwhile, since its copies would otherwise count. So does an empty file that `--blank` names, and a broken link in a folder of forms. A link out of that folder needs a `--blank` for its target.
- Any option but `--blank` and `--linked` is refused if it's given twice.
- A skill may need 0 pieces. A list with no skills, or with one skill twice, is refused.
- When skills can't all be completed, the ones that need fewer pieces, and then the ones listed first, tend to be preferred among equally good allocations. The same portfolio and list always give the same report.
- Control characters and invalid bytes in a name are shown as U+FFFD.
