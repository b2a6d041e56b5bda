# Notes

## Open questions about the spec
- **Does "fill as many requirements as possible" count whole skills, or single pieces?** The survey does both, since the two never conflict: it completes as many skills as it can, and then fills as many of the remaining places as it can.
- **Does "how often one piece may be reused" include the first use?** The option is called `--max-uses`, and it does: 1 means no reuse. One limit covers every piece.
- **How is a blank form recognized?** The coordinator supplies the blanks, and a file is untouched if it has exactly the same bytes. A blank that an editor saved again with different bytes counts as evidence.
- **May a link lead out of the portfolio?** Only into a folder that the coordinator names, since the apprentice makes the links and the coordinator's rights follow them.
- **Are hidden files evidence?** No. Names that start with a dot, such as .DS_Store and editors' lock files, are listed but not counted.

## Rules that must always hold
1. The same contents count as one piece, however many names, copies or links they have.
2. An untouched blank form never counts as evidence.
3. A piece only serves skills that it was filed under, never serves one twice, and never exceeds the reuse limit.
4. Nobody is told that they're short of evidence when some allocation would fill every requirement.
5. A group that's said to compete really has too little evidence, and all of its members do compete. Every short skill is in exactly one.
6. Whatever couldn't be read is named beside the shortfall that it might explain.
7. The survey never changes the portfolio.

## Other rules
- Everything below a skill's folder counts for that skill, at any depth, including linked folders. A link to the portfolio's own top folder is ignored.
- A skill's name has to match its folder's exactly. A skill with no folder has no evidence, and that's noted beside its shortfall. Folders that match no skill are named in the summary, and loose files at the top aren't surveyed.
- Empty files, pipes, sockets and devices aren't evidence.
- A file that can't be read, or that's changed or replaced between being listed and being read to its end, doesn't count. It's noted as an unreadable folder is, and so is a link that's broken or can't be followed.
- A link that leaves the named folders also gets a line on standard error.
- A blank form that can't be read, or that changes in that way, stops the survey, since its copies would otherwise count. So does an empty file that `--blank` names. In a folder of blank forms, so does a link that's broken or that leads somewhere which needs a `--blank` of its own, but hidden and empty files there are passed over.
- A skill may need 0 pieces. A list with no skills, or with one skill twice, is refused.
- When skills can't all be completed, the ones that need fewer pieces, and then the ones listed first, tend to be preferred among equally good allocations. The same portfolio and list always give the same report.
- Control characters and invalid bytes in a name are shown as U+FFFD.
