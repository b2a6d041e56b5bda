# Evidence for Every Skill

This program is for a coordinator who has to decide whether an apprentice has enough evidence for each skill. The apprentice files job reports and photographs in a folder for each skill, and often copies or links one item into several. You say how many separate pieces each skill needs, and how many skills one piece may serve.

The program merges the copies and links, and discounts untouched blank forms. It allocates the rest to complete as many skills as it can, and then to fill as many of the other places as it can. A *place* is one piece that a skill needs. It reports that allocation, and the groups of skills that compete for too little evidence. You can then reject a piece, or sign it off for a skill.

## Running a survey

Build the program with `stet build`, which writes tmp/main. These commands then make a small portfolio and survey it:

```sh
mkdir -p tmp/demo/portfolio/Brazing tmp/demo/portfolio/Welding
cp tmp/main tmp/demo/evidence && cd tmp/demo
printf 'Brazing: 1\nWelding: 2\n' > needs.txt
echo 'Job:' > form.txt
echo 'Job: boiler' > portfolio/Brazing/boiler.txt
echo 'Job: gate' > portfolio/Welding/gate.txt
cp portfolio/Welding/gate.txt portfolio/Welding/gate2.txt
cp form.txt portfolio/Welding/next.txt
ln -s ../Brazing/boiler.txt portfolio/Welding/
./evidence portfolio --needs needs.txt --max-uses 1 --blank form.txt
```
```text
Skills with enough evidence: 1 of 2
Required places filled: 2 of 3
Separate pieces: 2, each usable for 1 skill
Blank forms supplied: 1

Shortfall of 1, in competing skills: Brazing, Welding
  Together they need 3, and their evidence can supply 2.
  contested    #1  Brazing/boiler.txt (filed under Brazing, Welding)

Brazing: 1 of 1, enough
  counted      #1  Brazing/boiler.txt

Welding: 1 of 2, short by 1
  elsewhere    #1  Welding/boiler.txt (serves Brazing)
  counted      #2  Welding/gate.txt
  duplicate    #2  Welding/gate2.txt
  blank form       Welding/next.txt
```

Welding has four files, but one is a copy, one is a blank form, and one already serves Brazing. With `--max-uses 2`, that one could serve both skills, and both would have enough.

Survey a portfolio while nobody is editing it, since a half-made copy can count as a separate piece.

### The list of needs

Each line has the name of a skill's folder, a colon, and how many pieces the skill needs. Blank lines are skipped, and a line that starts with # is a comment. A comment takes a whole line, and a skill's name can't start with #. A line ends with a newline, a carriage return, or a carriage return and then a newline.

### Reading the report

The report has a summary, then any shortfalls, and then a row for each file under each skill. Files with the same # number have the same contents. In a competing group, the size of the shortfall is fixed, but which member goes short can be a choice.

| Label | Meaning |
|-|-|
| `counted` | This piece fills one of the skill's places. |
| `signed` | It fills one, and is signed off for this skill. |
| `elsewhere` | It doesn't serve this skill, but serves those that the row names. |
| `spare` | It's evidence, but serves no skill. |
| `duplicate` | It's the same piece as an earlier row of this skill. |
| `blank form` | It has exactly the contents of a form that you supplied. |
| `rejected` | A ruling says that it isn't evidence for this skill. |
| `ignored` | It can't be evidence, and the row says why. For example, it's hidden, empty or clutter. |
| `not read` | It couldn't be read or found, so there may be more evidence. If its skill is in a shortfall, it's listed there too. |
| `contested` | This only appears under a shortfall. More of the group's skills could use this piece than it can serve. |

The program exits with 0 if every skill has enough, 1 for a shortfall, 2 if it couldn't survey or sign, and 3 if the report couldn't be written.

### Options

The portfolio's folder, `--needs` and `--max-uses` are required.

| Option | Meaning |
|-|-|
| `--needs FILE` | Each skill's folder name, a colon, and how many pieces it needs. |
| `--max-uses N` | How many skills one piece may serve, so 1 means no reuse. |
| `--blank PATH` | A blank form, or a folder of them. Can be repeated. Each has to supply at least one form, or there is no survey. |
| `--linked FOLDER` | A folder outside the portfolio that its links may lead into. Can be repeated. Other links out of it are reported and not followed. |
| `--rulings FILE` | What the coordinator has rejected or signed off. See [Rulings](#rulings). |
| `--sign SKILL` | Sign off the pieces that count for this skill. Can be repeated, and needs `--rulings`. See [Signing off a skill](#signing-off-a-skill). |
| `--exhaustive` | Never cut short the search for the most skills to complete. See [Large portfolios](#large-portfolios). |

## Rulings

A file of rulings records the pieces that you've rejected or signed off. It names each by a *fingerprint* of its contents. To carry on from the example above, survey with an empty file of rulings. Each piece's row then ends with its fingerprint:

```sh
touch rulings.txt
./evidence portfolio --needs needs.txt --max-uses 1 --blank form.txt --rulings rulings.txt
```
```text
...
Brazing: 1 of 1, enough
  counted      #1  Brazing/boiler.txt [679fab4fba0898be]

Welding: 1 of 2, short by 1
  elsewhere    #1  Welding/boiler.txt (serves Brazing) [679fab4fba0898be]
  counted      #2  Welding/gate.txt [5f3999c5601d4d87]
  duplicate    #2  Welding/gate2.txt [5f3999c5601d4d87]
  blank form       Welding/next.txt
```

Sign off the boiler report, and reject the gate report, which nobody witnessed. The apprentice reworks it and files another job, and you survey again:

```sh
echo 'sign 679fab4fba0898be Brazing' >> rulings.txt
echo 'reject 5f3999c5601d4d87' >> rulings.txt
echo 'Job: gate, witnessed' > portfolio/Welding/gate.txt
echo 'Job: tank' > portfolio/Brazing/tank.txt
./evidence portfolio --needs needs.txt --max-uses 1 --blank form.txt --rulings rulings.txt
```
```text
Skills with enough evidence: 1 of 2
Required places filled: 2 of 3
Separate pieces: 3, each usable for 1 skill
Blank forms supplied: 1
Places that could be filled without the sign-offs: 3 of 3

Shortfall of 1: Welding
  It needs 2, and its evidence can supply 1.

Brazing: 1 of 1, enough
  signed       #1  Brazing/boiler.txt [679fab4fba0898be]
  spare        #2  Brazing/tank.txt [9c93c546c3bad4b2]

Welding: 1 of 2, short by 1
  elsewhere    #1  Welding/boiler.txt (serves Brazing) [679fab4fba0898be]
  counted      #3  Welding/gate.txt [db793126d9c0d6ad]
  rejected         Welding/gate2.txt [5f3999c5601d4d87]
  blank form       Welding/next.txt
```

The boiler report stays with Brazing, though moving it would now complete Welding. The summary's last line appears only when dropping every sign-off, but no rejection, would fill more places.

Each line of the file is one of these:

| Line | Meaning |
|-|-|
| `reject FINGERPRINT` | These contents aren't evidence for any skill. |
| `reject FINGERPRINT SKILL` | They aren't evidence for this skill. |
| `sign FINGERPRINT SKILL` | This piece serves this skill, which takes one of its uses. |

Blank lines, comments and line ends are as in the list of needs, and a repeated ruling counts once. A ruling follows copies, links and renames, but not a reworked file. A signed piece that leaves its skill's folder frees its use, so it can then count for another skill.

## Signing off a skill

`--sign` writes the `sign` lines for you. To carry on, the apprentice files a second welding job, and you sign off Welding:

```sh
echo 'Job: rail' > portfolio/Welding/rail.txt
./evidence portfolio --needs needs.txt --max-uses 1 --blank form.txt --rulings rulings.txt --sign Welding
```
```text
...
Welding: 2 of 2, enough
  elsewhere    #1  Welding/boiler.txt (serves Brazing) [679fab4fba0898be]
  signed       #3  Welding/gate.txt [db793126d9c0d6ad]
  rejected         Welding/gate2.txt [5f3999c5601d4d87]
  blank form       Welding/next.txt
  signed       #4  Welding/rail.txt [04c4ad7223bee4b7]
```

rulings.txt now ends with a line for each piece that counted, in the order of the rows:

```text
sign db793126d9c0d6ad Welding
sign 04c4ad7223bee4b7 Welding
```

The report and the exit code are those that the next survey would give. Keep these in mind:
- `--sign` signs what counts now, even a piece that was filed since the last report.
- Signing one skill can make another short, so name them all in one run. It can also change which pieces count for the others, so go by the latest report.
- Keep the file of rulings outside the portfolio and the blank forms, and don't edit it during `--sign`.

## The rules in detail

### Blank forms

A file is an untouched blank form only if it has exactly a supplied form's bytes. A blank form that's saved again with different bytes counts as evidence.

Hidden files in a `--blank` folder aren't blank forms, and nor are empty ones or those in a hidden folder, so give a hidden form its own `--blank`.

If any `--blank` folder has no form at any depth, as when a shared drive isn't mounted, the survey says "no blank forms" and exits with 2. It does the same if all of a folder's forms have the names of Windows's files, which are listed below. Beside other forms, those are still forms.

### Hidden names and clutter

Hidden names, which start with a dot, aren't evidence, and nor is clutter. Below a skill's folder, at any depth, a name is clutter if:
- it's one of Windows's files: it is Thumbs.db, ehthumbs.db or desktop.ini, or ends with `Zone.Identifier` or `.lnk`, in any mix of ASCII capitals and small letters, or
- it starts with `~$`, or
- it ends with `~`.

Whether it's a file, a link or a folder, clutter isn't read or followed, and is never listed beside a shortfall. It has one row under its skill, such as `ignored  Welding/Thumbs.db (clutter)`, which says "hidden" instead if the name is both.

Only the name in the skill's folder decides. The same contents under an ordinary name are a piece, filed under just the skills that have such a name for it, and a link with an ordinary name is followed, whatever its target is called. The rule doesn't apply to a skill's own name, to anything else at the portfolio's top, or to what `--blank` names or holds, so a form called job.txt~ is still a blank form.

### Links and shortcuts

A link out of the portfolio is only followed into a `--linked` folder or to what a `--blank` names. Any other gets a `not read` row.

A symbolic link out of a folder of forms needs a `--blank` for its target, even if it leads into the portfolio or a `--linked` folder. Otherwise the survey names the link and exits with 2.

Windows shortcuts (`.lnk`) aren't followed, in a skill's folder or among the forms. To file a piece under another skill, copy it or make a symbolic or hard link.

### How rulings are applied

A fingerprint is the first 16 hex digits of the contents' SHA-256, in capitals or small letters. Someone who prepares two files with one fingerprint could have one signed and then swap in the other unnoticed.

Pieces are counted and numbered as if the rejected names weren't there. Skills compete only for the places and uses that aren't signed, though a group's need and supply include its signed places. A piece is contested if it has uses left, but fewer than the group's members that it's filed under and isn't signed or rejected for.

A ruling matches nothing unless its contents would otherwise be a piece in that skill's folder, or in some skill's if it names none. So a blank form, clutter or an unreadable file can't be signed. Such a ruling has no effect and takes no use, and the summary lists its line.

### When rulings are refused

The survey exits with 2, and gives the file, the line and the reason, at the first line that does any of these, whether or not it matches anything:
- It's malformed, or names a skill that isn't listed.
- It makes a fingerprint both signed and rejected for one skill.
- It signs a fingerprint for more skills than the reuse limit.
- It signs more fingerprints for a skill than the skill needs.

It also refuses a file of rulings that can't be read, and a ruling that fits two different pieces.

### When `--sign` is refused

The program exits with 2, with no report and the file as it was, if:
- A named skill isn't listed, or is short.
- The file would be refused with its new lines. For example, a sign-off for a file that has since been reworked still takes one of its skill's places, so delete that line first.
- The lines can't be added. That includes when the file has changed since it was read, as when another run signed first, so run it again.
- The file is part of the portfolio, or is among the `--blank` forms. The survey never changes those, so keep the rulings elsewhere. The portfolio includes a file that a skill links to, and all that's in or below a folder that's listed for a skill, whatever it's called. Links that the survey doesn't follow aren't traced, such as one with a hidden or clutter name, or one in a folder that matches no skill. So `--sign` can change a file that only such a link leads to.

### How `--sign` saves its lines

With nothing to add, the file isn't touched. If only the report can't be written, the lines stay.

To add all of the lines or none, `--sign` replaces the file with a longer copy. So you need to be able to write to its folder too, and another hard link to it keeps the old contents. An edit in the instant before it's replaced would be lost. If the disk fails just after that, the lines stay, with a warning that a power cut could undo them. If it can't even be read by then, the exit code is 2, so look at the file.

### Large portfolios

Skills that have only their own pieces and the same shared ones, linked or copied, take no search. The survey completes the most possible for any needs and reuse limit, also after `--sign`. A shared folder is still listed for each skill, so 50 links to 10,000 files take about 10 seconds.

What can still be slow is a large competing group whose members share different pieces with each other, since finding the most that can be completed is then NP-hard. That includes a shared folder whose pieces are rejected or signed by hand for just some skills. It's usually quick for 50 skills, but needn't be. The search may stop after 5 to 30 seconds, and the report then says so. With `--exhaustive`, it can run for hours. Stopping never affects whether there's a shortfall, its size or the groups.

## What is proved, and what is only tested

The proofs start from the files that were found and hashed, and from the needs and rulings as they were read. They take equal hashes to mean equal contents. They stop before anything is printed, and don't cover looking a fingerprint up in the rulings. So finding, reading, looking up and printing are only tested.

### Proved

- A file with a blank form's contents never counts, whatever it's called. Nor does a file whose fingerprint is rejected for that skill. Every other file that was read is a piece.
- Two files are the same piece exactly when they have the same contents.
- A piece is offered to just the skills whose own folders have it and that it isn't rejected for. No piece is made up.
- Among those skills, it's signed for just the ones that the rulings sign it for.
- The survey uses the portfolio, needs, reuse limit, rulings and blank forms that you gave, with any lines that `--sign` adds. The report is made from that survey.
- Whatever was noted as unreadable in a group's folders is listed beside its shortfall.
- With `--exhaustive`, the search is never marked as cut short. That it completes the most skills possible is only tested.
- Without `--sign`, no file is changed. With it, only the file of rulings is, once at most, and what's saved starts with all that was read. The save first checks that the file is still as it was read, though an edit just after that check is lost.
- `--sign` picks just the named skills' pieces that count and aren't signed yet, and saves nothing if one of those skills is short. That each picked piece then gets its line in the file, with the right fingerprint and skill, is only tested. So is exiting with 2 for a short skill.
- Two rules hold because the program checks them each time: `--sign` saves only rulings that a survey has just accepted, and there is no survey unless each `--blank` gave a form.

### Checked on every run

The program checks its allocation, and stops rather than report one that fails. Passing that check is proved to mean all of the following, where "no allocation" means none that keeps the rulings.
- Each signed piece serves its skill.
- No piece exceeds the reuse limit, serves a skill twice, or serves one that it wasn't filed under.
- The verdict is a shortfall exactly when no allocation could fill every requirement.
- No allocation fills more places, even if the search was cut short.
- Every short skill is in a group, and no skill is in two. Each group has less than it needs, and no allocation would give it more.
- All of a group's members compete. However it's split in two, the parts' shortfalls add up to less than the group's.
- The number of places that could be filled without the sign-offs is exact. When it's shown is only tested.

### Only tested

- Exhaustive models test that the allocation passes that check, and completes the most skills possible. That skills with the same shared pieces take no search is tried on up to 50 of them.
- Reading the command line, the list of needs and the rulings is tested. Which line of generated rulings is refused is compared with a model. That no comment hides the next line is tried on generated mixes of line ends.
- The tests check which rulings match nothing. That one that fits two pieces is refused is tried on two real texts that have the same fingerprint.
- For generated portfolios and rulings, `--sign` is tested to give the file, report and exit code that copying the rows by hand and surveying again would.
- To check that it adds all of its lines or none, the tests try a kill, a power cut, a failed call, a second run and an edit by hand at each file operation.
- The tests check whether the file of rulings is taken to be part of the portfolio, or among the blank forms. The first is compared with a model, on generated layouts of links.
- Finding and hashing files and blank forms, following links, and noting what can't be read are tested. The tests fail each disk call in turn, change a file or a blank form before each file operation, and make generated edits to a file between its listing and its reading. A script follows the advice that's given for links that lead outside. Denied permissions are tested on a simulated disk only.
- The tests check which names are clutter, and that adding clutter to a generated portfolio changes nothing in the report but its own rows.
- The report's wording, numbers and fingerprints are tested, and so is which pieces it calls contested. Generated portfolios' shortfalls and rows are compared with a model, with and without rulings.
- The tests check which files in a `--blank` folder are forms, and which folders are accepted. That no link brings in a form from outside them is tried on generated layouts.
- The tests check that a valid portfolio gets a verdict and not a refusal, and the exit code for each verdict.

## Working on the code

Start at `run` in src/main.stet. It reads the inputs, hands them to assessing.stet or signing.stet, and prints what report.stet makes of the result. Each module begins with a comment that says what it's for, and its tests are beside it. The tests in src/main.tests and src/end_to_end/ run the whole program on a simulated machine, and the scripts in test/ run the built one on a real disk.

Run `stet prove` to prove the claims, and `stet test --scripts` to run all of the tests. NOTES.md lists the rules that must always hold.
