// Clutter in the portfolio, such as backups and Windows's files. blank_forms.tests has such names
// among the forms.
import server/scenarios { run_command, write_file }
import ./helpers { download_mark, reported, with_boiler_and_gate, with_files }

with scenarios

test "a backup and a thumbnail cache don't complete a skill" {
  files = [
    ("needs", "Welding: 3\n"),
    ("p/Welding/gate.txt", "Job: gate\n"),
    ("p/Welding/gate.txt~", "Job: ga\n"),
    ("p/Welding/Thumbs.db", "thumbnails\n"),
  ]

  expected = """
    Skills with enough evidence: 0 of 1
    Required places filled: 1 of 3
    Separate pieces: 1, each usable for 1 skill
    Blank forms supplied: 0

    Shortfall of 2: Welding
      It needs 3, and its evidence can supply 1.

    Welding: 1 of 3, short by 2
      ignored          Welding/Thumbs.db (clutter)
      counted      #1  Welding/gate.txt
      ignored          Welding/gate.txt~ (clutter)
    """

  with_files(files, () => {
    expect run_command("p --needs needs --max-uses 1") == reported(1, expected)
  })
}

test "a download's mark and a shortcut don't complete a skill" {
  files = [
    ("needs", "Welding: 3\n"),
    ("p/Welding/gate.txt", "Job: gate\n"),
    ("p/Welding/gate.txt:Zone.Identifier", download_mark),
    ("p/Welding/gate.txt - Shortcut.lnk", "L shortcut to gate.txt\n"),
  ]

  expected = """
    Skills with enough evidence: 0 of 1
    Required places filled: 1 of 3
    Separate pieces: 1, each usable for 1 skill
    Blank forms supplied: 0

    Shortfall of 2: Welding
      It needs 3, and its evidence can supply 1.

    Welding: 1 of 3, short by 2
      counted      #1  Welding/gate.txt
      ignored          Welding/gate.txt - Shortcut.lnk (clutter)
      ignored          Welding/gate.txt:Zone.Identifier (clutter)
    """

  with_files(files, () => {
    expect run_command("p --needs needs --max-uses 1") == reported(1, expected)
  })
}

test "only the end of a name makes it a shortcut or a mark, and a form may have such a name" {
  files = [
    ("needs", "Welding: 3\n"),
    ("forms/job.txt", "Job:\n"),
    ("forms/site.lnk", "Site:\n"),
    ("p/Welding/a.lnk.txt", "Job: gate\n"),
    ("p/Welding/b-lnk", "Job: rail\n"),
    ("p/Welding/c.txt", "Site:\n"),
    ("p/Welding/d.txt", "Job: tank\n"),
    ("p/Welding/may/d.LNK", "Job: tank\n"),
    ("p/Welding/may/e.jpgzone.IDENTIFIER", download_mark),
  ]

  expected = """
    Skills with enough evidence: 1 of 1
    Required places filled: 3 of 3
    Separate pieces: 3, each usable for 1 skill
    Blank forms supplied: 2

    Welding: 3 of 3, enough
      counted      #1  Welding/a.lnk.txt
      counted      #2  Welding/b-lnk
      blank form       Welding/c.txt
      counted      #3  Welding/d.txt
      ignored          Welding/may/d.LNK (clutter)
      ignored          Welding/may/e.jpgzone.IDENTIFIER (clutter)
    """

  with_files(files, () => {
    expect run_command("p --needs needs --max-uses 1 --blank forms") == reported(0, expected)
  })
}

test "a name that only resembles clutter is evidence, and a hidden one is hidden" {
  files = [
    ("needs", "Welding: 4\n"),
    ("p/Welding/.gate.txt~", "a\n"),
    ("p/Welding/Thumbs.db.txt", "b\n"),
    ("p/Welding/a~b.txt", "c\n"),
    ("p/Welding/my desktop.ini", "d\n"),
    ("p/Welding/week 1/DESKTOP.INI", "e\n"),
    ("p/Welding/week 1/ehThumbs.DB", "f\n"),
    ("p/Welding/~$gate.docx", "g\n"),
    ("p/Welding/~notes.txt", "h\n"),
  ]

  expected = """
    Skills with enough evidence: 1 of 1
    Required places filled: 4 of 4
    Separate pieces: 4, each usable for 1 skill
    Blank forms supplied: 0

    Welding: 4 of 4, enough
      ignored          Welding/.gate.txt~ (hidden)
      counted      #1  Welding/Thumbs.db.txt
      counted      #2  Welding/a~b.txt
      counted      #3  Welding/my desktop.ini
      ignored          Welding/week 1/DESKTOP.INI (clutter)
      ignored          Welding/week 1/ehThumbs.DB (clutter)
      ignored          Welding/~$gate.docx (clutter)
      counted      #4  Welding/~notes.txt
    """

  with_files(files, () => {
    expect run_command("p --needs needs --max-uses 1") == reported(0, expected)
  })
}

test "clutter files nothing under its skill, and a skill's own name isn't clutter" {
  files = [
    ("needs", "Brazing: 1\nWelding~: 1\n"),
    ("p/Brazing/gate.txt~", "Job: gate\n"),
    ("p/Brazing/old~/boiler.txt", "Job: boiler\n"),
    ("p/Welding~/gate.txt", "Job: gate\n"),
  ]

  expected = """
    Skills with enough evidence: 1 of 2
    Required places filled: 1 of 2
    Separate pieces: 1, each usable for 2 skills
    Blank forms supplied: 0

    Shortfall of 1: Brazing
      It needs 1, and its evidence can supply 0.

    Brazing: 0 of 1, short by 1
      ignored          Brazing/gate.txt~ (clutter)
      ignored          Brazing/old~ (clutter)

    Welding~: 1 of 1, enough
      counted      #1  Welding~/gate.txt
    """

  with_files(files, () => {
    expect run_command("p --needs needs --max-uses 2") == reported(1, expected)
  })
}

test "a folder at the top with a clutter name is still said to match no skill" {
  with_boiler_and_gate(() => {
    write_file("p/Welding~/gate.txt", "Job: ga")
    result = run_command("p --needs needs --max-uses 1")
    expect result.stdout.contains("\nFolders that match no skill: Welding~\n")
  })
}
