// Surveys under a file of rulings, which they only read.
import server/scenarios { CommandResult, main_host, run_command, write_file }
import ./helpers {
  refusal, reported, twins, twins_fingerprint, with_boiler_and_gate, with_files, with_rulings,
}
import ../samples { boiler, gate }

with scenarios

fn fits_two_pieces(line_number: Int) -> CommandResult {
  refusal(
    "rulings:{line_number}: this ruling fits two different pieces, which have the same fingerprint"
  )
}

test "an empty file of rulings only adds the fingerprints" {
  with_boiler_and_gate(() => {
    write_file("rulings", "")
    plain = run_command("p --needs needs --max-uses 1").stdout
    expected =
      plain.replace("boiler.txt", "boiler.txt [{boiler}]").replace("gate.txt", "gate.txt [{gate}]")
    expect run_command("{with_rulings} 1") == CommandResult { exit_code: 0, stdout: expected }
  })
}

test "rejected contents count nowhere, under any name" {
  files = [
    ("needs", "Brazing: 1\nWelding: 2\n"),
    ("p/Brazing/boiler.txt", "Job: boiler\n"),
    ("p/Welding/boiler.txt", "Job: boiler\n"),
    ("p/Welding/boiler2.txt", "Job: boiler, witnessed\n"),
    ("p/Welding/copy.txt", "Job: boiler\n"),
    ("p/Welding/gate.txt", "Job: gate\n"),
    ("rulings", "# Nobody witnessed it.\nreject 679fab4fba0898be\n"),
  ]

  expected = """
    Skills with enough evidence: 1 of 2
    Required places filled: 2 of 3
    Separate pieces: 2, each usable for 2 skills
    Blank forms supplied: 0

    Shortfall of 1: Brazing
      It needs 1, and its evidence can supply 0.

    Brazing: 0 of 1, short by 1
      rejected         Brazing/boiler.txt [679fab4fba0898be]

    Welding: 2 of 2, enough
      rejected         Welding/boiler.txt [679fab4fba0898be]
      counted      #1  Welding/boiler2.txt [f9181d7e10d2e28f]
      rejected         Welding/copy.txt [679fab4fba0898be]
      counted      #2  Welding/gate.txt [5f3999c5601d4d87]
    """

  with_files(files, () => {
    expect run_command("{with_rulings} 2") == reported(1, expected)
  })
}

test "contents can be rejected for one skill and signed for another" {
  files = [
    ("needs", "Pipe bending: 1\nWelding: 1\n"),
    ("p/Pipe bending/boiler.txt", "Job: boiler\n"),
    ("p/Pipe bending/rail.txt", "Job: rail\n"),
    ("p/Welding/boiler.txt", "Job: boiler\n"),
    ("rulings", "\r\n  reject 679FAB4FBA0898BE Pipe bending \r\nsign 679fab4fba0898be Welding\r\n"),
  ]

  expected = """
    Skills with enough evidence: 2 of 2
    Required places filled: 2 of 2
    Separate pieces: 2, each usable for 1 skill
    Blank forms supplied: 0

    Pipe bending: 1 of 1, enough
      rejected         Pipe bending/boiler.txt [679fab4fba0898be]
      counted      #1  Pipe bending/rail.txt [04c4ad7223bee4b7]

    Welding: 1 of 1, enough
      signed       #2  Welding/boiler.txt [679fab4fba0898be]
    """

  with_files(files, () => {
    expect run_command("{with_rulings} 1") == reported(0, expected)
  })
}

test "skills compete only for the uses that aren't signed" {
  files = [
    ("needs", "Brazing: 1\nCutting: 1\nWelding: 3\n"),
    ("p/Brazing/boiler.txt", "Job: boiler\n"),
    ("p/Cutting/boiler.txt", "Job: boiler\n"),
    ("p/Welding/boiler.txt", "Job: boiler\n"),
    ("p/Welding/gate.txt", "Job: gate\n"),
    ("p/Welding/same gate.txt", "Job: gate\n"),
    (
      "rulings",
      "sign 679fab4fba0898be Brazing\nsign 5f3999c5601d4d87 Welding\nsign 679FAB4FBA0898BE Brazing\n",
    ),
  ]

  expected = """
    Skills with enough evidence: 2 of 3
    Required places filled: 3 of 5
    Separate pieces: 2, each usable for 2 skills
    Blank forms supplied: 0

    Shortfall of 2, in competing skills: Cutting, Welding
      Together they need 4, and their evidence can supply 2.
      contested    #1  Cutting/boiler.txt (filed under Cutting, Welding)

    Brazing: 1 of 1, enough
      signed       #1  Brazing/boiler.txt [679fab4fba0898be]

    Cutting: 1 of 1, enough
      counted      #1  Cutting/boiler.txt [679fab4fba0898be]

    Welding: 1 of 3, short by 2
      elsewhere    #1  Welding/boiler.txt (serves Brazing, Cutting) [679fab4fba0898be]
      signed       #2  Welding/gate.txt [5f3999c5601d4d87]
      duplicate    #2  Welding/same gate.txt [5f3999c5601d4d87]
    """

  with_files(files, () => {
    expect run_command("{with_rulings} 2") == reported(1, expected)
  })
}

test "the summary says when the sign-offs cost a place" {
  files = [
    ("needs", "Brazing: 1\nWelding: 1\n"),
    ("p/Brazing/boiler.txt", "Job: boiler\n"),
    ("p/Brazing/tank.txt", "Job: tank\n"),
    ("p/Welding/boiler.txt", "Job: boiler\n"),
    ("rulings", "sign 679fab4fba0898be Brazing\nreject 9c93c546c3bad4b2 Welding\n"),
  ]

  expected = """
    Skills with enough evidence: 1 of 2
    Required places filled: 1 of 2
    Separate pieces: 2, each usable for 1 skill
    Blank forms supplied: 0
    Line 2 of the rulings matches nothing: reject 9c93c546c3bad4b2 Welding
    Places that could be filled without the sign-offs: 2 of 2

    Shortfall of 1: Welding
      It needs 1, and its evidence can supply 0.

    Brazing: 1 of 1, enough
      signed       #1  Brazing/boiler.txt [679fab4fba0898be]
      spare        #2  Brazing/tank.txt [9c93c546c3bad4b2]

    Welding: 0 of 1, short by 1
      elsewhere    #1  Welding/boiler.txt (serves Brazing) [679fab4fba0898be]
    """

  with_files(files, () => {
    expect run_command("{with_rulings} 1") == reported(1, expected)
  })
}

test "a signed piece that leaves its skill's folder frees its use" {
  files = [
    ("needs", "Brazing: 1\nWelding: 1\n"),
    ("rulings", "sign 679fab4fba0898be Brazing\n"),
    ("p/Brazing/tank.txt", "Job: tank\n"),
    ("p/Welding/boiler.txt", "Job: boiler\n"),
  ]

  expected = """
    Skills with enough evidence: 2 of 2
    Required places filled: 2 of 2
    Separate pieces: 2, each usable for 1 skill
    Blank forms supplied: 0
    Line 1 of the rulings matches nothing: sign 679fab4fba0898be Brazing

    Brazing: 1 of 1, enough
      counted      #1  Brazing/tank.txt [9c93c546c3bad4b2]

    Welding: 1 of 1, enough
      counted      #2  Welding/boiler.txt [679fab4fba0898be]
    """

  with_files(files, () => {
    expect run_command("{with_rulings} 1") == reported(0, expected)
  })
}

test "a ruling on clutter, a reworked file, a blank form or another folder matches nothing" {
  files = [
    ("needs", "Brazing: 1\nWelding: 3\n"),
    ("p/Brazing/boiler.txt", "Job: boiler\n"),
    ("p/Welding/boiler.txt~", "Job: boiler\n"),
    ("p/Welding/gate.txt", "Job: gate, redone\n"),
    ("p/Welding/next.txt", "Job:\n"),
    ("p/misc/tank.txt", "Job: tank\n"),
    ("forms/2026/job.txt~", "Job:\n"),
    ("forms/desktop.ini", "[.ShellClassInfo]\n"),
    (
      "rulings",
      "# March\nsign 679fab4fba0898be Welding\nsign 5f3999c5601d4d87 Welding\n\nsign ee59ef02558cde70 Welding\nreject 9c93c546c3bad4b2\n",
    ),
  ]

  expected = """
    Skills with enough evidence: 1 of 2
    Required places filled: 2 of 4
    Separate pieces: 2, each usable for 1 skill
    Blank forms supplied: 2
    Folders that match no skill: misc
    Line 2 of the rulings matches nothing: sign 679fab4fba0898be Welding
    Line 3 of the rulings matches nothing: sign 5f3999c5601d4d87 Welding
    Line 5 of the rulings matches nothing: sign ee59ef02558cde70 Welding
    Line 6 of the rulings matches nothing: reject 9c93c546c3bad4b2

    Shortfall of 2: Welding
      It needs 3, and its evidence can supply 1.

    Brazing: 1 of 1, enough
      counted      #1  Brazing/boiler.txt [679fab4fba0898be]

    Welding: 1 of 3, short by 2
      ignored          Welding/boiler.txt~ (clutter)
      counted      #2  Welding/gate.txt [68ce3e302f47c598]
      blank form       Welding/next.txt
    """

  with_files(files, () => {
    expect run_command("{with_rulings} 1 --blank forms") == reported(1, expected)
  })
}

test "each line that matches nothing is given as written, and in order" {
  with_boiler_and_gate(() => {
    lines = [
      " sign\t{boiler.upper_ascii()}  Welding\t",
      "reject {gate} Brazing",
      "sign {boiler} Welding",
    ]
    write_file("rulings", lines.join("\r\n"))
    result = run_command("{with_rulings} 1")
    expect result.exit_code == 0 and result.stdout.contains("""
      Blank forms supplied: 0
      Line 1 of the rulings matches nothing: sign\t679FAB4FBA0898BE  Welding
      Line 2 of the rulings matches nothing: reject {gate} Brazing
      Line 3 of the rulings matches nothing: sign {boiler} Welding

      Brazing: 1 of 1, enough
        counted      #1  Brazing/boiler.txt [{boiler}]
      """)
  })
}

test "a tab is shown in a ruling, but not in a name" {
  files = [
    ("needs", "Welding: 1\n"),
    ("rulings", "reject\t9c93c546c3bad4b2\tWelding\nreject 9c93c546c3bad4b2 Welding\n"),
    ("p/Welding/my\tgate.txt", "Job: gate\n"),
  ]

  expected = """
    Skills with enough evidence: 1 of 1
    Required places filled: 1 of 1
    Separate pieces: 1, each usable for 1 skill
    Blank forms supplied: 0
    Line 1 of the rulings matches nothing: reject\t9c93c546c3bad4b2\tWelding
    Line 2 of the rulings matches nothing: reject 9c93c546c3bad4b2 Welding

    Welding: 1 of 1, enough
      counted      #1  Welding/my\u{fffd}gate.txt [5f3999c5601d4d87]
    """

  with_files(files, () => {
    expect run_command("{with_rulings} 1") == reported(0, expected)
  })
}

test "rulings that can't be read or kept give no verdict" {
  with_boiler_and_gate(() => {
    command = "{with_rulings} 1"
    expect run_command(command) == refusal("rulings: no such file or folder")

    write_file("rulings", "sign {boiler} Brazing\nsign {boiler} Brazing\nsign {boiler} Welding\n")
    expect run_command(command)
      == refusal("rulings:3: this fingerprint would be signed for more skills than the reuse limit")

    write_file("rulings", "sign {gate} Welding\nreject {gate}\nsign {gate}\n")
    expect run_command(command)
      == refusal("rulings:2: this fingerprint would be both signed and rejected for one skill")

    expect run_command("{command} --rulings needs")
      == refusal("--rulings was given twice (see --help)")

    main_host().edit_disk(disk => { disk.denied = ["rulings"] })
    expect run_command(command) == refusal("rulings: access is denied")
  })
}

test "a ruling that fits two different pieces is refused" {
  with_boiler_and_gate(() => {
    for at, twin in twins { write_file("p/Welding/{at}", twin) }
    write_file("rulings", "reject {gate}\n")
    expect run_command("{with_rulings} 1").stdout.contains("Separate pieces: 3,")

    (verb, skill) = each(("reject", ""), ("reject", "Welding"), ("sign", "Welding"))
    write_file("rulings", "reject {gate}\n{verb} {twins_fingerprint} {skill}\n")
    expect run_command("{with_rulings} 1") == fits_two_pieces(2)
  })
}

test "a ruling that fits two pieces is refused by its line's number, counting comments" {
  files = [
    ("needs", "Welding: 1\n"),
    ("rulings", "# March\nreject {twins_fingerprint}\n"[..]),
    ("p/Welding/a.txt", twins[0]),
    ("p/Welding/b.txt", twins[1]),
  ]

  with_files(files, () => { expect run_command("{with_rulings} 1") == fits_two_pieces(2) })
}

test "a ruling doesn't fit a blank form or another skill's piece that has its fingerprint" {
  with_boiler_and_gate(() => {
    write_file("p/Brazing/twin", twins[0])
    write_file("p/Welding/twin", twins[1])
    write_file("rulings", "reject {twins_fingerprint} Brazing\nsign {twins_fingerprint} Welding\n")
    apart = run_command("{with_rulings} 1").stdout
    expect apart.contains("rejected         Brazing/twin")
      and apart.contains("signed       #3  Welding/twin")

    write_file("rulings", "reject {twins_fingerprint}\n")
    expect run_command("{with_rulings} 1") == fits_two_pieces(1)

    blank = run_command("{with_rulings} 1 --blank p/Brazing/twin").stdout
    expect blank.contains("blank form       Brazing/twin\n")
      and blank.contains("rejected         Welding/twin")
  })
}
