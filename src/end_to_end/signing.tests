// Which lines --sign adds, and when it refuses to. saving.tests has what can go wrong as they're
// saved.
import codec
import random
import sha256
import server/scenarios { CommandResult, read_file, run_command, write_file }
import ./helpers {
  Content, Folder, expect_no_signing, in_portfolio, refusal, reported, twins, with_boiler_and_gate,
  with_files, with_rulings,
}
import ../samples { boiler, gate, pick, tap }

with scenarios

// Checks what --sign says and leaves in the file, and that the next survey says the same.
fn expect_signing(survey_command: Str, sign: Str, expected: CommandResult, saved: Str) {
  expect run_command("{survey_command} {sign}") == expected
  expect read_file("rulings") == saved
  expect run_command(survey_command) == expected
}

test "--sign signs the pieces that counted for that skill, and no others" {
  files = [
    ("needs", "Brazing: 1\nWelding: 2\n"),
    ("form", "Job:\n"),
    ("rulings", ""),
    ("p/Brazing/boiler.txt", "Job: boiler\n"),
    ("p/Welding/boiler.txt", "Job: boiler\n"),
    ("p/Welding/gate.txt", "Job: gate\n"),
    ("p/Welding/gate2.txt", "Job: gate\n"),
    ("p/Welding/next.txt", "Job:\n"),
  ]

  expected = """
    Skills with enough evidence: 2 of 2
    Required places filled: 3 of 3
    Separate pieces: 2, each usable for 2 skills
    Blank forms supplied: 1

    Brazing: 1 of 1, enough
      counted      #1  Brazing/boiler.txt [679fab4fba0898be]

    Welding: 2 of 2, enough
      signed       #1  Welding/boiler.txt [679fab4fba0898be]
      signed       #2  Welding/gate.txt [5f3999c5601d4d87]
      duplicate    #2  Welding/gate2.txt [5f3999c5601d4d87]
      blank form       Welding/next.txt
    """

  with_files(files, () => {
    expect_signing(
      "{with_rulings} 2 --blank form",
      "--sign Welding",
      reported(0, expected),
      saved: "sign {boiler} Welding\nsign {gate} Welding\n",
    )
  })
}

test "--sign adds just what isn't signed yet, though another skill is short" {
  written = "sign {boiler} Brazing\nsign 092a2fdbbaebf2d2 Pipe work\n# checked in March"
  files = [
    ("needs", "Brazing: 1\nWelding: 2\nPipe work: 2\n"),
    ("rulings", written[..]),
    ("p/Brazing/boiler.txt", "Job: boiler\n"),
    ("p/Brazing/tank.txt", "Job: tank\n"),
    ("p/Welding/boiler.txt", "Job: boiler\n"),
    ("p/Pipe work/sink.txt", "Job: sink\n"),
    ("p/Pipe work/tap.txt", "Job: tap\n"),
  ]

  expected = """
    Skills with enough evidence: 2 of 3
    Required places filled: 3 of 5
    Separate pieces: 4, each usable for 1 skill
    Blank forms supplied: 0
    Places that could be filled without the sign-offs: 4 of 5

    Shortfall of 2: Welding
      It needs 2, and its evidence can supply 0.

    Brazing: 1 of 1, enough
      signed       #1  Brazing/boiler.txt [679fab4fba0898be]
      spare        #2  Brazing/tank.txt [9c93c546c3bad4b2]

    Welding: 0 of 2, short by 2
      elsewhere    #1  Welding/boiler.txt (serves Brazing) [679fab4fba0898be]

    Pipe work: 2 of 2, enough
      signed       #3  Pipe work/sink.txt [092a2fdbbaebf2d2]
      signed       #4  Pipe work/tap.txt [96620dab5fed13cd]
    """

  with_files(files, () => {
    expect_signing(
      "{with_rulings} 1",
      "--sign 'Pipe work' --sign Brazing --sign 'Pipe work'",
      reported(1, expected),
      saved: "{written}\nsign {tap} Pipe work\n",
    )
  })
}

test "a comment that ends with a carriage return doesn't hide a rejection" {
  written = "# March\rreject {gate}\r\n\r# April\rreject 9c93c546c3bad4b2\r"
  files = [
    ("needs", "Welding: 1\r\n"),
    ("rulings", written[..]),
    ("p/Welding/gate.txt", "Job: gate\n"),
    ("p/Welding/rail.txt", "Job: rail\n"),
  ]

  expected = """
    Skills with enough evidence: 1 of 1
    Required places filled: 1 of 1
    Separate pieces: 1, each usable for 1 skill
    Blank forms supplied: 0
    Line 5 of the rulings matches nothing: reject 9c93c546c3bad4b2

    Welding: 1 of 1, enough
      rejected         Welding/gate.txt [5f3999c5601d4d87]
      signed       #1  Welding/rail.txt [04c4ad7223bee4b7]
    """

  with_files(files, () => {
    expect_signing(
      "{with_rulings} 1",
      "--sign Welding",
      reported(0, expected),
      saved: "{written}\nsign 04c4ad7223bee4b7 Welding\n",
    )
  })
}

test "the report is allocated again, since signing can move other skills' pieces" {
  with_files([("needs", "a: 1\nb: 1\nc: 2\n"), ("rulings", "")], () => {
    for name in ["a/1", "a/2", "a/3", "b/2", "b/3", "c/1", "c/5"] {
      write_file("p/{name}", name[2..])
    }

    expect run_command("{with_rulings} 1").stdout.contains("counted      #3  a/3")

    result = run_command("{with_rulings} 1 --sign c")
    expect result.stdout.contains("counted      #2  a/2")
      and result == run_command("{with_rulings} 1")
  })
}

test "nothing is signed if one of the skills is short or isn't listed" {
  expected = """
    Skills with enough evidence: 1 of 2
    Required places filled: 2 of 3
    Separate pieces: 2, each usable for 1 skill
    Blank forms supplied: 0

    Shortfall of 1: Welding
      It needs 2, and its evidence can supply 1.

    Brazing: 1 of 1, enough
      counted      #1  Brazing/boiler.txt [679fab4fba0898be]

    Welding: 1 of 2, short by 1
      counted      #2  Welding/gate.txt [5f3999c5601d4d87]
    """

  with_boiler_and_gate(() => {
    write_file("needs", "Brazing: 1\nWelding: 2\n")
    write_file("rulings", "")
    expect_no_signing(
      "{with_rulings} 1 --sign Brazing --sign Welding",
      "can't sign Welding: this skill is short by 1",
    )
    expect_no_signing(
      "{with_rulings} 1 {each("", "--sign Brazing")} --sign Soldering",
      "can't sign Soldering: this skill isn't in the list of needs",
    )
    expect run_command("{with_rulings} 1") == reported(1, expected)
  })
}

test "nothing is signed if a sign-off that matches nothing has the place or the use" {
  with_boiler_and_gate(() => {
    write_file("rulings", "sign {gate} Brazing\n")
    expect_no_signing(
      "{with_rulings} 1 --sign Welding",
      "can't sign Welding: this fingerprint would be signed for more skills than the reuse limit",
    )

    write_file("needs", "Brazing: 1\n")
    write_file("rulings", "sign fac0bac70a7ea5e2 Brazing\n")
    expect_no_signing(
      "{with_rulings} 1 --sign Brazing",
      "can't sign Brazing: this skill would have more fingerprints signed than it needs",
    )
  })
}

test "nothing is signed if a new line would fit two pieces" {
  with_boiler_and_gate(() => {
    write_file("needs", "Brazing: 1\nWelding: {each(1, 2, 3)}\n")
    write_file("rulings", "")
    for at, twin in twins { write_file("p/Welding/{at}", twin) }
    expect_no_signing(
      "{with_rulings} 1 --sign Welding --sign Brazing",
      "can't sign Welding: this ruling fits two different pieces, which have the same fingerprint",
    )
  })
}

test "--sign needs a file of rulings that a survey would accept" {
  with_boiler_and_gate(() => {
    expect run_command("p --needs needs --max-uses 1 --sign Welding")
      == refusal("--sign needs --rulings (see --help)")

    command = "{with_rulings} 1 --sign Welding"
    expect_no_signing(command, "rulings: no such file or folder")
    write_file("rulings", "reject 0\n")
    expect_no_signing(command, "rulings:1: a fingerprint has to be 16 hex digits")
  })
}

test "--sign changes neither the portfolio nor a blank form" {
  with_boiler_and_gate(() => {
    (path, reason) = each(
      ("p/rulings", "it's part of the portfolio"),
      ("p/Brazing/rulings", "it's part of the portfolio"),
      ("forms/rulings", "it's among the blank forms"),
    )
    write_file("forms/job", "Job:\n")
    write_file(path, "")
    command = "p --needs needs --max-uses 1 --blank forms --rulings {path}"
    expect_no_signing(
      "{command} --sign Welding",
      "can't add to the file of rulings: {reason}",
      path,
    )

    // With nothing to add, it doesn't matter where the file is.
    write_file(path, "sign {gate} Welding")
    result = run_command("{command} --sign Welding")
    expect result.exit_code == 0 and result == run_command(command)
    expect read_file(path) == "sign {gate} Welding"
  })
}

test "rulings that are kept in the portfolio can be read, though not added to" {
  files = [("needs", "Welding: 1\n"), ("p/rulings", ""), ("p/Welding/gate.txt", "Job: gate\n")]
  expected = """
    Skills with enough evidence: 1 of 1
    Required places filled: 1 of 1
    Separate pieces: 1, each usable for 1 skill
    Blank forms supplied: 0

    Welding: 1 of 1, enough
      counted      #1  Welding/gate.txt [5f3999c5601d4d87]
    """

  with_files(files, () => {
    command = "p --needs needs --max-uses 1 --rulings p/rulings"
    expect_no_signing("{command} --sign Welding", in_portfolio, "p/rulings")
    expect run_command(command) == reported(0, expected)
  })
}

type Verb = sign | reject

// What --sign should leave in the file, worked out from the report of a survey without it. This is
// none if one of the skills is short.
fn signed_by_hand(written: Str, report: Str, skills: [Folder]) -> Text? {
  var lines = ""
  for section in report.split_text("\n\n") {
    skill = skills.first_where(one => section.starts_with("{one.name}: ")) else continue
    if not section.lines()[0].ends_with(", enough") { return none }
    for row in section.lines().filter(line => line.starts_with("  counted")) {
      lines.add("sign {row.last_bytes(17)[..16]} {skill.name}\n")
    }
  }

  if lines != "" and written != "" and not written.ends_with("\n") { lines = "\n" + lines }
  written + lines
}

test "--sign does what copying the counted rows by hand and surveying again would" (seed: u32) {
  with_files([("form", "blank")], () => {
    var rng = random.new(Int(seed))
    write_file("needs", "c: {rng.below(3)}\na: {rng.below(3)}\nb: {rng.below(4)}\n")
    for at in 0..8 + rng.below(16) {
      content = Content.all[rng.below(Content.all.size)]
      write_file("p/{Folder.all[rng.below(3)].name}/{at}", content.name)
    }

    var written = ""
    for _ in 0..rng.below(4) {
      fingerprint = codec.hex(sha256.sha256(Content.all[rng.below(Content.all.size)].name)[..8])
      written.add(pick(edit rng, ["\n", "\r", "\r\n", "\r# checked\r"]))
      written.add("{Verb.all[rng.below(2)].name} {fingerprint} {Folder.all[rng.below(3)].name}")
    }

    written.add(pick(edit rng, ["", "\n", "\r", "\r\n"]))
    write_file("rulings", written)
    var skills = List<Folder>()
    for _ in 0..=rng.below(3) { skills.push(Folder.all[rng.below(3)]) }

    command = "{with_rulings} {1 + rng.below(2)} --blank form"
    before = run_command(command)
    result = run_command(command + skills.map(skill => " --sign {skill.name}").join(""))
    saved = read_file("rulings")
    if before.exit_code == 2 {
      expect result == before and saved == written
      return
    }

    if signed_by_hand(written, before.stdout, skills) is some(expected) {
      write_file("rulings", expected)
      after = run_command(command)
      if after.exit_code != 2 {
        expect result == after and saved == expected
        return
      }

      // The refusal gives a line, and --sign gives that line's skill.
      (number, some(reason)) =
        after.stderr.trim_prefix("evidence: rulings:").cut(':') else panic("no line")
      line = expected.replace("\r\n", "\n")
        .split_in(ascii_set("\r\n"))
        .list()[(number.to_int() else 0) - 1]
      expect result.stderr == "evidence: can't sign {line.last_bytes(1)}:{reason}"
    } else {
      expect skills.any(skill => {
        result.stderr.starts_with("evidence: can't sign {skill.name}: this skill is short by ")
          and signed_by_hand(written, before.stdout, [skill]) is none
      })
    }

    expect result.exit_code == 2 and result.stdout == "" and saved == written
  })
}
