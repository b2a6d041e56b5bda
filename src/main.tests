// These tests run the real main on a simulated machine.
import codec
import random
import sha256
import server/scenarios {
  CommandResult, main_host, read_file, run_command, start_command, write_file,
}
import ./end_to_end/helpers {
  expect_no_signing, refusal, reported, twins, with_boiler_and_gate, with_files, with_rulings,
}
import ./problem { Problem }
import ./samples { boiler, gate, pick, tap }

const usual = "p --needs needs --blank form --max-uses"

fn with_portfolio(scene: fn()) {
  files = [
    ("needs", "Brazing: 2\nWelding: 2\nSafety: 1\n"),
    ("form", "Job:"),
    ("p/Brazing/boiler.txt", "Job: boiler"),
    ("p/Brazing/joint.jpg", "joint"),
    ("p/Welding/boiler copy.txt", "Job: boiler"),
    ("p/Welding/boiler.txt", "Job: boiler"),
    ("p/Welding/gate.txt", "Job: gate"),
    ("p/Welding/next job.txt", "Job:"),
    ("p/Safety/ladder.jpg", "ladder"),
    ("p/Safety/mask.jpg", "mask"),
  ]

  with_files(files, scene)
}

test "a shortfall names the competing skills, and every file is accounted for" with scenarios {
  expected = """
    Skills with enough evidence: 2 of 3
    Required places filled: 4 of 5
    Separate pieces: 5, each usable for 1 skill
    Blank forms supplied: 1

    Shortfall of 1, in competing skills: Brazing, Welding
      Together they need 4, and their evidence can supply 3.
      contested    #1  Brazing/boiler.txt (filed under Brazing, Welding)

    Brazing: 2 of 2, enough
      counted      #1  Brazing/boiler.txt
      counted      #2  Brazing/joint.jpg

    Welding: 1 of 2, short by 1
      elsewhere    #1  Welding/boiler copy.txt (serves Brazing)
      duplicate    #1  Welding/boiler.txt
      counted      #3  Welding/gate.txt
      blank form       Welding/next job.txt

    Safety: 1 of 1, enough
      counted      #4  Safety/ladder.jpg
      spare        #5  Safety/mask.jpg
    """

  with_portfolio(() => { expect run_command("{usual} 1") == reported(1, expected) })
}

test "allowing reuse ends that shortfall" with scenarios {
  with_portfolio(() => {
    result = run_command("{usual} 2")
    expect result.exit_code == 0 and not result.stdout.contains("Shortfall")
    expect result.stdout.starts_with("Skills with enough evidence: 3 of 3\n")
  })
}

test "an unreadable folder is noted beside the shortfall" with scenarios {
  with_portfolio(() => {
    main_host().edit_disk(disk => { disk.denied = ["p/Safety"] })
    result = run_command("{usual} 2")
    expect result.exit_code == 1
    expect result.stdout.contains("what couldn't be read:\n  not read         Safety (unreadable")
  })
}

test "the usual limit is enough for 50 skills that take a long search" {
  var rng = random.new(1), problem = Problem { needs: List.filled(50, 4), filed: [], max_uses: 1 }
  for piece in 0..150 {
    var skills: List<Size> = [piece % 50]
    skills.push_unique(rng.below(50))
    problem.filed.push(skills)
  }

  expect not allocation.allocate(problem, max_steps: 100_000).completes_most
  expect allocation.allocate(problem, search_steps).completes_most
}

test "a mistake in what the coordinator supplies gives no verdict" with scenarios {
  with_boiler_and_gate(() => {
    write_file("form", "Job:")
    expect run_command("q --needs needs --max-uses 1") == refusal("q: no such file or folder")
    expect run_command("p --needs x --max-uses 1") == refusal("x: no such file or folder")
    expect run_command("{usual} 1 --blank x") == refusal("x: no such file or folder")
    expect run_command("{usual} 1 --linked x") == refusal("x: no such file or folder")
    expect run_command("{usual} 1 --linked form") == refusal("form: it isn't a folder")
    expect run_command("{usual} 0").exit_code == 2

    write_file("lost", "")
    expect run_command("{usual} 1 --blank lost")
      == refusal("can't read the blank form lost (empty)")

    write_file("forms/old/job", "Task:")
    main_host().edit_disk(disk => { disk.denied = ["forms/old"] })
    expect run_command("{usual} 1 --blank forms")
      == refusal("can't read the blank form forms/old (unreadable: access is denied)")

    write_file("needs", "# to do\n")
    expect run_command("{usual} 1") == refusal("needs: no skills are listed")

    write_file("needs", "Brazing: 2\nBrazing: 1\n")
    expect run_command("{usual} 1") == refusal("needs:2: this skill is already listed")
  })
}

test "a comment that ends with a carriage return doesn't hide a requirement" with scenarios {
  files = [
    ("needs", "Brazing: 1\n# later\rWelding: 1\r"),
    ("p/Brazing/tank.txt", "Job: tank\n"),
    ("p/Welding/Thumbs.db", "cache\n"),
  ]

  expected = """
    Skills with enough evidence: 1 of 2
    Required places filled: 1 of 2
    Separate pieces: 1, each usable for 1 skill
    Blank forms supplied: 0

    Shortfall of 1: Welding
      It needs 1, and its evidence can supply 0.

    Brazing: 1 of 1, enough
      counted      #1  Brazing/tank.txt

    Welding: 0 of 1, short by 1
      ignored          Welding/Thumbs.db (clutter)
    """

  with_files(files, () => {
    command = "p --needs needs --max-uses 1"
    expect run_command(command) == reported(1, expected)

    write_file("needs", "# Year 1\rBrazing: 1\r\nWelding: two\r")
    expect run_command(command)
      == refusal("needs:3: the number of pieces has to be a whole number, 0 or more")
  })
}

test "a second list or limit is refused, and doesn't replace the first" with scenarios {
  with_boiler_and_gate(() => {
    write_file("more", "Welding: 1\n")
    (option, value) = each(("--needs", "more"), ("--max-uses", "2"))
    expect run_command("p --needs needs --max-uses 1 {option} {value}")
      == refusal("{option} was given twice (see --help)")
  })
}

test "a report that can't be written gives no verdict" with scenarios {
  with_boiler_and_gate(() => {
    process = start_command("p --needs needs --max-uses 1")
    process.close_output()
    expect process.wait_for_exit(1m) == 3
  })
}

// There are few of each, so that generated portfolios have many copies.
type Folder = a | b | c
type Content = blank | empty | clutter | one | two | three | four
type Need = Int where 0 <= it <= 3
type Uses = Int where 1 <= it <= 3

// The most places that can be filled, by König's theorem: the least, over every set of skills, of
// what the set's evidence can supply and what the other skills need.
fn most_places(files: [(Folder, Content)], needs: [Need], max_uses: Int) -> Int {
  var least = needs.sum(need => Int(need))
  for set in 0..8 {
    inside = Folder.all.filter(folder => (set >> Int(folder)) % 2 == 1)
    var places =
      Folder.all.sum(folder => if inside.has(folder) { 0 } else { Int(needs[Int(folder)]) })
    for content in [Content.one, :two, :three, :four] {
      places += min(max_uses, inside.count(folder => files.has((folder, content))))
    }

    least = min(least, places)
  }

  least
}

test "any portfolio's report agrees with a model" (
  files: List<(Folder, Content)>,
  needs: [Need; 3],
  max_uses: Uses,
) with scenarios {
  with_files([("form", "blank"), ("p/unlisted/job", "Job: gate")], () => {
    write_file("needs", "a: {needs[0]}\nb: {needs[1]}\nc: {needs[2]}\n")
    for at, (folder, content) in files {
      write_file(
        "p/{folder.name}/{content.name}-{at}{if content == :clutter { "~" } else { "" }}",
        if content == :empty { "" } else { content.name },
      )
    }

    result = run_command("{usual} {max_uses}")
    places = most_places(files, needs, max_uses)
    total = needs.sum(need => Int(need))
    expect result.exit_code == Int(places < total)
    expect result.stdout.contains("Required places filled: {places} of {total}\n")

    // Each of these is a name without its number, such as a/two.
    counted = result.stdout.lines()
      .filter(line => line.starts_with("  counted"))
      .map(line => line[19..].cut('-').0)
    expect counted.size == places and Set.of(counted).size == places
    for content in Content.all {
      limit = if content is :blank | :empty | :clutter { 0 } else { max_uses }
      expect counted.count(name => name.ends_with(content.name)) <= limit
    }
  })
}

// Checks what --sign says and leaves in the file, and that the next survey says the same.
fn expect_signing(survey_command: Str, sign: Str, expected: CommandResult, saved: Str) {
  expect run_command("{survey_command} {sign}") == expected
  expect read_file("rulings") == saved
  expect run_command(survey_command) == expected
}

test "--sign signs the pieces that counted for that skill, and no others" with scenarios {
  files = [
    ("needs", "Brazing: 1\nWelding: 2\n"),
    ("form", "Job:\n"),
    ("rulings", ""),
    ("p/Brazing/boiler.txt", "Job: boiler\n"),
    ("p/Welding/boiler.txt", "Job: boiler\n"),
    ("p/Welding/gate.txt", "Job: gate\n"),
    ("p/Welding/gate2.txt", "Job: gate\n"),
    ("p/Welding/next.txt", "Job:\n"),
  ]

  expected = """
    Skills with enough evidence: 2 of 2
    Required places filled: 3 of 3
    Separate pieces: 2, each usable for 2 skills
    Blank forms supplied: 1

    Brazing: 1 of 1, enough
      counted      #1  Brazing/boiler.txt [679fab4fba0898be]

    Welding: 2 of 2, enough
      signed       #1  Welding/boiler.txt [679fab4fba0898be]
      signed       #2  Welding/gate.txt [5f3999c5601d4d87]
      duplicate    #2  Welding/gate2.txt [5f3999c5601d4d87]
      blank form       Welding/next.txt
    """

  with_files(files, () => {
    expect_signing(
      "{with_rulings} 2 --blank form",
      "--sign Welding",
      reported(0, expected),
      saved: "sign {boiler} Welding\nsign {gate} Welding\n",
    )
  })
}

test "--sign adds just what isn't signed yet, though another skill is short" with scenarios {
  written = "sign {boiler} Brazing\nsign 092a2fdbbaebf2d2 Pipe work\n# checked in March"
  files = [
    ("needs", "Brazing: 1\nWelding: 2\nPipe work: 2\n"),
    ("rulings", written[..]),
    ("p/Brazing/boiler.txt", "Job: boiler\n"),
    ("p/Brazing/tank.txt", "Job: tank\n"),
    ("p/Welding/boiler.txt", "Job: boiler\n"),
    ("p/Pipe work/sink.txt", "Job: sink\n"),
    ("p/Pipe work/tap.txt", "Job: tap\n"),
  ]

  expected = """
    Skills with enough evidence: 2 of 3
    Required places filled: 3 of 5
    Separate pieces: 4, each usable for 1 skill
    Blank forms supplied: 0
    Places that could be filled without the sign-offs: 4 of 5

    Shortfall of 2: Welding
      It needs 2, and its evidence can supply 0.

    Brazing: 1 of 1, enough
      signed       #1  Brazing/boiler.txt [679fab4fba0898be]
      spare        #2  Brazing/tank.txt [9c93c546c3bad4b2]

    Welding: 0 of 2, short by 2
      elsewhere    #1  Welding/boiler.txt (serves Brazing) [679fab4fba0898be]

    Pipe work: 2 of 2, enough
      signed       #3  Pipe work/sink.txt [092a2fdbbaebf2d2]
      signed       #4  Pipe work/tap.txt [96620dab5fed13cd]
    """

  with_files(files, () => {
    expect_signing(
      "{with_rulings} 1",
      "--sign 'Pipe work' --sign Brazing --sign 'Pipe work'",
      reported(1, expected),
      saved: "{written}\nsign {tap} Pipe work\n",
    )
  })
}

test "a comment that ends with a carriage return doesn't hide a rejection" with scenarios {
  written = "# March\rreject {gate}\r\n\r# April\rreject 9c93c546c3bad4b2\r"
  files = [
    ("needs", "Welding: 1\r\n"),
    ("rulings", written[..]),
    ("p/Welding/gate.txt", "Job: gate\n"),
    ("p/Welding/rail.txt", "Job: rail\n"),
  ]

  expected = """
    Skills with enough evidence: 1 of 1
    Required places filled: 1 of 1
    Separate pieces: 1, each usable for 1 skill
    Blank forms supplied: 0
    Line 5 of the rulings matches nothing: reject 9c93c546c3bad4b2

    Welding: 1 of 1, enough
      rejected         Welding/gate.txt [5f3999c5601d4d87]
      signed       #1  Welding/rail.txt [04c4ad7223bee4b7]
    """

  with_files(files, () => {
    expect_signing(
      "{with_rulings} 1",
      "--sign Welding",
      reported(0, expected),
      saved: "{written}\nsign 04c4ad7223bee4b7 Welding\n",
    )
  })
}

test "nothing is signed if one of the skills is short or isn't listed" with scenarios {
  expected = """
    Skills with enough evidence: 1 of 2
    Required places filled: 2 of 3
    Separate pieces: 2, each usable for 1 skill
    Blank forms supplied: 0

    Shortfall of 1: Welding
      It needs 2, and its evidence can supply 1.

    Brazing: 1 of 1, enough
      counted      #1  Brazing/boiler.txt [679fab4fba0898be]

    Welding: 1 of 2, short by 1
      counted      #2  Welding/gate.txt [5f3999c5601d4d87]
    """

  with_boiler_and_gate(() => {
    write_file("needs", "Brazing: 1\nWelding: 2\n")
    write_file("rulings", "")
    expect_no_signing(
      "{with_rulings} 1 --sign Brazing --sign Welding",
      "can't sign Welding: this skill is short by 1",
    )
    expect_no_signing(
      "{with_rulings} 1 {each("", "--sign Brazing")} --sign Soldering",
      "can't sign Soldering: this skill isn't in the list of needs",
    )
    expect run_command("{with_rulings} 1") == reported(1, expected)
  })
}

test "nothing is signed if a sign-off that matches nothing has the place or the use"
    with scenarios {
  with_boiler_and_gate(() => {
    write_file("rulings", "sign {gate} Brazing\n")
    expect_no_signing(
      "{with_rulings} 1 --sign Welding",
      "can't sign Welding: this fingerprint would be signed for more skills than the reuse limit",
    )

    write_file("needs", "Brazing: 1\n")
    write_file("rulings", "sign fac0bac70a7ea5e2 Brazing\n")
    expect_no_signing(
      "{with_rulings} 1 --sign Brazing",
      "can't sign Brazing: this skill would have more fingerprints signed than it needs",
    )
  })
}

test "nothing is signed if a new line would fit two pieces" with scenarios {
  with_boiler_and_gate(() => {
    write_file("needs", "Brazing: 1\nWelding: {each(1, 2, 3)}\n")
    write_file("rulings", "")
    for at, twin in twins { write_file("p/Welding/{at}", twin) }
    expect_no_signing(
      "{with_rulings} 1 --sign Welding --sign Brazing",
      "can't sign Welding: this ruling fits two different pieces, which have the same fingerprint",
    )
  })
}

test "--sign needs a file of rulings that a survey would accept" with scenarios {
  with_boiler_and_gate(() => {
    expect run_command("p --needs needs --max-uses 1 --sign Welding")
      == refusal("--sign needs --rulings (see --help)")

    command = "{with_rulings} 1 --sign Welding"
    expect_no_signing(command, "rulings: no such file or folder")
    write_file("rulings", "reject 0\n")
    expect_no_signing(command, "rulings:1: a fingerprint has to be 16 hex digits")
  })
}

test "--sign changes neither the portfolio nor a blank form" with scenarios {
  with_boiler_and_gate(() => {
    (path, reason) = each(
      ("p/rulings", "it's part of the portfolio"),
      ("p/Brazing/rulings", "it's part of the portfolio"),
      ("forms/rulings", "it's among the blank forms"),
    )
    write_file("forms/job", "Job:\n")
    write_file(path, "")
    command = "p --needs needs --max-uses 1 --blank forms --rulings {path}"
    expect_no_signing(
      "{command} --sign Welding",
      "can't add to the file of rulings: {reason}",
      path,
    )

    // With nothing to add, it doesn't matter where the file is.
    write_file(path, "sign {gate} Welding")
    result = run_command("{command} --sign Welding")
    expect result.exit_code == 0 and result == run_command(command)
    expect read_file(path) == "sign {gate} Welding"
  })
}

type Verb = sign | reject

// What --sign should leave in the file, worked out from the report of a survey without it. This is
// none if one of the skills is short.
fn signed_by_hand(written: Str, report: Str, skills: [Folder]) -> Text? {
  var lines = ""
  for section in report.split_text("\n\n") {
    skill = skills.first_where(one => section.starts_with("{one.name}: ")) else continue
    if not section.lines()[0].ends_with(", enough") { return none }
    for row in section.lines().filter(line => line.starts_with("  counted")) {
      lines.add("sign {row.last_bytes(17)[..16]} {skill.name}\n")
    }
  }

  if lines != "" and written != "" and not written.ends_with("\n") { lines = "\n" + lines }
  written + lines
}

test "--sign does what copying the counted rows by hand and surveying again would" (seed: u32)
    with scenarios {
  with_files([("form", "blank")], () => {
    var rng = random.new(Int(seed))
    write_file("needs", "c: {rng.below(3)}\na: {rng.below(3)}\nb: {rng.below(4)}\n")
    for at in 0..8 + rng.below(16) {
      content = Content.all[rng.below(Content.all.size)]
      write_file("p/{Folder.all[rng.below(3)].name}/{at}", content.name)
    }

    var written = ""
    for _ in 0..rng.below(4) {
      fingerprint = codec.hex(sha256.sha256(Content.all[rng.below(Content.all.size)].name)[..8])
      written.add(pick(edit rng, ["\n", "\r", "\r\n", "\r# checked\r"]))
      written.add("{Verb.all[rng.below(2)].name} {fingerprint} {Folder.all[rng.below(3)].name}")
    }

    written.add(pick(edit rng, ["", "\n", "\r", "\r\n"]))
    write_file("rulings", written)
    var skills = List<Folder>()
    for _ in 0..=rng.below(3) { skills.push(Folder.all[rng.below(3)]) }

    command = "{with_rulings} {1 + rng.below(2)} --blank form"
    before = run_command(command)
    result = run_command(command + skills.map(skill => " --sign {skill.name}").join(""))
    saved = read_file("rulings")
    if before.exit_code == 2 {
      expect result == before and saved == written
      return
    }

    if signed_by_hand(written, before.stdout, skills) is some(expected) {
      write_file("rulings", expected)
      after = run_command(command)
      if after.exit_code != 2 {
        expect result == after and saved == expected
        return
      }

      // The refusal gives a line, and --sign gives that line's skill.
      (number, some(reason)) =
        after.stderr.trim_prefix("evidence: rulings:").cut(':') else panic("no line")
      line = expected.replace("\r\n", "\n")
        .split_in(ascii_set("\r\n"))
        .list()[(number.to_int() else 0) - 1]
      expect result.stderr == "evidence: can't sign {line.last_bytes(1)}:{reason}"
    } else {
      expect skills.any(skill => {
        result.stderr.starts_with("evidence: can't sign {skill.name}: this skill is short by ")
          and signed_by_hand(written, before.stdout, [skill]) is none
      })
    }

    expect result.exit_code == 2 and result.stdout == "" and saved == written
  })
}

test "the report is allocated again, since signing can move other skills' pieces" with scenarios {
  with_files([("needs", "a: 1\nb: 1\nc: 2\n"), ("rulings", "")], () => {
    for name in ["a/1", "a/2", "a/3", "b/2", "b/3", "c/1", "c/5"] {
      write_file("p/{name}", name[2..])
    }

    expect run_command("{with_rulings} 1").stdout.contains("counted      #3  a/3")

    result = run_command("{with_rulings} 1 --sign c")
    expect result.stdout.contains("counted      #2  a/2")
      and result == run_command("{with_rulings} 1")
  })
}
