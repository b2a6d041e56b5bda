// These tests run the real main on a simulated machine, for a plain survey and for mistakes in the
// command. Those in end_to_end/ do the same for one subject each.
import random
import server/scenarios { main_host, run_command, start_command, write_file }
import ./allocation
import ./end_to_end/helpers { Content, Folder, refusal, reported, with_boiler_and_gate, with_files }
import ./problem { Problem }

const usual = "p --needs needs --blank form --max-uses"

fn with_portfolio(scene: fn()) {
  files = [
    ("needs", "Brazing: 2\nWelding: 2\nSafety: 1\n"),
    ("form", "Job:"),
    ("p/Brazing/boiler.txt", "Job: boiler"),
    ("p/Brazing/joint.jpg", "joint"),
    ("p/Welding/boiler copy.txt", "Job: boiler"),
    ("p/Welding/boiler.txt", "Job: boiler"),
    ("p/Welding/gate.txt", "Job: gate"),
    ("p/Welding/next job.txt", "Job:"),
    ("p/Safety/ladder.jpg", "ladder"),
    ("p/Safety/mask.jpg", "mask"),
  ]

  with_files(files, scene)
}

test "a shortfall names the competing skills, and every file is accounted for" with scenarios {
  expected = """
    Skills with enough evidence: 2 of 3
    Required places filled: 4 of 5
    Separate pieces: 5, each usable for 1 skill
    Blank forms supplied: 1

    Shortfall of 1, in competing skills: Brazing, Welding
      Together they need 4, and their evidence can supply 3.
      contested    #1  Brazing/boiler.txt (filed under Brazing, Welding)

    Brazing: 2 of 2, enough
      counted      #1  Brazing/boiler.txt
      counted      #2  Brazing/joint.jpg

    Welding: 1 of 2, short by 1
      elsewhere    #1  Welding/boiler copy.txt (serves Brazing)
      duplicate    #1  Welding/boiler.txt
      counted      #3  Welding/gate.txt
      blank form       Welding/next job.txt

    Safety: 1 of 1, enough
      counted      #4  Safety/ladder.jpg
      spare        #5  Safety/mask.jpg
    """

  with_portfolio(() => { expect run_command("{usual} 1") == reported(1, expected) })
}

test "allowing reuse ends that shortfall" with scenarios {
  with_portfolio(() => {
    result = run_command("{usual} 2")
    expect result.exit_code == 0 and not result.stdout.contains("Shortfall")
    expect result.stdout.starts_with("Skills with enough evidence: 3 of 3\n")
  })
}

test "an unreadable folder is noted beside the shortfall" with scenarios {
  with_portfolio(() => {
    main_host().edit_disk(disk => { disk.denied = ["p/Safety"] })
    result = run_command("{usual} 2")
    expect result.exit_code == 1
    expect result.stdout.contains("what couldn't be read:\n  not read         Safety (unreadable")
  })
}

test "a skill has only the folder with exactly its name, and may need nothing" with scenarios {
  files = [
    ("needs", "\u{feff}Unit 2: Brazing: 1\nWelding: 1\nSafety: 0\n"),
    ("p/Unit 2: Brazing/boiler.txt", "Job: boiler\n"),
    ("p/Unit 2: Brazing/next.txt", ""),
    ("p/welding/gate.txt", "Job: gate\n"),
    ("p/Safety/tank.txt", "Job: tank\n"),
    ("p/rail.txt", "Job: rail\n"),
  ]

  expected = """
    Skills with enough evidence: 2 of 3
    Required places filled: 1 of 2
    Separate pieces: 2, each usable for 1 skill
    Blank forms supplied: 0
    Folders that match no skill: welding

    Shortfall of 1: Welding
      It needs 1, and its evidence can supply 0.
      There may be more evidence in what couldn't be read:
      not read         Welding (there's no such folder)

    Unit 2: Brazing: 1 of 1, enough
      counted      #1  Unit 2: Brazing/boiler.txt
      ignored          Unit 2: Brazing/next.txt (empty)

    Welding: 0 of 1, short by 1
      not read         Welding (there's no such folder)

    Safety: 0 of 0, enough
      spare        #2  Safety/tank.txt
    """

  with_files(files, () => {
    expect run_command("p --needs needs --max-uses 1") == reported(1, expected)
  })
}

test "groups that compete for different pieces each get a shortfall" with scenarios {
  files = [
    ("needs", "Brazing: 3\nCutting: 1\nDrilling: 1\nWelding: 2\n"),
    ("p/Brazing/boiler.txt", "Job: boiler\n"),
    ("p/Brazing/gate.txt", "Job: gate\n"),
    ("p/Cutting/rail.txt", "Job: rail\n"),
    ("p/Drilling/rail.txt", "Job: rail\n"),
    ("p/Welding/boiler.txt", "Job: boiler\n"),
    ("p/Welding/gate.txt", "Job: gate\n"),
  ]

  expected = """
    Skills with enough evidence: 2 of 4
    Required places filled: 3 of 7
    Separate pieces: 3, each usable for 1 skill
    Blank forms supplied: 0

    Shortfall of 3, in competing skills: Brazing, Welding
      Together they need 5, and their evidence can supply 2.
      contested    #1  Brazing/boiler.txt (filed under Brazing, Welding)
      contested    #2  Brazing/gate.txt (filed under Brazing, Welding)

    Shortfall of 1, in competing skills: Cutting, Drilling
      Together they need 2, and their evidence can supply 1.
      contested    #3  Cutting/rail.txt (filed under Cutting, Drilling)

    Brazing: 0 of 3, short by 3
      elsewhere    #1  Brazing/boiler.txt (serves Welding)
      elsewhere    #2  Brazing/gate.txt (serves Welding)

    Cutting: 1 of 1, enough
      counted      #3  Cutting/rail.txt

    Drilling: 0 of 1, short by 1
      elsewhere    #3  Drilling/rail.txt (serves Cutting)

    Welding: 2 of 2, enough
      counted      #1  Welding/boiler.txt
      counted      #2  Welding/gate.txt
    """

  with_files(files, () => {
    expect run_command("p --needs needs --max-uses 1") == reported(1, expected)
  })
}

test "a mistake in what the coordinator supplies gives no verdict" with scenarios {
  with_boiler_and_gate(() => {
    write_file("form", "Job:")
    expect run_command("q --needs needs --max-uses 1") == refusal("q: no such file or folder")
    expect run_command("p --needs x --max-uses 1") == refusal("x: no such file or folder")
    expect run_command("{usual} 1 --blank x") == refusal("x: no such file or folder")
    expect run_command("{usual} 1 --linked x") == refusal("x: no such file or folder")
    expect run_command("{usual} 1 --linked form") == refusal("form: it isn't a folder")
    expect run_command("{usual} 0").exit_code == 2

    write_file("lost", "")
    expect run_command("{usual} 1 --blank lost")
      == refusal("can't read the blank form lost (empty)")

    write_file("forms/old/job", "Task:")
    main_host().edit_disk(disk => { disk.denied = ["forms/old"] })
    expect run_command("{usual} 1 --blank forms")
      == refusal("can't read the blank form forms/old (unreadable: access is denied)")

    write_file("needs", "# to do\n")
    expect run_command("{usual} 1") == refusal("needs: no skills are listed")

    write_file("needs", "Brazing: 2\nBrazing: 1\n")
    expect run_command("{usual} 1") == refusal("needs:2: this skill is already listed")
  })
}

test "a comment that ends with a carriage return doesn't hide a requirement" with scenarios {
  files = [
    ("needs", "Brazing: 1\n# later\rWelding: 1\r"),
    ("p/Brazing/tank.txt", "Job: tank\n"),
    ("p/Welding/Thumbs.db", "cache\n"),
  ]

  expected = """
    Skills with enough evidence: 1 of 2
    Required places filled: 1 of 2
    Separate pieces: 1, each usable for 1 skill
    Blank forms supplied: 0

    Shortfall of 1: Welding
      It needs 1, and its evidence can supply 0.

    Brazing: 1 of 1, enough
      counted      #1  Brazing/tank.txt

    Welding: 0 of 1, short by 1
      ignored          Welding/Thumbs.db (clutter)
    """

  with_files(files, () => {
    command = "p --needs needs --max-uses 1"
    expect run_command(command) == reported(1, expected)

    write_file("needs", "# Year 1\rBrazing: 1\r\nWelding: two\r")
    expect run_command(command)
      == refusal("needs:3: the number of pieces has to be a whole number, 0 or more")
  })
}

test "a comment takes a whole line, even one that looks like a skill" with scenarios {
  files = [
    ("needs", "#2 Safety: 3\nWelding: 1 # from May\n"),
    ("p/Welding/gate.txt", "Job: gate\n"),
  ]
  with_files(files, () => {
    expect run_command("p --needs needs --max-uses 1")
      == refusal("needs:2: the number of pieces has to be a whole number, 0 or more")
  })
}

test "a second list or limit is refused, and doesn't replace the first" with scenarios {
  with_boiler_and_gate(() => {
    write_file("more", "Welding: 1\n")
    (option, value) = each(("--needs", "more"), ("--max-uses", "2"))
    expect run_command("p --needs needs --max-uses 1 {option} {value}")
      == refusal("{option} was given twice (see --help)")
  })
}

test "a report that can't be written gives no verdict" with scenarios {
  with_boiler_and_gate(() => {
    process = start_command("p --needs needs --max-uses 1")
    process.close_output()
    expect process.wait_for_exit(1m) == 3
  })
}

test "the usual limit is enough for 50 skills that take a long search" {
  var rng = random.new(1), problem = Problem { needs: List.filled(50, 4), filed: [], max_uses: 1 }
  for piece in 0..150 {
    var skills: List<Size> = [piece % 50]
    skills.push_unique(rng.below(50))
    problem.filed.push(skills)
  }

  expect not allocation.allocate(problem, max_steps: 100_000).completes_most
  expect allocation.allocate(problem, search_steps).completes_most
}

type Need = Int where 0 <= it <= 3
type Uses = Int where 1 <= it <= 3

// The most places that can be filled, by König's theorem: the least, over every set of skills, of
// what the set's evidence can supply and what the other skills need.
fn most_places(files: [(Folder, Content)], needs: [Need], max_uses: Int) -> Int {
  var least = needs.sum(need => Int(need))
  for set in 0..8 {
    inside = Folder.all.filter(folder => (set >> Int(folder)) % 2 == 1)
    var places =
      Folder.all.sum(folder => if inside.has(folder) { 0 } else { Int(needs[Int(folder)]) })
    for content in [Content.one, :two, :three, :four] {
      places += min(max_uses, inside.count(folder => files.has((folder, content))))
    }

    least = min(least, places)
  }

  least
}

test "any portfolio's report agrees with a model" (
  files: List<(Folder, Content)>,
  needs: [Need; 3],
  max_uses: Uses,
) with scenarios {
  with_files([("form", "blank"), ("p/unlisted/job", "Job: gate")], () => {
    write_file("needs", "a: {needs[0]}\nb: {needs[1]}\nc: {needs[2]}\n")
    for at, (folder, content) in files {
      write_file(
        "p/{folder.name}/{content.name}-{at}{if content == :clutter { "~" } else { "" }}",
        if content == :empty { "" } else { content.name },
      )
    }

    result = run_command("{usual} {max_uses}")
    places = most_places(files, needs, max_uses)
    total = needs.sum(need => Int(need))
    expect result.exit_code == Int(places < total)
    expect result.stdout.contains("Required places filled: {places} of {total}\n")

    // Each of these is a name without its number, such as a/two.
    counted = result.stdout.lines()
      .filter(line => line.starts_with("  counted"))
      .map(line => line[19..].cut('-').0)
    expect counted.size == places and Set.of(counted).size == places
    for content in Content.all {
      limit = if content is :blank | :empty | :clutter { 0 } else { max_uses }
      expect counted.count(name => name.ends_with(content.name)) <= limit
    }
  })
}
