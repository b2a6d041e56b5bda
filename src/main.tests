// These tests run the real main on a simulated machine.
import server/scenarios { CommandResult, run_command, start_command, write_file }

const usual = "p --needs needs --blank form --max-uses"

fn with_portfolio(scene: fn()) {
  files = [
    ("needs", "Brazing: 2\nWelding: 2\nSafety: 1\n"),
    ("form", "Job:"),
    ("p/Brazing/boiler.txt", "Job: boiler"),
    ("p/Brazing/joint.jpg", "joint"),
    ("p/Welding/boiler copy.txt", "Job: boiler"),
    ("p/Welding/boiler.txt", "Job: boiler"),
    ("p/Welding/gate.txt", "Job: gate"),
    ("p/Welding/next job.txt", "Job:"),
    ("p/Safety/ladder.jpg", "ladder"),
    ("p/Safety/mask.jpg", "mask"),
  ]

  scenarios.run(main, autostart: false, files: files.map(x => (x.0, x.1.bytes)), scene)
}

test "a shortfall names the competing skills, and every file is accounted for" with scenarios {
  expected = """
    Skills with enough evidence: 2 of 3
    Required places filled: 4 of 5
    Separate pieces: 5, each usable for 1 skill
    Blank forms supplied: 1

    Shortfall of 1, in competing skills: Brazing, Welding
      Together they need 4, and their evidence can supply 3.
      contested    #1  Brazing/boiler.txt (filed under Brazing, Welding)

    Brazing: 2 of 2, enough
      counted      #1  Brazing/boiler.txt
      counted      #2  Brazing/joint.jpg

    Welding: 1 of 2, short by 1
      elsewhere    #1  Welding/boiler copy.txt (serves Brazing)
      duplicate    #1  Welding/boiler.txt
      counted      #3  Welding/gate.txt
      blank form       Welding/next job.txt

    Safety: 1 of 1, enough
      counted      #4  Safety/ladder.jpg
      spare        #5  Safety/mask.jpg
    """

  with_portfolio(() => {
    expect run_command("{usual} 1") == CommandResult { exit_code: 1, stdout: "{expected}\n" }
  })
}

test "allowing reuse ends that shortfall" with scenarios {
  with_portfolio(() => {
    result = run_command("{usual} 2")
    expect result.exit_code == 0 and not result.stdout.contains("Shortfall")
    expect result.stdout.starts_with("Skills with enough evidence: 3 of 3\n")
  })
}

fn refusal(message: Str) -> CommandResult {
  CommandResult { exit_code: 2, stderr: "evidence: {message}\n" }
}

test "a mistake in what the coordinator supplies gives no verdict" with scenarios {
  with_portfolio(() => {
    expect run_command("q --needs needs --max-uses 1") == refusal("q: no such file or folder")
    expect run_command("p --needs x --max-uses 1") == refusal("x: no such file or folder")
    expect run_command("{usual} 1 --blank x") == refusal("x: no such file or folder")
    expect run_command("{usual} 1 --linked x") == refusal("x: no such file or folder")
    expect run_command("{usual} 0").exit_code == 2

    write_file("needs", "Brazing: 2\nBrazing: 1\n")
    expect run_command("{usual} 1") == refusal("needs:2: this skill is already listed")
  })
}

test "a report that can't be written gives no verdict" with scenarios {
  with_portfolio(() => {
    process = start_command("{usual} 2")
    process.close_output()
    expect process.wait_for_exit(1m) == 3
  })
}
