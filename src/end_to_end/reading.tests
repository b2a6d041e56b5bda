// Reading the portfolio and the forms while files change, or the disk fails.
import sim
import server/scenarios { main_host, run_command, write_file }
import ./helpers { with_files }

with scenarios

test "a copy that's emptied or overwritten at any point isn't another piece" {
  // These take several reads to get through, so a read can see part of each.
  first = "x".repeat(300_000)
  second = "y".repeat(300_000)
  with_files([("needs", "a: 3"), ("p/a/1", first), ("p/a/2", second), ("p/a/3", first)], () => {
    new_text = each("", second[..])
    operation = each(1..=90)
    (result, change) = sim.pause_at_file_operation(
      operation,
      1m,
      () => run_command("p --needs needs --max-uses 1"),
      _ => write_file("p/a/3", new_text),
    )

    if operation == 90 { expect change is none }  // So no operation was left out.
    expect result.exit_code == 1 and result.stdout.contains("Separate pieces: 2,")
  })
}

test "a blank form that's emptied at any point isn't said to have been used" {
  with_files([("needs", "a: 1"), ("forms/job", "Task:"), ("p/a/job", "Task:")], () => {
    blank = each("forms", "forms/job")
    operation = each(1..=90)
    (result, change) = sim.pause_at_file_operation(
      operation,
      1m,
      () => run_command("p --needs needs --max-uses 1 --blank {blank}"),
      _ => write_file("forms/job", ""),
    )

    if operation == 90 { expect change is none and result.exit_code == 1 }
    expect result.stdout.contains("Blank forms supplied: 1\n")
      == result.stdout.contains("blank form       a/job\n")

    // The form is either discounted, or stops the survey.
    expect result.exit_code is 1 | 2
  })
}

test "whichever disk call fails, no blank counts and no shortfall goes unexplained" {
  // Skill a has just enough, and b has only a blank form.
  files = [
    ("needs", "a: 2\nb: 1\n"),
    ("form", "Job:"),
    ("forms/old/job", "Task:"),
    ("p/a/1", "1"),
    ("p/a/week/2", "2"),
    ("p/b/job", "Task:"),
    ("p/unlisted/3", "3"),
  ]

  with_files(files, () => {
    command = "p --needs needs --max-uses 1 --blank form --blank forms"
    healthy = run_command(command)
    call = each(0..=120)
    main_host().edit_disk(disk => { disk.failing_calls = [call] })
    result = run_command(command)

    if call == 120 {
      var is_pending = false
      main_host().edit_disk(disk => { is_pending = not disk.failing_calls.is_empty() })
      expect is_pending and result == healthy  // So no call was left out.
    }

    if result.stdout.is_empty() {
      expect result.exit_code == 2 and result.stderr.starts_with("evidence: ")
      return
    }

    expect result.exit_code == 1 and result.stdout.contains("\nb: 0 of 1, short by 1\n")
    if not result.stdout.contains("\na: 2 of 2, enough\n") {
      shortfall = result.stdout.split_text("\n\n").get(1) else ""
      expect shortfall.lines()[0].ends_with(": a")
      expect shortfall.contains("what couldn't be read:\n  not read         a")
    }
  })
}
