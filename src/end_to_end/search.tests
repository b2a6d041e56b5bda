// Completing as many skills as can be, when they can't all be.
import server/scenarios { run_command, write_file }
import ./helpers { expect_no_signing, make_link, with_files, with_rulings }

with scenarios

// Each skill is a need and a number of pieces of its own, and links to one folder of jobs.
fn with_shared_jobs(job_count: Size, skills: [(Int, Int)], scene: fn()) {
  with_files([("rulings", "")], () => {
    for job in 1..=job_count { write_file("p/jobs/{job}", "job {job}\n") }

    var needs = ""
    for at, (need, own_count) in skills {
      skill = "s{at + 1}"
      needs.add("{skill}: {need}\n")
      for own in 1..=own_count { write_file("p/{skill}/own {own}", "{skill} {own}\n") }
      make_link("../jobs", "p/{skill}/jobs")
    }

    write_file("needs", needs)
    scene()
  })
}

test "the search goes past the quick answer, with or without --exhaustive" {
  with_files([("needs", "a: 2\nb: 2\nc: 2\nd: 3\n")], () => {
    // Completing a, which comes first, would take a piece from each of the others.
    for name in ["a/1", "a/2", "b/1", "b/3", "c/2", "c/4", "d/1", "d/3", "d/4"] {
      write_file("p/{name}", name[2..])
    }

    result = run_command("p --needs needs --max-uses 1{each("", " --exhaustive")}")
    expect result.stdout.starts_with("Skills with enough evidence: 2 of 4\n")
    expect result.exit_code == 1 and not result.stdout.contains("cut short")
  })
}

test "skills that share one folder are completed as far as they can be" {
  (skills, completed) = each(
    (List.filled(30, (3, 1)) + List.filled(10, (4, 3)), "14 of 40"),
    (List.filled(38, (3, 1)), "9 of 38"),
  )

  with_shared_jobs(19, skills, () => {
    result = run_command("p --needs needs --max-uses 1{each("", " --exhaustive")}")
    expect result.stdout.starts_with("Skills with enough evidence: {completed}\n")
    expect result.exit_code == 1 and not result.stdout.contains("cut short")
  })
}

test "--sign refuses the neediest of the skills that share one folder" {
  with_shared_jobs(19, List.filled(37, (3, 1)) + [(5, 1)], () => {
    expect_no_signing(
      "{with_rulings} 1 --exhaustive --sign s38",
      "can't sign s38: this skill is short by 4",
    )
  })
}
