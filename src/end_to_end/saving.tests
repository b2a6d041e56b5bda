// Saving the lines that --sign adds, while the disk fails, the power is cut or others write too.
import sim
import server/scenarios { main_host, read_file, run_command, start_command, write_file }
import ./helpers { expect_no_signing, with_boiler_and_gate, with_rulings }
import ../samples { boiler, gate, tap }

with scenarios

const signing_both = "{with_rulings} 1 --sign Brazing --sign Welding"
const march = "# March\nreject {tap}"
const march_signed = "{march}\nsign {boiler} Brazing\nsign {gate} Welding\n"

fn with_march_rulings(scene: fn()) {
  with_boiler_and_gate(() => {
    write_file("rulings", march)
    scene()
  })
}

test "the lines stay if only the report can't be written" {
  with_march_rulings(() => {
    process = start_command(signing_both)
    process.close_output()
    expect process.wait_for_exit(1m) == 3 and read_file("rulings") == march_signed
  })
}

test "a full disk leaves the rulings as they were, and only matters if there's a line to add" {
  with_march_rulings(() => {
    main_host().edit_disk(disk => { disk.free_bytes = 30 })
    expect_no_signing(signing_both, "can't add to the file of rulings: rulings: the disk is full")

    write_file("rulings", march_signed)
    main_host().edit_disk(disk => { disk.free_bytes = 0 })
    expect run_command(signing_both).exit_code == 0 and read_file("rulings") == march_signed
  })
}

test "whichever disk call fails, --sign adds its lines and reports, or does neither" {
  with_march_rulings(() => {
    call = each(0..=120)
    main_host().edit_disk(disk => { disk.failing_calls = [call] })
    result = run_command(signing_both)
    main_host().edit_disk(disk => {
      if call == 120 { expect not disk.failing_calls.is_empty() }  // So no call was left out.
      disk.failing_calls = []
    })

    if result.exit_code == 2 {
      expect call < 120 and result.stdout == "" and read_file("rulings") == march
    } else {
      expect result.exit_code == 0 and read_file("rulings") == march_signed
      expect result.stdout == run_command("{with_rulings} 1").stdout
    }
  })
}

test "once syncs fail, --sign either adds nothing or warns that its lines may not last" {
  with_march_rulings(() => {
    good_syncs = each(0, 1)
    main_host().edit_disk(disk => { disk.syncs_before_failure = good_syncs })
    reason = "rulings: the system reported an error"
    if good_syncs == 0 {
      expect_no_signing(signing_both, "can't add to the file of rulings: {reason}")
      return
    }

    result = run_command(signing_both)
    expect result.exit_code == 0 and read_file("rulings") == march_signed
    expect result.stderr
      == "evidence: the lines were added, but a power cut could undo that: {reason}\n"
  })
}

// The two tests above cover a failing disk. This check would also want the lines to outlast a power
// cut after that warning, which no program can promise. And it would want a second run with nothing
// to add to sync what a killed one left, but that run only reads the file, as any survey does.
test "a kill or a power cut leaves all of the lines or none" {
  with_march_rulings(
    () => scenarios.check_all_or_nothing(signing_both, except: [:error], second_run_lasts: false)
  )
}

test "two runs that sign at once lose nothing" {
  with_march_rulings(() => {
    first = "{with_rulings} 1 --sign Brazing"
    second = "{with_rulings} 1 --sign {each("Brazing", "Welding")}"
    scenarios.check_concurrent(first, second, busy: ["changed"])
  })
}

test "a ruling that's added by hand is kept, unless it comes between the last look and the rename" {
  with_march_rulings(() => {
    by_hand = "\nreject {gate}\n"
    var outcomes = List<(Int, Text)>()
    for operation in 1..=90 {
      write_file("rulings", march)
      (result, edit_made) = sim.pause_at_file_operation(
        operation,
        1m,
        () => run_command(signing_both),
        _ => write_file("rulings", "{read_file("rulings") else ""}{by_hand}"),
      )

      if edit_made is none { break }
      outcomes.push((result.exit_code, read_file("rulings") else ""))
    }

    // No lock keeps other programs out, so that instant is left. It's five file operations long.
    overwritten: (Int, Text) = (0, march_signed)
    expect outcomes.count(outcome => outcome == overwritten) <= 5
    outcomes.dedup()
    expect outcomes == [(2, march + by_hand), overwritten, (0, march_signed + by_hand)]
  })
}
