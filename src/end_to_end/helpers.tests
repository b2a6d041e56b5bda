// What the end-to-end tests share. They run the real main on a simulated machine, and each file in
// this folder has one subject.
import file_details
import system
import server/scenarios { CommandResult, main_host, read_file, run_command }
import ../main

// The start of a command, which the reuse limit has to follow.
pub const with_rulings = "p --needs needs --rulings rulings --max-uses"

pub const in_portfolio = "can't add to the file of rulings: it's part of the portfolio"
pub const download_mark = "[ZoneTransfer]\r\nZoneId=3\r\n"

// A few minutes' search found these two, so an apprentice could find such a pair too.
pub const twins = ["Job: a4accabac03cfe5e\n", "Job: 649bcd2ab38de085\n"]
pub const twins_fingerprint = "cf08d0597a74a1e6"

// There are few of each, so that generated portfolios have many copies.
pub type Folder = a | b | c
pub type Content = blank | empty | clutter | one | two | three | four

pub fn with_files(files: [(Str, Str)], scene: fn()) {
  scenarios.run(main.main, autostart: false, files: files.map(x => (x.0, x.1.bytes)), scene)
}

pub fn with_boiler_and_gate(scene: fn()) {
  files = [
    ("needs", "Brazing: 1\nWelding: 1\n"),
    ("p/Brazing/boiler.txt", "Job: boiler\n"),
    ("p/Welding/gate.txt", "Job: gate\n"),
  ]

  with_files(files, scene)
}

// What a run that reports gives. `text` leaves out the report's last newline.
pub fn reported(exit_code: Int, text: Str) -> CommandResult {
  CommandResult { exit_code, stdout: "{text}\n" }
}

pub fn refusal(message: Str) -> CommandResult {
  CommandResult { exit_code: 2, stderr: "evidence: {message}\n" }
}

pub fn make_link(target: Str, at: Str) {
  main_host().edit_disk(disk => {
    with Fs, Disk, FileInfo, FileControl = edit disk {
      file_details.make_symlink(system.any_path(target), system.any_path(at))
    }
  })
}

pub fn expect_no_signing(command: Str, message: Str, path: Str = "rulings") {
  before = read_file(path)
  expect run_command(command) == refusal(message)
  expect read_file(path) == before
}
