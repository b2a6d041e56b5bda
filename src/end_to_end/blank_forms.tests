// Which files --blank supplies, and which folders it accepts. links.tests has links among the
// forms.
import server/scenarios { CommandResult, main_host, run_command, write_file }
import ./helpers { download_mark, refusal, reported, with_files }

with scenarios

fn with_report_and_form(scene: fn()) {
  files = [
    ("needs", "Welding: 2\n"),
    ("p/Welding/gate.txt", "Job: gate\n"),
    ("p/Welding/next.txt", "Job:\n"),
  ]

  with_files(files, scene)
}

// What's said of a skill that needs 2, and has one report and one untouched form.
fn short_by_one_blank(supplied: Int) -> CommandResult {
  expected = """
    Skills with enough evidence: 0 of 1
    Required places filled: 1 of 2
    Separate pieces: 1, each usable for 1 skill
    Blank forms supplied: {supplied}

    Shortfall of 1: Welding
      It needs 2, and its evidence can supply 1.

    Welding: 1 of 2, short by 1
      counted      #1  Welding/gate.txt
      blank form       Welding/next.txt
    """

  reported(1, expected)
}

fn no_forms(folder: Str) -> CommandResult {
  refusal("{folder}: there are no blank forms in this folder")
}

test "every --blank is discounted, in whatever order they're given" {
  files = [
    ("needs", "Welding: 1\nSafety: 1\n"),
    ("form", "Job:"),
    ("forms/ladder", "ladder"),
    ("mask", "mask"),
    ("p/Welding/gate.txt", "Job: gate"),
    ("p/Welding/next job.txt", "Job:"),
    ("p/Safety/ladder.jpg", "ladder"),
    ("p/Safety/mask.jpg", "mask"),
  ]

  with_files(files, () => {
    blanks = each("form --blank forms --blank mask", "mask --blank form --blank forms")
    result = run_command("p --needs needs --max-uses 2 --blank {blanks}")
    expect result.exit_code == 1 and result.stdout.contains("Blank forms supplied: 3\n")
    expect result.stdout.lines().filter(line => line.starts_with("  blank form")).join("\n") == """
        blank form       Welding/next job.txt
        blank form       Safety/ladder.jpg
        blank form       Safety/mask.jpg
      """
  })
}

test "a folder is accepted even if another --blank gave all of its forms" {
  with_report_and_form(() => {
    for name in ["job.txt", "forms/2026/job.txt"] { write_file(name, "Job:\n") }
    expect run_command("p --needs needs --max-uses 1 --blank job.txt --blank forms")
      == short_by_one_blank(supplied: 1)
  })
}

test "a blank form with a clutter name is still a blank form" {
  with_report_and_form(() => {
    write_file("forms/job.txt", "Job number:\n")
    write_file("forms/job.txt~", "Job:\n")
    blanks = each("forms", "forms/job.txt --blank forms/job.txt~")
    expect run_command("p --needs needs --max-uses 1 --blank {blanks}")
      == short_by_one_blank(supplied: 2)
  })
}

test "a form with a clutter name isn't skipped in a --blank folder's subfolder" {
  with_report_and_form(() => {
    name = each("job.txt~", "~$job.txt", "Thumbs.db", "old~/job.txt")
    write_file("forms/job.txt", "Job number:\n")
    write_file("forms/2026/" + name, "Job:\n")
    expect run_command("p --needs needs --max-uses 1 --blank forms")
      == short_by_one_blank(supplied: 2)
  })
}

test "a form that --blank names may be called Thumbs.db" {
  with_report_and_form(() => {
    write_file("Thumbs.db", "Job:\n")
    expect run_command("p --needs needs --max-uses 1 --blank Thumbs.db")
      == short_by_one_blank(supplied: 1)
  })
}

test "a --blank folder that's empty, or has only hidden and empty files, is refused" {
  with_report_and_form(() => {
    command = "p --needs needs --max-uses 1 --blank forms"
    main_host().edit_disk(disk => { disk.folders["forms"] = true })
    expect run_command(command) == no_forms("forms")

    write_file("forms/.job.txt", "Job:\n")
    write_file("forms/2026/job.txt", "")
    expect run_command(command) == no_forms("forms")
  })
}

test "a --blank folder with only what Windows leaves behind is refused" {
  with_report_and_form(() => {
    write_file("forms/Desktop.ini", "[.ShellClassInfo]\n")
    write_file("forms/2026/Thumbs.db", "thumbnails\n")
    expect run_command("p --needs needs --max-uses 1 --blank forms") == no_forms("forms")
  })
}

test "a --blank folder with only a shortcut to the forms and a download's mark is refused" {
  with_report_and_form(() => {
    write_file("forms/Shared forms.lnk", "L shortcut to the forms\n")
    write_file("forms/desktop.ini", "[.ShellClassInfo]\n")
    write_file("forms/old/job.txt:Zone.Identifier", download_mark)
    expect run_command("p --needs needs --max-uses 1 --blank forms") == no_forms("forms")
  })
}

test "another --blank doesn't make up for a folder with no forms" {
  with_report_and_form(() => {
    write_file("job.txt", "Job:\n")
    write_file("unmounted/.keep", "")
    blanks = each("job.txt --blank unmounted", "unmounted --blank job.txt")
    expect run_command("p --needs needs --max-uses 1 --blank {blanks}") == no_forms("unmounted")
  })
}

// What a folder of blank forms may hold, and whether that alone gets the folder accepted.
table Held          | below: Str            | is_form: Bool | suffices: Bool {
  plain             | "job"                 | true          | true
  nested            | "2026/may/job"        | true          | true
  backup            | "job~"                | true          | true
  lock              | "~$job"               | true          | true
  thumbnails        | "Thumbs.db"           | true          | false
  nested_thumbnails | "2026/EHTHUMBS.DB"    | true          | false
  settings          | "desktop.INI"         | true          | false
  like_settings     | "my desktop.ini"      | true          | true
  in_settings       | "old/desktop.ini/job" | true          | true
  shortcut          | "2026/job.Lnk"        | true          | false
  like_shortcut     | "job.lnk.txt"         | true          | true
  in_shortcut       | "old.lnk/job"         | true          | true
  mark              | "job:ZONE.identifier" | true          | false
  like_mark         | "Zone.Identifier job" | true          | true
  in_backups        | "old~/job"            | true          | true
  hidden            | ".job"                | false         | false
  nested_hidden     | "2026/.job"           | false         | false
  in_hidden         | ".old/job"            | false         | false
  empty             | "2026/empty job"      | false         | false
}

fn check_blank_folders(folders: [List<Held>; 2]) {
  with_files([("needs", "a: 1")], () => {
    main_host().edit_disk(disk => {
      for name in ["p/a", "0", "1"] { disk.folders[name] = true }
    })

    for at, folder in folders {
      for held in folder {
        write_file("{at}/{held.below}", if held == :empty { "" } else { held.name })
        if held.is_form { write_file("p/a/{held.name}", held.name) }
      }
    }

    result = run_command("p --needs needs --max-uses 1 --blank 0 --blank 1")
    if folders.find_where(folder => not folder.any(held => held.suffices)) is some(at) {
      expect result == no_forms("{at}")
    } else {
      expect result.exit_code == 1 and result.stdout.contains("Separate pieces: 0,")
    }
  })
}

test "each --blank folder has all its forms discounted, or has no real one and is refused" (
  folders: [List<Held>; 2],
) {
  check_blank_folders(folders)
}

// A drawn folder seldom has just one thing in it.
test "each thing that a --blank folder may hold is enough by itself, or isn't" {
  check_blank_folders([[:plain], [each(Held.all)]])
}
