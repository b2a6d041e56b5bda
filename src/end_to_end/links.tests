// Where symbolic links may lead: out of the blank forms, and from a skill to the file of rulings.
import random
import server/scenarios { CommandResult, main_host, read_file, run_command, write_file }
import ./helpers {
  expect_no_signing, in_portfolio, make_link, refusal, with_boiler_and_gate, with_files,
}
import ../samples { gate, pick }

with scenarios

fn needs_blank(link: Str, target: Str) -> CommandResult {
  refusal(
    "can't read the blank form {link} (a link to {target}, which is private or needs --blank)"
  )
}

// These two work on names that have no links in them.
fn is_at_or_below(name: Str, top: Str) -> Bool { name == top or name.starts_with("{top}/") }
fn target_from(link: Str, to: Str) -> Text { "../".repeat(link.count("/")) + to }

// Whether the survey gets from a folder down to this name, with nothing on the way that it skips.
fn is_walked_to(name: Str, from: Str) -> Bool {
  is_at_or_below(name, from) and name[from.size..].split('/').all(part => {
    not part.starts_with(".") and not part.ends_with("~") and not part.ends_with(".lnk")
  })
}

// A symbolic link, what's written in it, the other links that it goes by, and where it ends.
data Link { name: Text, target: Text, by: List<Text>, end: Text }

// Makes a link to one of `ends`, or to a link that was made before.
fn draw_link(edit rng: random.Rng, name: Str, ends: [Text], earlier: [Link]) -> Link {
  end = pick(edit rng, ends)
  link = if earlier.get(rng.below(earlier.size + 4)) is some(next) {
    Link { name, target: target_from(name, next.name), by: [next.name] + next.by, end: next.end }
  } else {
    Link { name, target: target_from(name, end), by: [], end }
  }

  make_link(link.target, name)
  link
}

test "a link from the forms into the portfolio is refused" {
  with_files([("needs", "A: 1\n"), ("forms/job", "Job:\n"), ("p/A/gate", "Job: gate\n")], () => {
    target = each("../p/A/gate", "../p")
    make_link(target, "forms/example")
    expect run_command("p --needs needs --max-uses 1 --blank forms")
      == needs_blank("forms/example", target)
  })
}

test "a link to another --blank isn't blamed for one that's missing" {
  with_boiler_and_gate(() => {
    write_file("more/job", "Job:\n")
    write_file("forms/task", "Task:\n")
    make_link("../more/job", "forms/job")
    expect run_command("p --needs needs --max-uses 1 --blank forms --blank share/x --blank more")
      == refusal("share/x: no such file or folder")
  })
}

test "wherever the forms are kept and their links lead, only what a --blank has is a form" (
  seed: u32,
) {
  set_time_limit(120s)
  with_files([("needs", "copies: 1")], () => {
    folders: List<Text> = [
      "forms", "forms/old", "forms2", "p/forms", "p/a", "p/a/forms", "camera", "camera/forms",
    ]
    var ends: List<Text> = ["p"]
    for at, folder in folders {
      for name in ["{folder}/job", "p/copies/{at}"] { write_file(name, folder) }
      write_file("{folder}/bare/empty", "")
      ends += [folder, "{folder}/job", "{folder}/bare", "{folder}/bare/empty"]
    }

    var rng = random.new(Int(seed)), blanks = List<Text>(), links = List<Link>()
    for _ in 0..=rng.below(3) {
      blanks.push(pick(edit rng, folders) + pick(edit rng, ["", "", "/job"]))
    }

    supplied = ends.filter(end => blanks.any(blank => is_at_or_below(end, blank)))
    for at in 0..=rng.below(4) {
      name = "{pick(edit rng, folders)}/link-{at}"
      links.push(draw_link(edit rng, name, if rng.below(2) == 0 { ends } else { supplied }, links))
    }

    options = blanks.map(blank => " --blank {blank}").join("")
    result = run_command("p --needs needs --max-uses 1 --linked camera" + options)
    in_forms = links.filter(link => blanks.any(blank => is_at_or_below(link.name, blank)))
    if result.exit_code == 2 {
      // It names a link that leads out, which may be to a --linked folder's link that leads back.
      // The link may have been reached through another, so only its own name is certain.
      expect result.stdout == "" and in_forms.any(link => {
        own_name = link.name.last_bytes(7)
        (not supplied.has(link.end) or link.by.any(name => is_at_or_below(name, "camera")))
          and result.stderr.ends_with(
            "{own_name} (a link to {link.target}, which is private or needs --blank)\n"
          )
      })

      return
    }

    expect result.exit_code is 0 | 1 and in_forms.all(link => supplied.has(link.end))
    for at, folder in folders {
      is_form = result.stdout.contains("blank form       copies/{at}\n")
      expect is_form == supplied.has("{folder}/job")
    }
  })
}

test "--sign doesn't change a hidden file or clutter in a linked folder" {
  with_files([("needs", "a: 1\nb: 0\n"), ("p/a/gate", "Job: gate\n")], () => {
    path = "office/b/" + each(".r", "r~", "r")
    write_file(path, "")
    (target, link) = each(("../office/b", "p/b"), ("../../office/b", "p/a/more"))
    make_link(target, link)
    expect_no_signing(
      "p --needs needs --max-uses 1 --linked office --rulings {path} --sign a",
      in_portfolio,
      path,
    )
  })
}

test "--sign doesn't change a file that's alone, two folders below a skill's link" {
  path = "office/b/may/.r"
  with_files([("needs", "a: 1\nb: 0\n"), ("p/a/gate", "Job: gate\n"), (path[..], "")], () => {
    make_link("../office/b", "p/b")
    expect_no_signing(
      "p --needs needs --max-uses 1 --linked office --rulings {path} --sign a",
      in_portfolio,
      path,
    )
  })
}

test "wherever the rulings are kept, --sign changes them only if no skill reaches them" (
  seed: u32,
) {
  set_time_limit(120s)
  with_files([("needs", "a: 1\nb: 0\n"), ("p/a/gate", "Job: gate\n")], () => {
    folders: List<Text> = [
      "office/b", "office/b/may", "office/b/.old", "office/b/old~/may", "office/b2", "office/c",
    ]
    main_host().edit_disk(disk => {
      for folder in folders { disk.folders[folder] = true }
    })

    var rng = random.new(Int(seed))
    path = pick(edit rng, folders) + pick(edit rng, ["/r", "/.r", "/r~", "/r.lnk"])
    write_file(path, pick(edit rng, ["", "# March\n"]))

    ends = folders + [path]
    var links: List<Link> = [draw_link(edit rng, "p/b", ends, [])]
    for at in 0..rng.below(5) {
      name =
        pick(edit rng, folders + ["p/a"]) + pick(edit rng, ["/{at}", "/{at}", "/.{at}", "/{at}~"])
      links.push(draw_link(edit rng, name, ends, links))
    }

    var reached: List<Text> = ["p"]
    for _ in links {
      followed = links.filter(link => reached.any(top => is_walked_to(link.name, top)))
      for link in followed { reached.push_unique(link.end) }
    }

    command = "p --needs needs --max-uses 1 --linked office --rulings {path} --sign a"
    if reached.any(top => is_at_or_below(path, top)) {
      expect_no_signing(command, in_portfolio, path)
    } else {
      expect run_command(command).exit_code == 0
      expect (read_file(path) else "").ends_with("sign {gate} a\n")
    }
  })
}
