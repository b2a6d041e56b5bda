import cli
import file_changes { Snapshot }
import io
import system
import ./allocation
import ./contents { NoBlankForms, UnreadableBlank }
import ./definitions { can_fill_everything }
import ./pieces { Digest }
import ./problem { MaxUses }
import ./report
import ./requirements { Invalid }
import ./rulings { InvalidRuling, Rulings, RulingsFile }
import ./scanning { scan_portfolio }
import ./signing { CannotSave, CannotSign }
import ./survey
import ./walk

// Decides which skills have enough separate pieces of evidence. PORTFOLIO has a folder for each.
data Options {
  portfolio: cli.File,
  needs: cli.File,         // the skills, with a line such as "Welding: 3" for each
  max_uses: MaxUses,       // how many skills one piece may serve, so 1 means no reuse
  blank: List<cli.File>,   // a blank form, or a folder of them
  linked: List<cli.File>,  // a folder outside the portfolio that its links may lead into
  // what's rejected or signed, with a line such as "reject FINGERPRINT" for each
  rulings: cli.File?,
  sign: List<Text>,  // a skill to sign off, by adding its counted pieces to the rulings
  exhaustive: Bool,  // search for the most skills to complete, however long that takes
} where sign.is_empty() or rulings is not none, "--sign needs --rulings"

Options is cli.Cli {
  portfolio as "PORTFOLIO",
  needs as "--needs FILE",
  max_uses as "--max-uses N",
  blank as "--blank PATH",
  linked as "--linked FOLDER",
  rulings as "--rulings FILE",
  sign as "--sign SKILL"
}

table Outcome | exit_code: u8 {
  enough      | 0
  shortfall   | 1
  no_survey   | 2
  lost_output | 3
}

// This is 5 to 30 seconds' work. Counting steps, and not time, gives one report on any machine.
const search_steps = 500_000_000

// There's one way to change a file. It's taken once at most, and never for one in the portfolio.
claim never uses files except [files.read, Snapshot.replace_if_unchanged, io.sync_parent]
claim never uses Snapshot.replace_if_unchanged except [run]

claim before Snapshot.replace_if_unchanged(_, path, _) {
  not Snapshot.replace_if_unchanged called
    and last signing.is_in_portfolio(file, scan) returned false
    and file == path
    and last scan_portfolio returned scanned
    and identical(scanned, scan)
}

fn run(options: Options) -> Outcome {
  // The survey gets the coordinator's portfolio, list and limit, and just the blanks supplied.
  claim before survey.survey(scan, listed, _, max_uses, _) {
    last scan_portfolio(portfolio, skills) returned scanned
      and identical(scanned, scan)
      and portfolio == options.portfolio.path()
      and skills == listed
      and max_uses == options.max_uses
      and last requirements.parse returned parsed
      and parsed == listed
  }

  // Every --blank supplies at least one form, or there is no survey.
  claim before survey.survey(_, _, blanks, _, _) {
    every form in options.blank {
      any contents.blank_forms(path, _) returned digests {
        path == form.path()
          and not digests.is_empty()
          and every digest in digests { blanks.has(digest) }
      }
    }
  }

  claim before survey.survey(_, _, blanks, _, _) {
    every digest in blanks {
      any contents.blank_forms(_, _) returned digests { digests.has(digest) }
    }
  }

  claim before contents.blank_forms(path, supplied) {
    (any form in options.blank { path == form.path() }) and every other in supplied {
      any form in options.blank { other == form.path() }
    }
  }

  claim before requirements.parse(text) {
    last io.read_text(path) returned whole and path == options.needs.path() and whole == text
  }

  // It gets the rulings that were read from --rulings, and has none without that.
  claim before survey.survey(_, _, _, _, ruled) {
    if options.rulings is none {
      identical(ruled, Rulings())
    } else {
      last rulings.parse returned parsed and identical(ruled, parsed)
    }
  }

  claim before rulings.parse(source, listed, max_uses) {
    last io.read_text(path) returned whole
      and options.rulings is some(file)
      and path == file.path()
      and (whole == source.text
        or (last signing.with_lines returned extended and extended == source.text))
      and max_uses == options.max_uses
      and last requirements.parse returned parsed
      and parsed == listed
  }

  // Rule 11: only the file of rulings is saved, only if it's as it was read, and with all of that.
  claim before Snapshot.replace_if_unchanged(seen, path, saved) {
    options.rulings is some(file)
      and path == file.path()
      and last io.read_text(from) returned whole
      and from == path
      and seen.bytes is some(was)
      and was == whole.bytes
      and saved.starts_with(was)
  }

  // Rule 12: the lines are for the named skills' counted pieces, in the survey that was just made.
  claim if options.sign.is_empty() { signing.with_lines never called }
  claim before signing.counted(found, allocated, skills) {
    last signing.find_skills(names, listed) returned named
      and names == options.sign
      and named == skills
      and last requirements.parse returned parsed
      and parsed == listed
      and last survey.survey returned surveyed
      and identical(surveyed, found)
      and last allocation.allocate(posed, max_steps) returned answer
      and identical(posed, found.problem)
      and (max_steps is none) == options.exhaustive
      and answer == allocated
  }

  claim before signing.with_lines(text, found, sign_offs) {
    last signing.counted(surveyed, _, _) returned counted
      and identical(surveyed, found)
      and counted == sign_offs
      and last io.read_text returned whole
      and whole == text
  }

  // Rule 13: what's saved is that text, and a survey has accepted it.
  claim before Snapshot.replace_if_unchanged(_, _, saved) {
    last signing.with_lines returned extended
      and extended.bytes == saved
      and last rulings.parse(source, _, _) returned parsed
      and source.text == extended
      and last survey.survey(_, _, _, _, ruled) returned _
      and identical(ruled, parsed)
  }

  // New lines are saved before they're reported, and nothing is refused once they have been.
  claim before report.report(_, _, _) {
    if signing.with_lines called { signing.replace_text returned _ }
  }

  claim if signing.replace_text returned _ { succeeds and result != :no_survey }

  // The report gets that survey, and the allocation of its pieces, which had no limit on the search
  // if it's exhaustive.
  claim before report.report(found, _, _) {
    last survey.survey returned surveyed and identical(surveyed, found)
  }

  claim before report.report(found, allocated, _) {
    last allocation.allocate(posed, max_steps) returned answer
      and identical(posed, found.problem)
      and (max_steps is none) == options.exhaustive
      and answer == allocated
  }

  // The verdict is a shortfall only if no allocation that keeps the rulings could fill every
  // requirement, and it's enough only if one does.
  claim if succeeds and result == :shortfall {
    last survey.survey returned found and not can_fill_everything(found.problem)
  }

  claim if succeeds and result == :enough {
    last survey.survey returned found and can_fill_everything(found.problem)
  }

  required = requirements.parse(io.read_text(options.needs.path()))
  ruled = if options.rulings is some(given) {
    file = RulingsFile { name: given.text(), path: given.path(), text: io.read_text(given.path()) }
    rulings.parse(file, required, options.max_uses)
  } else {
    Rulings()
  }

  skills_to_sign = signing.find_skills(options.sign, required)

  var blanks = Set<Digest>()
  supplied = options.blank.map(form => form.path())
  for form in options.blank { blanks.extend(contents.blank_forms(form.path(), supplied)) }

  // The runtime is what lets links into these. A mistyped one would only show up as a shortfall.
  for folder in options.linked { _ = walk.folder_id(folder.path()) }

  scan = scan_portfolio(options.portfolio.path(), required)
  max_steps: Int? = if options.exhaustive { none } else { search_steps }
  var found = survey.survey(scan, required, blanks, options.max_uses, ruled)
  var allocated = allocation.allocate(found.problem, max_steps)

  // Signing can change how the other skills are served, so the survey is made again. Saving comes
  // last, so that a refusal leaves the file as it was.
  sign_offs = signing.counted(found, allocated, skills_to_sign)
  if ruled.file is some(file) and not sign_offs.is_empty() {
    prove skills_to_sign.has(sign_offs[0].skill)
    extended = signing.with_lines(file.text, found, sign_offs)
    found = {
      with_sign_offs =
        rulings.parse(RulingsFile { ..file, text: extended }, required, options.max_uses)
      survey.survey(scan, required, blanks, options.max_uses, with_sign_offs)
    } catch invalid {
      fail signing.blame(invalid, extended, found, sign_offs)
    }

    allocated = allocation.allocate(found.problem, max_steps)
    signing.save(file, extended, scan, supplied)
  }

  text = report.report(found, allocated, shows_fingerprints: ruled.file is not none)
  io.write_stdout(text) catch e {
    return complain(:lost_output, "the report is incomplete: {e}")
  }

  if allocated.groups.is_empty() { :enough } else { :shortfall }
}

fn complain(outcome: Outcome, message: Str) -> Outcome {
  _ = io.report(outcome.exit_code, "evidence: {system.unquoted_line(message)}")
  outcome
}

fn main() -> u8 {
  options = cli.read<Options>("evidence", reject_repeats: true) catch e { return cli.report(e) }
  outcome = run(options) catch e {
    complain(:no_survey, match e {
      io.Error(failure) => failure.unquoted()
      Invalid(:line(number, mistake)) => "{options.needs.text()}:{number}: {mistake.message}"
      Invalid(:no_skills) => "{options.needs.text()}: no skills are listed"
      InvalidRuling(invalid) =>
        "{invalid.file_name}:{invalid.line_number}: {invalid.mistake.message}"
      CannotSign(refused) => "can't sign {refused.skill}: {refused.why.message()}"
      CannotSave(refused) => "can't add to the file of rulings: {refused.reason}"
      UnreadableBlank(blank) =>
        "can't read the blank form {blank.path} ({report.describe(blank.why, "--blank")})"
      NoBlankForms(empty) => "{empty.folder}: there are no blank forms in this folder"
    })
  }

  outcome.exit_code
}
