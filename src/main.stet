// The command: reads what the options name, has it assessed or signed, and prints the report.
import cli
import file_changes { Snapshot }
import io
import system
import ./assessing { Inputs, assess }
import ./contents { NoBlankForms, UnreadableBlank }
import ./definitions { can_fill_everything }
import ./problem { MaxUses }
import ./report
import ./requirements { Invalid, Requirement }
import ./rulings { InvalidRuling, Rulings, RulingsFile }
import ./scanning { scan_portfolio }
import ./signing { CannotSave, CannotSign }
import ./walk

// Decides which skills have enough separate pieces of evidence. PORTFOLIO has a folder for each.
data Options {
  portfolio: cli.File,
  needs: cli.File,         // the skills, with a line such as "Welding: 3" for each
  max_uses: MaxUses,       // how many skills one piece may serve, so 1 means no reuse
  blank: List<cli.File>,   // a blank form, or a folder of them
  linked: List<cli.File>,  // a folder outside the portfolio that its links may lead into
  // what's rejected or signed, with a line such as "reject FINGERPRINT" for each
  rulings: cli.File?,
  sign: List<Text>,  // a skill to sign off, by adding its counted pieces to the rulings
  exhaustive: Bool,  // search for the most skills to complete, however long that takes
} where sign.is_empty() or rulings is not none, "--sign needs --rulings"

Options is cli.Cli {
  portfolio as "PORTFOLIO",
  needs as "--needs FILE",
  max_uses as "--max-uses N",
  blank as "--blank PATH",
  linked as "--linked FOLDER",
  rulings as "--rulings FILE",
  sign as "--sign SKILL"
}

table Outcome | exit_code: u8 {
  enough      | 0
  shortfall   | 1
  no_survey   | 2
  lost_output | 3
}

// This is 5 to 30 seconds' work. Counting steps, and not time, gives one report on any machine.
const search_steps = 500_000_000

// There's one way to change a file. It's taken once at most, and never for one in the portfolio.
claim never uses files except [files.read, Snapshot.replace_if_unchanged, io.sync_parent]
claim never uses Snapshot.replace_if_unchanged except [signing.sign]
claim never uses signing.sign except [run]

claim before Snapshot.replace_if_unchanged(_, path, _) {
  not Snapshot.replace_if_unchanged called
    and last signing.is_in_portfolio(file, scan) returned false
    and file == path
    and last scan_portfolio returned scanned
    and identical(scanned, scan)
}

fn run(options: Options) -> Outcome {
  // Only --sign signs, and it does so in the file of rulings that was read.
  claim before signing.sign(inputs, file) {
    not options.sign.is_empty()
      and last read_inputs(options) returned given
      and identical(given, inputs)
      and identical(given.rulings.file, some(file))
  }

  // Nothing is refused once the lines have been saved.
  claim if signing.replace_text returned _ { succeeds and result != :no_survey }

  // The report is of those inputs, with any lines that --sign has added.
  claim before report.report(found, allocated, _) {
    last assess(inputs, ruled) returned made
      and identical(made.survey, found)
      and made.allocation == allocated
      and last read_inputs(options) returned given
      and identical(given, inputs)
      and if options.sign.is_empty() {
        identical(ruled, given.rulings)
      } else {
        last signing.sign returned signed and identical(signed, made)
      }
  }

  // The verdict is a shortfall only if no allocation that keeps the rulings could fill every
  // requirement, and it's enough only if one does.
  claim if succeeds and result is :enough | :shortfall {
    last assess returned made and (result == :enough) == can_fill_everything(made.survey.problem)
  }

  inputs = read_inputs(options)
  assessed = if inputs.rulings.file is some(file) and not options.sign.is_empty() {
    signing.sign(inputs, file)
  } else {
    assess(inputs, inputs.rulings)
  }

  shows_fingerprints = inputs.rulings.file is not none
  io.write_stdout(report.report(assessed.survey, assessed.allocation, shows_fingerprints)) catch e {
    return complain(:lost_output, "the report is incomplete: {e}")
  }

  if assessed.allocation.groups.is_empty() { :enough } else { :shortfall }
}

// Reads all that the options name. If there are several mistakes, this order decides which is told.
fn read_inputs(options: Options) -> Inputs {
  // The limits are the coordinator's, and so are the skills that are listed and to be signed.
  claim if succeeds {
    result.max_uses == options.max_uses
      and (result.max_steps is none) == options.exhaustive
      and last read_needs(options.needs) returned listed
      and listed == result.requirements
      and last signing.find_skills(options.sign, listed) returned named
      and named == result.skills_to_sign
  }

  // So are the rulings, the blank forms and the portfolio.
  claim if succeeds {
    last read_rulings(options, result.requirements) returned ruled
      and identical(ruled, result.rulings)
      and result.blank_paths == options.blank.map(blank => blank.path())
      and last contents.all_blank_forms(result.blank_paths) returned blanks
      and blanks == result.blanks
      and last scan_portfolio(portfolio, skills) returned scanned
      and portfolio == options.portfolio.path()
      and skills == result.requirements
      and identical(scanned, result.scan)
  }

  required = read_needs(options.needs)
  ruled = read_rulings(options, required)
  skills_to_sign = signing.find_skills(options.sign, required)
  blank_paths = options.blank.map(blank => blank.path())
  blanks = contents.all_blank_forms(blank_paths)

  // The runtime is what lets links into these. A mistyped one would only show up as a shortfall.
  for folder in options.linked { _ = walk.folder_id(folder.path()) }

  scan = scan_portfolio(options.portfolio.path(), required)
  Inputs {
    requirements: required,
    max_uses: options.max_uses,
    rulings: ruled,
    skills_to_sign,
    blank_paths,
    blanks,
    scan,
    max_steps: if options.exhaustive { none } else { search_steps },
  }
}

fn read_needs(needs: cli.File) -> List<Requirement> {
  claim if succeeds {
    last io.read_text(needs.path()) returned whole
      and last requirements.parse(whole) returned parsed
      and parsed == result
  }

  requirements.parse(io.read_text(needs.path()))
}

fn read_rulings(options: Options, required: [Requirement]) -> Rulings {
  // They're all that was read from --rulings, and there are none without that.
  claim if succeeds and options.rulings is none { identical(result, Rulings()) }
  claim if succeeds and options.rulings is some(given) {
    result.file is some(file)
      and file.path == given.path()
      and last io.read_text(file.path) returned whole
      and whole == file.text
      and last rulings.parse(file, required, options.max_uses) returned parsed
      and identical(parsed, result)
  }

  given = options.rulings else return Rulings()
  file = RulingsFile { name: given.text(), path: given.path(), text: io.read_text(given.path()) }
  rulings.parse(file, required, options.max_uses)
}

fn complain(outcome: Outcome, message: Str) -> Outcome {
  _ = io.report(outcome.exit_code, "evidence: {system.unquoted_line(message)}")
  outcome
}

fn main() -> u8 {
  options = cli.read<Options>("evidence", reject_repeats: true) catch e { return cli.report(e) }
  outcome = run(options) catch e {
    complain(:no_survey, match e {
      io.Error(failure) => failure.unquoted()
      Invalid(:line(number, mistake)) => "{options.needs.text()}:{number}: {mistake.message}"
      Invalid(:no_skills) => "{options.needs.text()}: no skills are listed"
      InvalidRuling(invalid) =>
        "{invalid.file_name}:{invalid.line_number}: {invalid.mistake.message}"
      CannotSign(refused) => "can't sign {refused.skill}: {refused.why.message()}"
      CannotSave(refused) => "can't add to the file of rulings: {refused.reason}"
      UnreadableBlank(blank) =>
        "can't read the blank form {blank.path} ({report.describe(blank.why, "--blank")})"
      NoBlankForms(empty) => "{empty.folder}: there are no blank forms in this folder"
    })
  }

  outcome.exit_code
}
