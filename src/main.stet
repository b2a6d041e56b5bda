import cli
import io
import system
import ./allocation
import ./contents { UnreadableBlank }
import ./pieces { Digest }
import ./problem { MaxUses }
import ./report
import ./requirements { Invalid }
import ./survey
import ./walk

// Decides which skills have enough separate pieces of evidence. PORTFOLIO has a folder for each.
data Options {
  portfolio: cli.File,
  needs: cli.File,         // the skills, with a line such as "Welding: 3" for each
  max_uses: MaxUses,       // how many skills one piece may serve, so 1 means no reuse
  blank: List<cli.File>,   // a blank form, or a folder of them
  linked: List<cli.File>,  // a folder outside the portfolio that its links may lead into
  exhaustive: Bool,        // search for the most skills to complete, however long that takes
}

Options is cli.Cli {
  portfolio as "PORTFOLIO",
  needs as "--needs FILE",
  max_uses as "--max-uses N",
  blank as "--blank PATH",
  linked as "--linked FOLDER"
}

table Outcome | exit_code: u8 {
  enough      | 0
  shortfall   | 1
  no_survey   | 2
  lost_output | 3
}

// This is 5 to 20 seconds' work. Counting steps, and not time, gives one report on any machine.
const search_steps = 500_000_000

fn run(options: Options) -> Outcome {
  claim never uses files except [files.read]

  required = requirements.parse(io.read_text(options.needs.path()))
  var blanks = Set<Digest>()
  for form in options.blank { blanks.extend(contents.blank_forms(form.path())) }

  // The runtime is what lets links into these. A mistyped one would only show up as a shortfall.
  for folder in options.linked { _ = walk.Tree.open(folder.path()) }

  found = survey.survey(options.portfolio.path(), required, blanks, options.max_uses)
  allocated =
    allocation.allocate(found.problem, if options.exhaustive { none } else { search_steps })
  io.write_stdout(report.report(found, allocated)) catch e {
    return complain(:lost_output, "the report is incomplete: {e}")
  }

  if allocated.groups.is_empty() { :enough } else { :shortfall }
}

fn complain(outcome: Outcome, message: Str) -> Outcome {
  _ = io.report(outcome.exit_code, "evidence: {system.unquoted_line(message)}")
  outcome
}

fn main() -> u8 {
  options = cli.read<Options>("evidence") catch e { return cli.report(e) }
  outcome = run(options) catch e {
    complain(:no_survey, match e {
      io.Error(failure) => failure.unquoted()
      Invalid(:line(number, mistake)) => "{options.needs.text()}:{number}: {mistake.message}"
      Invalid(:no_skills) => "{options.needs.text()}: no skills are listed"
      UnreadableBlank(blank) =>
        "can't read the blank form {blank.path} ({report.describe(blank.why)})"
    })
  }

  outcome.exit_code
}
