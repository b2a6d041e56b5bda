// Surveys the portfolio under some rulings, and allocates its pieces. --sign does that twice.
import ./allocation { Allocation }
import ./definitions { can_fill_everything }
import ./pieces { Digest }
import ./problem { MaxUses }
import ./requirements { Requirement }
import ./rulings { Rulings }
import ./scanning { Scan }
import ./survey { Survey }

// All that the command line asks for, once the files that it names have been read.
pub data Inputs {
  requirements: List<Requirement>,
  max_uses: MaxUses,
  rulings: Rulings,
  skills_to_sign: List<Size>,
  blank_paths: List<Path>,
  blanks: Set<Digest>,
  scan: Scan,
  max_steps: Int?,  // how long the search may go on, or none if it's exhaustive
}

pub data Assessment { survey: Survey, allocation: Allocation }

// `ruled` is the inputs' rulings, or those with the lines that --sign adds.
pub fn assess(inputs: Inputs, ruled: Rulings) -> Assessment {
  // It's the survey of those inputs and rulings, and the allocation of that survey's pieces.
  claim if succeeds {
    last survey.survey(scan, listed, blanks, max_uses, kept) returned found
      and identical(found, result.survey)
      and identical(scan, inputs.scan)
      and listed == inputs.requirements
      and blanks == inputs.blanks
      and max_uses == inputs.max_uses
      and identical(kept, ruled)
  }

  claim if succeeds {
    last allocation.allocate(posed, max_steps) returned answer
      and answer == result.allocation
      and identical(posed, result.survey.problem)
      and max_steps == inputs.max_steps
  }

  // Rule 4, and nobody passes without enough evidence.
  claim if succeeds {
    result.allocation.groups.is_empty() == can_fill_everything(result.survey.problem)
  }

  found = survey.survey(inputs.scan, inputs.requirements, inputs.blanks, inputs.max_uses, ruled)
  allocated = allocation.allocate(found.problem, inputs.max_steps)
  Assessment { survey: found, allocation: allocated }
}
