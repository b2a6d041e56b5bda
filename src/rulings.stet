// Reads the coordinator's rulings, which are lines such as `sign 679fab4fba0898be Welding`.
import ./list_file { Line }
import ./pieces { Digest, Filing }
import ./problem { MaxUses }
import ./requirements { Requirement }

// The first 16 hex digits of a SHA-256. Unlike the whole of one, different contents can share it.
pub type Fingerprint = u64

pub fn fingerprint_of(digest: Digest) -> Fingerprint {
  claim result == big_endian(digest[..8])

  digest.load_be64(0)
}

pub type Ruling =
  | reject_everywhere(Fingerprint)
  | reject(Fingerprint, skill: Size)
  | sign(Fingerprint, skill: Size)

// What --rulings names. `name` is as the coordinator wrote it, for messages.
pub data RulingsFile { name: Text, path: Path, text: Text }

pub type Rulings {
  // Where they came from. This is none without --rulings, and there are then no lines.
  pub readonly file: RulingsFile?,
  // Each ruling has all of the lines that give it, so one that's repeated counts once.
  lines: Map<Ruling, List<Line>>,
}

// The rulings of a survey that has no file of them.
pub fn Rulings.new() -> Rulings { Rulings { file: none, lines: Map() } }

pub table Mistake | message: LogLine {
  malformed       | "expected `reject FINGERPRINT`, `reject FINGERPRINT SKILL` or `sign FINGERPRINT SKILL`"
  bad_fingerprint | "a fingerprint has to be 16 hex digits"
  unlisted_skill  | "this skill isn't in the list of needs"
  contradiction   | "this fingerprint would be both signed and rejected for one skill"
  over_limit      | "this fingerprint would be signed for more skills than the reuse limit"
  over_need       | "this skill would have more fingerprints signed than it needs"
  ambiguous       | "this ruling fits two different pieces, which have the same fingerprint"
}

pub data InvalidRuling { file_name: Text, line_number: Int, mistake: Mistake }

// How many different `sign` rulings there have been so far.
data SignedCounts { of_fingerprint: Map<Fingerprint, Int>, of_skill: List<Int> }

const spaces = ascii_set(" \t")

// Fails at the first line that can't be kept along with those above it, whatever is filed.
pub fn parse(file: RulingsFile, requirements: [Requirement], max_uses: MaxUses) -> Rulings {
  claim if succeeds { identical(result.file, some(file)) }

  var skills = Map<Text, Size>()
  for skill, requirement in requirements { skills[requirement.skill] = skill }

  var rulings = Rulings { file, lines: Map() }
  var counts = SignedCounts { of_fingerprint: Map(), of_skill: List.filled(requirements.size, 0) }

  for line in list_file.lines(file.text) {
    {
      ruling = parse_line(line.text, skills)
      if rulings.contradicts(ruling, counts) { fail Mistake.contradiction }
      if ruling is :sign(fingerprint, skill) and not rulings.lines.has(ruling) {
        counts.of_fingerprint.increment(fingerprint)
        counts.of_skill[skill] += 1
        if counts.of_fingerprint[fingerprint] > max_uses { fail Mistake.over_limit }
        if counts.of_skill[skill] > requirements[skill].need { fail Mistake.over_need }
      }

      rulings.lines.get_or_insert(ruling, []).push(line)
    } catch mistake {
      fail InvalidRuling { file_name: file.name, line_number: line.number, mistake }
    }
  }

  rulings
}

fn Rulings.contradicts(self, ruling: Ruling, counts: SignedCounts) -> Bool {
  match ruling {
    :reject_everywhere(fingerprint) => counts.of_fingerprint.has(fingerprint)
    :reject(fingerprint, skill) => @signs(fingerprint, skill)
    :sign(fingerprint, skill) => @rejects(fingerprint, skill)
  }
}

pub fn Rulings.rejects(self, fingerprint: Fingerprint, skill: Size) -> Bool {
  @lines.has(:reject_everywhere(fingerprint)) or @lines.has(:reject(fingerprint, skill))
}

pub fn Rulings.signs(self, fingerprint: Fingerprint, skill: Size) -> Bool {
  @lines.has(:sign(fingerprint, skill))
}

// Returns the lines whose rulings fit no piece, in order, and fails at the first that fits two.
// `filings` has to include those that are rejected.
pub fn Rulings.unmatched_lines(self, filings: [Filing], blanks: Set<Digest>) -> List<Line> {
  file = @file else return []
  var fitted = Map<Ruling, List<Digest>>()
  for filing in filings {
    fingerprint = fingerprint_of(filing.digest)
    for ruling in [
      Ruling.reject_everywhere(fingerprint),
      :reject(fingerprint, filing.skill),
      :sign(fingerprint, filing.skill),
    ] {
      if @lines.has(ruling) and not blanks.has(filing.digest) {
        fitted.get_or_insert(ruling, []).push_unique(filing.digest)
      }
    }
  }

  var unmatched = List<Line>()
  for ruling, lines in @lines {
    match fitted.get(ruling) {
      none => unmatched.extend(lines)
      some([_]) => {}
      some(_) => fail InvalidRuling {
        file_name: file.name,
        line_number: lines[0].number,
        mistake: :ambiguous,
      }
    }
  }

  unmatched.sorted_by(line => line.number)
}

fn parse_line(line: Str, skills: Map<Text, Size>) -> Ruling {
  (verb, some(rest)) = line.cut_in(spaces) else fail Mistake.malformed
  (digits, name) = rest.trim().cut_in(spaces)
  match (verb, name) {
    ("reject", none) => :reject_everywhere(parse_fingerprint(digits))
    ("reject", some(skill)) => :reject(parse_fingerprint(digits), find_skill(skill, skills))
    ("sign", some(skill)) => :sign(parse_fingerprint(digits), find_skill(skill, skills))
    else => fail Mistake.malformed
  }
}

fn parse_fingerprint(digits: Str) -> Fingerprint {
  if digits.size != 16 { fail Mistake.bad_fingerprint }
  digits.bytes.parse_digits_u64(16) else fail Mistake.bad_fingerprint
}

fn find_skill(name: Str, skills: Map<Text, Size>) -> Size {
  skills.get(name.trim()) else fail Mistake.unlisted_skill
}
