// Words the result: a summary, then any shortfalls, and then what became of every file.
import printf
import ./allocation { Allocation, places_without_sign_offs }
import ./check
import ./rulings { Fingerprint }
import ./survey { Item, Survey }
import ./walk { Omission }

// A line before it's made safe to print. One that quotes a ruling keeps its tabs, which the
// coordinator may have put between its words.
type ReportLine = plain(Text) | quoting_ruling(Text)

pub fn report(survey: Survey, allocation: Allocation, shows_fingerprints: Bool) -> Text {
  sections(survey, allocation, shows_fingerprints)
    .map(lines => lines.map(line => "{line.safe_text()}\n").join(""))
    .join("\n")
}

// The apprentice chose the names, and mustn't be able to forge a line with one.
fn ReportLine.safe_text(self) -> Text {
  match self {
    :plain(text) => printf.replace_control_chars(text)
    :quoting_ruling(text) =>
      text.split('\t').map(part => printf.replace_control_chars(part)).join("\t")
  }
}

fn sections(
  survey: Survey,
  allocation: Allocation,
  shows_fingerprints: Bool,
) -> List<List<ReportLine>> {
  // After the summary, each group's section has a row for all that couldn't be read in its folders.
  claim result.size == 1 + allocation.groups.size + survey.skills.size
  claim every at, group in allocation.groups {
    every skill in group {
      skill < survey.skills.size and every item in survey.skills[skill].items {
        if item.status is :omitted(why) and why.may_hide_evidence() {
          result[1 + at].has(:plain(omission_row(item.name, why)))
        }
      }
    }
  }

  shortfalls = allocation.groups.map(group => shortfall(survey, allocation, group))
  details = List.filled_by(survey.skills.size, skill => {
    skill_details(survey, allocation, skill, shows_fingerprints)
  })

  [summary(survey, allocation)] + shortfalls + details
}

fn summary(survey: Survey, allocation: Allocation) -> List<ReportLine> {
  problem = survey.problem
  skills = problem.skills()
  met_count = skills.count(skill => allocation.given[skill] == problem.needs[skill])
  filled = allocation.given.sum()
  required = check.total_need(problem, skills)
  limit = problem.max_uses.with_noun("skill", "skills")
  var lines: List<ReportLine> = [
    :plain("Skills with enough evidence: {met_count} of {skills.size}"),
    :plain("Required places filled: {filled} of {required}"),
    :plain("Separate pieces: {problem.filed.size}, each usable for {limit}"),
    :plain("Blank forms supplied: {survey.blank_count}"),
  ]

  if not survey.other_folders.is_empty() {
    lines.push(:plain("Folders that match no skill: {survey.other_folders.join(", ")}"))
  }

  if not allocation.completes_most {
    lines += [
      :plain("The search was cut short. No allocation fills more places, but one might complete"),
      :plain("more skills. To find out, use --exhaustive."),
    ]
  }

  for line in survey.unmatched {
    lines.push(:quoting_ruling("Line {line.number} of the rulings matches nothing: {line.text}"))
  }

  // Sign-offs can only cost a place if there are some, and a place is empty.
  if not problem.signed.is_empty() and not allocation.groups.is_empty() {
    places = places_without_sign_offs(problem)
    if places > filled {
      lines.push(
        :plain("Places that could be filled without the sign-offs: {places} of {required}")
      )
    }
  }

  lines
}

fn shortfall(survey: Survey, allocation: Allocation, group: [Size]) -> List<ReportLine> {
  claim every skill in group { skill < survey.skills.size }
  claim every skill in group {
    every item in survey.skills[skill].items {
      if item.status is :omitted(why) and why.may_hide_evidence() {
        result.has(:plain(omission_row(item.name, why)))
      }
    }
  }

  need = check.total_need(survey.problem, group)
  supply = group.sum(skill => allocation.given[skill])
  names = skill_names(survey, group)
  var lines: List<ReportLine> = if group.size == 1 {
    [
      :plain("Shortfall of {need - supply}: {names}"),
      :plain("  It needs {need}, and its evidence can supply {supply}."),
    ]
  } else {
    [
      :plain("Shortfall of {need - supply}, in competing skills: {names}"),
      :plain("  Together they need {need}, and their evidence can supply {supply}."),
    ]
  }

  lines + contested_pieces(survey, group) + unseen_evidence(survey, group)
}

// Lists the pieces that more of the group want than they have uses left for.
fn contested_pieces(survey: Survey, group: [Size]) -> List<ReportLine> {
  members = Set.of(group)
  var lines = List<ReportLine>(), seen = Set<Size>()
  for skill in group {
    for item in survey.skills[skill].items {
      :piece(piece) = item.status else continue
      if seen.has(piece) or survey.problem.is_signed(piece, skill) { continue }
      seen.add(piece)

      rivals = survey.problem.contenders(piece).filter(rival => members.has(rival))
      if 0 < survey.problem.uses_left(piece) < rivals.size {
        text = "{item.name} (filed under {skill_names(survey, rivals)})"
        lines.push(:plain(row("contested", piece, text)))
      }
    }
  }

  lines
}

// Only what's in the group's own folders could change its supply.
fn unseen_evidence(survey: Survey, group: [Size]) -> List<ReportLine> {
  claim every skill in group {
    every item in survey.skills[skill].items {
      if item.status is :omitted(why) and why.may_hide_evidence() {
        result.has(:plain(omission_row(item.name, why)))
      }
    }
  }

  var lines = List<ReportLine>()
  for skill in group {
    for item in survey.skills[skill].items {
      if item.status is :omitted(why) and why.may_hide_evidence() {
        lines.push(:plain(omission_row(item.name, why)))
      }
    }
  }

  if not lines.is_empty() {
    lines.insert(0, :plain("  There may be more evidence in what couldn't be read:"))
  }

  lines
}

fn skill_details(
  survey: Survey,
  allocation: Allocation,
  skill: Size,
  shows_fingerprints: Bool,
) -> List<ReportLine> {
  need = survey.problem.needs[skill]
  given = allocation.given[skill]
  verdict = if given == need { "enough" } else { "short by {need - given}" }
  var lines: List<ReportLine> = [
    :plain("{survey.skills[skill].name}: {given} of {need}, {verdict}"),
  ]

  var seen = Set<Size>()
  for item in survey.skills[skill].items {
    lines.push(:plain(match item.status {
      :blank_form => row("blank form", none, item.name)
      :omitted(why) => omission_row(item.name, why)
      :rejected(fingerprint) => with_fingerprint(row("rejected", none, item.name), fingerprint)
      :piece(piece) => {
        text = if seen.has(piece) {
          row("duplicate", piece, item.name)
        } else {
          piece_row(survey, allocation, skill, piece, item.name)
        }

        seen.add(piece)
        if shows_fingerprints { with_fingerprint(text, survey.fingerprints[piece]) } else { text }
      }
    }))
  }

  lines
}

fn piece_row(survey: Survey, allocation: Allocation, skill: Size, piece: Size, name: Str) -> Text {
  if survey.problem.is_signed(piece, skill) { return row("signed", piece, name) }
  served = allocation.served[piece].sorted()
  if served.has(skill) { return row("counted", piece, name) }
  if served.is_empty() { return row("spare", piece, name) }
  row("elsewhere", piece, "{name} (serves {skill_names(survey, served)})")
}

fn with_fingerprint(text: Str, fingerprint: Fingerprint) -> Text {
  "{text} [{fingerprint.hex(16)}]"
}

fn omission_row(name: Str, why: Omission) -> Text {
  row(
    if why.may_hide_evidence() { "not read" } else { "ignored" },
    none,
    "{name} ({describe(why, "--linked")})",
  )
}

// `option` is the one that would let a link lead out of the folder that was being walked.
pub fn describe(why: Omission, option: Str) -> Text {
  match why {
    :no_folder => "there's no such folder"
    :hidden => "hidden"
    :clutter => "clutter"
    :empty => "empty"
    :special => "not an ordinary file"
    :link_to_top => "a link to the whole portfolio"
    :broken_link(target) => "a broken link to {target}"
    :unreadable_link(target, :denied) => "a link to {target}, which is private or needs {option}"
    :unreadable_link(target, :invalid) => "a link to {target}, which loops or is too long"
    :unreadable_link(target, reason) => "a link to {target}: {reason}"
    :unreadable_folder(reason) => "unreadable folder: {reason}"
    :unreadable(reason) => "unreadable: {reason}"
  }
}

fn row(label: Str, piece: Size?, text: Str) -> Text {
  number = if piece is some(position) { "#{position + 1}" } else { "" }
  "  {label.pad_end(10)} {number.pad_start(4)}  {text}"
}

fn skill_names(survey: Survey, skills: [Size]) -> Text {
  skills.map(skill => survey.skills[skill].name).join(", ")
}
