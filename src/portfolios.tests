// Surveys generated portfolios on a fake disk, and compares each row of the report with a model.
// The model is written from the spec, and uses none of the program's code.
import codec
import file_details
import io
import random
import sha256
import system { FakeDisk }
import ./allocation
import ./report
import ./requirements { Requirement }
import ./rulings { Rulings, RulingsFile }
import ./samples { pick }
import ./scanning { scan_portfolio }
import ./survey

with Fs, Disk, FileInfo, FileControl = FakeDisk.new()

// There are few of each, so that skills often compete.
type Skill = a | b | c | d | e
type Content = blank | one | two | three | four | five | six
type Way = plain | nested | hard_link | symbolic_link | linked_folder | hidden | private | broken

data File { skill: Skill, content: Content, way: Way, name: Text }
data Ruling { is_sign: Bool, content: Content, skill: Skill? }

data Portfolio {
  files: List<File>,
  needs: List<Size>,
  max_uses: Int,
  has_rulings: Bool = false,
  rulings: List<Ruling> = [],
}

// A line about one file, such as `  elsewhere    #1  a/one-3 (serves b)`.
data Row { label: Text, number: Text, name: Text, note: Text, fingerprint: Text? }

fn generate(seed: u32) -> Portfolio {
  var rng = random.new(Int(seed)), files = List<File>()
  for at in 0..rng.below(25) {
    skill = Skill.all[rng.below(Skill.all.size)]
    content = Content.all[rng.below(Content.all.size)]
    way = Way.all[rng.below(Way.all.size)]
    below = match way {
      :nested => "week/"
      :linked_folder => "link-{at}/"
      :hidden => "."
      else => ""
    }

    files.push(File { skill, content, way, name: "{skill.name}/{below}{content.name}-{at}" })
  }

  var needs = List<Size>()
  for _ in Skill.all { needs.push(rng.below(4)) }
  Portfolio { files, needs, max_uses: 1 + rng.below(2) }
}

// Adds rulings that can all be kept. Most are about a file, though not always one that's evidence.
fn generate_with_rulings(seed: u32) -> Portfolio {
  var rng = random.new(Int(seed) + 1), portfolio = Portfolio { ..generate(seed), has_rulings: true }
  portfolio.max_uses = 1 + rng.below(3)
  for _ in 0..rng.below(16) {
    var content = pick(edit rng, Content.all), skill = pick(edit rng, Skill.all)
    if portfolio.files.get(rng.below(portfolio.files.size + 2)) is some(file) {
      (content, skill) = (file.content, file.skill)
    }

    kind = rng.below(10)
    portfolio.rulings.push(Ruling {
      is_sign: kind >= 3,
      content,
      skill: if kind == 0 { none } else { skill },
    })

    if not portfolio.can_keep_rulings() { _ = portfolio.rulings.pop() }
  }

  portfolio
}

fn Portfolio.can_keep_rulings(self) -> Bool {
  signs = Set.of(@rulings.filter(ruling => ruling.is_sign)).keys()
  signs.all(sign => {
    skill = sign.skill else panic("a sign-off names its skill")
    not @is_rejected(sign.content, skill)
      and signs.count(other => other.content == sign.content) <= @max_uses
      and signs.count(other => other.skill == skill) <= @need([skill])
  })
}

fn Content.fingerprint(self) -> Text { codec.hex(sha256.sha256(@name)[..8]) }

fn Ruling.line(self) -> Text {
  "{if @is_sign { "sign" } else { "reject" }} {@content.fingerprint()} {@skill?.name else ""}".trim()
}

fn Ruling.is_about(self, content: Content, skill: Skill) -> Bool {
  @content == content and (@skill is none or @skill == skill)
}

const top: Path = "top"

fn path_of(name: Str) -> Path { top.inside(name) else panic("the names are plain") }

fn Portfolio.write(self) {
  for skill in Skill.all { io.make_folders(path_of(skill.name)) }
  for content in Content.all { Fs.write_file("top/store/{content.name}", content.name) }
  for at, file in @files {
    original = "store/{file.content.name}"
    match file.way {
      :plain | :nested | :hidden | :private => Fs.write_file("top/{file.name}", file.content.name)
      :hard_link => file_details.make_hard_link(path_of(original), path_of(file.name))
      :symbolic_link =>
        file_details.make_symlink(system.any_path("../" + original), path_of(file.name))
      :broken => file_details.make_symlink("gone", path_of(file.name))
      :linked_folder => {
        Fs.write_file("top/store/{at}/{file.content.name}-{at}", file.content.name)
        file_details.make_symlink(
          system.any_path("../store/{at}"),
          path_of("{file.skill.name}/link-{at}"),
        )
      }
    }

    if file.way == :private { file_details.chmod(path_of(file.name), 0) }
  }
}

fn File.is_unread(self) -> Bool { @way is :private | :broken }
fn File.could_count(self) -> Bool { @content != :blank and @way != :hidden and not @is_unread() }

fn Portfolio.is_rejected(self, content: Content, skill: Skill) -> Bool {
  @rulings.any(ruling => not ruling.is_sign and ruling.is_about(content, skill))
}

fn Portfolio.is_evidence(self, file: File) -> Bool {
  file.could_count() and not @is_rejected(file.content, file.skill)
}

fn Portfolio.file(self, name: Str) -> File {
  @files.first_where(file => file.name == name) else panic("the report made up {name}")
}

// Those of `skills` that have this content as evidence.
fn Portfolio.filers(self, content: Content, skills: [Skill]) -> List<Skill> {
  skills.filter(
    skill => @files.any(
      file => file.skill == skill and file.content == content and @is_evidence(file)
    )
  )
}

// Those that it's signed for as well.
fn Portfolio.signers(self, content: Content, skills: [Skill]) -> List<Skill> {
  @filers(content, skills).filter(skill => @rulings.has(Ruling { is_sign: true, content, skill }))
}

// And those that it isn't.
fn Portfolio.rivals(self, content: Content, skills: [Skill]) -> List<Skill> {
  @filers(content, skills).filter(skill => @signers(content, [skill]).is_empty())
}

fn Portfolio.uses_left(self, content: Content) -> Int {
  @max_uses - @signers(content, Skill.all).size
}

fn Portfolio.need(self, skills: [Skill]) -> Int { skills.sum(skill => @needs[Int(skill)]) }

fn Portfolio.supply(self, skills: [Skill]) -> Int {
  Content.all.sum(
    content => @signers(content, skills).size
      + min(@uses_left(content), @rivals(content, skills).size)
  )
}

fn Portfolio.contested(self, skills: [Skill]) -> List<Content> {
  Content.all.filter(
    content => @uses_left(content) > 0 and @rivals(content, skills).size > @uses_left(content)
  )
}

// Takes the smallest of the sets of skills that lack the most, and parts it where no piece is
// contested.
fn Portfolio.groups(self) -> List<List<Skill>> {
  sets = List.filled_by(
    1 << Skill.all.size,
    set => Skill.all.filter(skill => (set >> Int(skill)) % 2 == 1),
  )
  shortest = sets.min_by(set => (@supply(set) - @need(set), set.size)) else panic("there are sets")

  var numbers = List.filled_by(Skill.all.size, at => at)
  for content in @contested(shortest) {
    joined = @rivals(content, shortest).map(skill => numbers[Int(skill)])
    numbers = numbers.map(number => if joined.has(number) { joined[0] } else { number })
  }

  shortest.group_by(skill => numbers[Int(skill)]).values()
}

fn Portfolio.most_places(self) -> Int {
  @need(Skill.all) - @groups().sum(group => @need(group) - @supply(group))
}

fn names(skills: [Skill]) -> Text { skills.map(skill => skill.name).join(", ") }

fn rows(section: Str) -> List<Row> {
  section.lines().filter(line => line.has('/')).map(line => {
    (text, fingerprint) = line[19..].cut_text(" [")
    (name, note) = text.cut(' ')
    Row {
      label: line[..12].trim(),
      number: line[12..19].trim(),
      name,
      note: note else "",
      fingerprint: fingerprint?.strip_suffix("]"),
    }
  })
}

fn Portfolio.check_shortfall(self, group: [Skill], section: Str) {
  (need, supply) = (@need(group), @supply(group))
  expect section.starts_with(
    if group.size == 1 {
      "Shortfall of {need - supply}: {names(group)}\n  It needs {need}, and its evidence can supply {supply}."
    } else {
      "Shortfall of {need - supply}, in competing skills: {names(group)}\n  Together they need {need}, and their evidence can supply {supply}."
    }
  )

  contested = rows(section).filter(row => row.label == "contested")
  expect contested.map(row => @file(row.name).content).sorted_by(content => Int(content))
    == @contested(group)
  for row in contested {
    rivals = @rivals(@file(row.name).content, group)
    expect row.note == "(filed under {names(rivals)})" and row.fingerprint is none
    expect @file(row.name).skill == rivals[0]
  }

  unread = @files.filter(file => group.has(file.skill) and file.is_unread())
  expect rows(section).filter(row => row.label == "not read").map(row => row.name)
    == unread.map(file => file.name).sorted()
}

// The allocation is a choice, so it's read from the rows that count, and then checked.
fn Portfolio.check_skills(self, sections: [Str]) {
  all_rows = sections.flat_map(section => rows(section))
  expect all_rows.map(row => row.name) == @files.map(file => file.name).sorted()
  counted = all_rows.filter(row => row.label is "counted" | "signed").map(row => @file(row.name))

  var seen = List<(Skill, Content)>(), numbered = List<Content>()
  for row in all_rows {
    file = @file(row.name)
    served = counted.filter(other => other.content == file.content).map(other => other.skill)
    expect served.size <= @max_uses
    expect row.label
      == if file.way == :hidden {
        "ignored"
      } else if file.is_unread() {
        "not read"
      } else if file.content == :blank {
        "blank form"
      } else if @is_rejected(file.content, file.skill) {
        "rejected"
      } else if seen.has((file.skill, file.content)) {
        "duplicate"
      } else if not @signers(file.content, [file.skill]).is_empty() {
        "signed"
      } else if served.has(file.skill) {
        "counted"
      } else if served.is_empty() {
        "spare"
      } else {
        "elsewhere"
      }

    if row.label == "elsewhere" { expect row.note == "(serves {names(served)})" }
    expect row.fingerprint
      == if @has_rulings and file.could_count() { some(file.content.fingerprint()) } else { none }
    if not @is_evidence(file) {
      expect row.number == ""
      continue
    }

    seen.push((file.skill, file.content))
    numbered.push_unique(file.content)
    expect numbered.find(file.content).map(at => "#{at + 1}") == row.number
    for other in all_rows.filter(other => @is_evidence(@file(other.name))) {
      expect (other.number == row.number) == (@file(other.name).content == file.content)
    }
  }

  for skill in Skill.all {
    (given, need) = (counted.count(file => file.skill == skill), @need([skill]))
    verdict = if given == need { "enough" } else { "short by {need - given}" }
    expect given <= need
    expect sections[Int(skill)].lines()[0] == "{skill.name}: {given} of {need}, {verdict}"
  }

  expect counted.size == @most_places()
}

fn Portfolio.check_summary(self, section: Str) {
  piece_count = Content.all.count(content => not @filers(content, Skill.all).is_empty())
  expect section.contains(
    "Required places filled: {@most_places()} of {@need(Skill.all)}\nSeparate pieces: {piece_count},"
  )

  var ending: List<Text> = ["Folders that match no skill: store"]
  for at, ruling in @rulings {
    if not @files.any(file => file.could_count() and ruling.is_about(file.content, file.skill)) {
      ending.push("Line {at + 1} of the rulings matches nothing: {ruling.line()}")
    }
  }

  unsigned = Portfolio { ..self, rulings: @rulings.filter(ruling => not ruling.is_sign) }
  if unsigned.most_places() > @most_places() {
    ending.push(
      "Places that could be filled without the sign-offs: {unsigned.most_places()} of {@need(Skill.all)}"
    )
  }

  expect section.ends_with(ending.join("\n"))
}

// Runs the program's survey on what's on the disk now.
fn Portfolio.surveyed(self) -> Text {
  required = Skill.all.map(skill => Requirement { skill: skill.name, need: @needs[Int(skill)] })
  text = @rulings.map(ruling => ruling.line()).join("\n")
  file = RulingsFile { name: "rulings", path: "rulings", text }
  ruled = if @has_rulings { rulings.parse(file, required, @max_uses) } else { Rulings() }
  blanks = Set.of([sha256.sha256("blank")])
  scan = scan_portfolio(top, required)
  found = survey.survey(scan, required, blanks, @max_uses, ruled)
  report.report(found, allocation.allocate(found.problem), shows_fingerprints: @has_rulings)
}

test "every row of any portfolio's report agrees with the model" (seed: u32) {
  check_report(generate(seed))
}

test "every row agrees with the model under any rulings" (seed: u32) {
  check_report(generate_with_rulings(seed))
}

fn check_report(portfolio: Portfolio) {
  portfolio.write()
  text = portfolio.surveyed()

  groups = portfolio.groups()
  sections = text.split_text("\n\n").list()
  expect sections.size == 1 + groups.size + Skill.all.size
  portfolio.check_summary(sections[0])
  for at, group in groups { portfolio.check_shortfall(group, sections[1 + at]) }
  portfolio.check_skills(sections[1 + groups.size..])
}

// What a clutter name may stand for.
type Clutter =
  | file
  | empty_file
  | private_file
  | pipe
  | hard_link
  | link_to_file
  | link_to_skill
  | link_to_top
  | broken_link
  | folder
  | private_folder

fn in_mixed_case(edit rng: random.Rng, name: Str) -> Text {
  var mixed = ""
  for byte in name.bytes {
    mixed.push_char(Char(pick(edit rng, [byte, byte.upper_ascii()])))
  }

  mixed
}

fn clutter_name(edit rng: random.Rng) -> Text {
  stem = pick(edit rng, ["", "gate.txt", "gate.txt:", "week 1", "~", "$", "é"])
  listed = in_mixed_case(edit rng, pick(edit rng, ["thumbs.db", "ehthumbs.db", "desktop.ini"]))
  mark = in_mixed_case(edit rng, "zone.identifier")
  shortcut = in_mixed_case(edit rng, ".lnk")

  // With nothing before its dot, a shortcut would be hidden.
  pick(edit rng, [listed, "~${stem}", "{stem}~", "{stem}{mark}", "to {stem}{shortcut}"])
}

fn Clutter.write(self, name: Str, content: Content, skill: Skill) {
  path = path_of(name)
  original = "store/{content.name}"
  to_top = "../".repeat(name.count("/"))
  match self {
    :file | :private_file => Fs.write_file("top/{name}", content.name)
    :empty_file => Fs.write_file("top/{name}", "")
    :pipe => file_details.make_pipe(path, 0o600)
    :hard_link => file_details.make_hard_link(path_of(original), path)
    :link_to_file => file_details.make_symlink(system.any_path(to_top + original), path)
    :link_to_skill => file_details.make_symlink(system.any_path(to_top + skill.name), path)
    :link_to_top => file_details.make_symlink(system.any_path(to_top), path)
    :broken_link => file_details.make_symlink("gone", path)
    :folder | :private_folder => Fs.write_file("top/{name}/report", content.name)
  }

  if self is :private_file | :private_folder { file_details.chmod(path, 0) }
}

test "adding clutter to any portfolio changes nothing in its report but its own rows" (
  seed: u32,
  clutter_seed: u32,
) {
  portfolio = each(generate(seed), generate_with_rulings(seed))
  portfolio.write()
  before = portfolio.surveyed()

  // Each folder as the report names it, and where it really is.
  var folders = List<(Text, Text)>()
  for skill in Skill.all {
    for below in ["", "/week", "/week/day"] {
      folders.push((skill.name + below, skill.name + below))
    }
  }

  for at, file in portfolio.files {
    if file.way == :linked_folder { folders.push(("{file.skill.name}/link-{at}", "store/{at}")) }
  }

  var rng = random.new(Int(clutter_seed)), added = List<Text>()
  for _ in 0..=rng.below(8) {
    (shown, real) = pick(edit rng, folders)
    name = clutter_name(edit rng)
    row = "  ignored          {shown}/{name} (clutter)"
    if added.has(row) { continue }
    added.push(row)

    io.make_folders(path_of(real))
    clutter = pick(edit rng, Clutter.all)
    clutter.write("{real}/{name}", pick(edit rng, Content.all), pick(edit rng, Skill.all))
  }

  after = portfolio.surveyed()
  expect after.lines().filter(line => not added.has(line)) == before.lines()
  expect after.lines().size == before.lines().size + added.size
  for row in added {
    heading = "{row[19..20]}: "
    expect after.split_text("\n\n").any(part => part.starts_with(heading) and part.contains(row))
  }
}
