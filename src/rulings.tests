import ./samples { boiler, witnessed_boiler }

fn file_with(text: Str) -> RulingsFile { RulingsFile { name: "rulings", path: "rulings", text } }

fn parse_usual(text: Str, max_uses: MaxUses = 1) -> Rulings {
  parse(file_with(text), requirements.parse("Pipe bending: 1\nWelding: 2\nSafety: 0"), max_uses)
}

fn at_line(line_number: Int, mistake: Mistake) -> InvalidRuling {
  InvalidRuling { file_name: "rulings", line_number, mistake }
}

fn refusal(text: Str, max_uses: MaxUses = 1) -> InvalidRuling? {
  _ = parse_usual(text, max_uses) catch InvalidRuling(invalid) { return invalid }
  none
}

expect parse_usual("").lines.is_empty()

test "reads each kind of ruling, past comments, blank lines and Windows line ends" {
  text = "\u{feff}# March\r\n\r\n  reject {boiler}  Pipe bending \r\nsign\t{boiler.upper_ascii()}\tWelding\r\nreject  {witnessed_boiler}"
  expect parse_usual(text).lines.keys() == [
    :reject(0x679fab4fba0898be, 0),
    :sign(0x679fab4fba0898be, 1),
    :reject_everywhere(0xf9181d7e10d2e28f),
  ]
}

test "a malformed line is refused" {
  line = each("reject", "sign {boiler}", "Sign {boiler} Welding", "keep {boiler}", "reject{boiler}")
  expect refusal("# March\n\n{line}") == at_line(3, :malformed)
}

test "a fingerprint is exactly 16 hex digits" {
  short = boiler[2..]
  digits =
    each("0{short}", "000{short}", "0x{short}", "+0{short}", "0g{short}", "é{short}", "[{boiler}]")
  expect refusal("reject {digits}") == at_line(1, :bad_fingerprint)
}

test "a skill has to be listed, just as it's written" {
  skill = each("welding", "Pipe", "Pipe  bending", "Welding # witnessed")
  expect refusal("{each("sign", "reject")} {boiler} {skill}") == at_line(1, :unlisted_skill)
}

test "a fingerprint can't be signed and rejected for one skill, in either order" {
  (sign, reject) = ("sign {boiler} Welding", "reject {boiler}{each("", " Welding")}")
  expect refusal("{sign}\n{reject}\nnonsense") == at_line(2, :contradiction)
  expect refusal("{reject}\n{sign}\nnonsense") == at_line(2, :contradiction)
}

test "sign-offs are held to the limit and the need, and a repeat counts once" {
  twice = "sign {boiler} Pipe bending\nsign {boiler.upper_ascii()} Pipe bending\n"
  expect refusal("{twice}sign {boiler} Welding") == at_line(3, :over_limit)
  expect refusal("{twice}sign {boiler} Welding", max_uses: 2) is none
  expect refusal("{twice}sign {witnessed_boiler} Pipe bending") == at_line(3, :over_need)
  expect refusal("sign {witnessed_boiler} Safety") == at_line(1, :over_need)
}

type Few = Int where 0 <= it <= 2
type Verb = sign | reject | reject_everywhere
data Drawn { verb: Verb, contents: Few, skill: Few }

// Whether no sign-off in a whole file is also rejected, over the reuse limit or over its skill's
// need. This is the model, so it shares no code.
fn can_be_kept(drawn: [Drawn], needs: [Few], max_uses: Int) -> Bool {
  signed = Set.of(drawn.filter(one => one.verb == :sign)).keys()
  signed.all(one => {
    is_rejected = drawn.any(other => {
      other.contents == one.contents
        and (other.verb == :reject_everywhere
          or (other.verb == :reject and other.skill == one.skill))
    })

    not is_rejected
      and signed.count(other => other.contents == one.contents) <= max_uses
      and signed.count(other => other.skill == one.skill) <= needs[one.skill]
  })
}

test "any rulings are refused at the first line that can't be kept, and only then" (
  drawn: List<Drawn>,
  needs: [Few; 3],
  reuses: Few,
) {
  listed = requirements.parse("0: {needs[0]}\n1: {needs[1]}\n2: {needs[2]}")
  lines = drawn.map(one => match one.verb {
    :reject_everywhere => "reject {one.contents.zero_pad(16)}"
    :reject | :sign => "{one.verb.name} {one.contents.zero_pad(16)} {one.skill}"
  })

  for count in 0..=drawn.size {
    file = file_with(lines[..count].join("\n"))
    if not can_be_kept(drawn[..count], needs, 1 + reuses) {
      expect parse(file, listed, 1 + reuses) fails InvalidRuling { line_number: count, .. }
      return
    }

    expect parse(file, listed, 1 + reuses).lines.values().sum(same => same.size) == count
  }
}
