// What the coordinator's lists have in common: one thing on each line, among comments.

// `text` is trimmed, and `number` starts at 1.
pub data Line { number: Int, text: Text }

const byte_order_mark = "\u{feff}"

// Returns the lines that aren't blank or comments. A line ends with LF, CR or CR LF.
pub fn lines(text: Str) -> List<Line> {
  var kept = List<Line>()
  with_newlines = text.replace("\r\n", "\n").replace("\r", "\n")
  for index, written in with_newlines.trim_prefix(byte_order_mark).lines() {
    line = written.trim()
    if line.is_empty() or line.starts_with("#") { continue }
    kept.push(Line { number: index + 1, text: line })
  }

  kept
}
