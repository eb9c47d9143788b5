// What the readers of pasted text have in common.

// Something that's wrong with a line. Lines count from 1.
pub data Problem { line: Size, message: Text }

// Returns the lines that have something to say, each with its number. A # begins a comment.
pub fn numbered_lines(text: Str) -> List<(Size, Text)> {
  plain = text.replace("\u{feff}", "").replace("\r\n", "\n").replace("\r", "\n")
  var lines = List<(Size, Text)>()
  for index, line in plain.lines() {
    if line.is_blank() or line.trim().starts_with("#") { continue }
    lines.push((index + 1, line))
  }

  lines
}
