// What the readers of pasted text have in common.
import csv

// Something that's wrong with a line. Lines count from 1.
pub data Problem { line: Size, message: Text }

// Returns the lines that have something to say, each with its number.
pub fn numbered_lines(text: Str) -> List<(Size, Text)> {
  written_lines(text).filter(((_, line)) => not is_comment(line))
}

// The lines that `numbered_lines` passes over, apart from the blank ones.
pub fn comments(text: Str) -> List<Text> {
  written_lines(text).filter(((_, line)) => is_comment(line)).map(((_, line)) => "{line.trim()}")
}

// A comment's # has a space after it, since "#1" is likelier to be somebody's antenna.
pub fn is_comment(line: Str) -> Bool { line.trim().cut(' ').0.bytes.all(c => c == '#') }

fn written_lines(text: Str) -> List<(Size, Text)> {
  plain = text.replace("\u{feff}", "").replace("\r\n", "\n").replace("\r", "\n")
  var lines = List<(Size, Text)>()
  for index, line in plain.lines() {
    if not line.is_blank() { lines.push((index + 1, line)) }
  }

  lines
}

pub fn separator_in(line: Str) -> csv.Separator {
  if line.has('\t') { return '\t' }
  if line.has(';') { return ';' }
  if line.has(',') { ',' } else { ' ' }
}

// A spreadsheet's cell of several lines pastes with one mark on its first, and one on its last.
pub fn unmatched_quote(line: Size, text: Str) -> Problem? {
  if text.bytes.count(c => c == '"') % 2 == 0 { return none }
  Problem { line, message: "A quotation mark has no partner. Keep each list on one line." }
}
