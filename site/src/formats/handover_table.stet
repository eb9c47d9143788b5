// Reads neighbors that come as a table, with a column of sources, one of targets, and others that
// mean nothing to this page.
import ./lines { Problem, separator_in, unmatched_quote }
import ./names { looks_like_a_list }

const source_words = "source serving"
const target_words = "target neighbor neighbour"

// The two cells of a row that are read.
pub data Handover { line: Size, source: Text, target: Text }

pub data HandoverTable {
  headings: List<Text>,
  unused: List<Text>,
  rows: List<Handover> = [],
  problems: List<Problem> = [],
}

// This is none unless the first line has a table's headings. Its separator is the whole table's, so
// that a decimal comma or a note can't shift a column. That's a space only if `is_spaced`.
pub fn read(lines: [(Size, Text)], is_spaced: Bool) -> HandoverTable? {
  (_, first_line) = try lines.first()
  separator = separator_in(first_line)
  if separator == ' ' and not is_spaced { return none }

  headings = split_cells(first_line, separator)
  (source, target) = try find_columns(headings)
  width = filled_width(headings)
  unused = List
    .filled_by(width, place => place)
    .filter(place => place != source and place != target)
    .map(place => if headings[place].is_empty() { "column {place + 1}" } else { headings[place] })

  var table = HandoverTable { headings, unused }
  for (line, text) in lines[1..] {
    cells = split_cells(text, separator)
    if is_a_list(cells, source, target) {
      table.problems.push(Problem {
        line,
        message: "This isn't a row of the table above. Write one row of the table for each neighbor.",
      })
    } else if unmatched_quote(line, text) is some(problem) {
      table.problems.push(problem)
    } else if filled_width(cells) > width {
      table.problems.push(Problem { line, message: "This row goes beyond the last heading." })
    } else if separator == ' ' and cells.size < width {
      table.problems.push(Problem {
        line,
        message: "This row is short of cells, and with spaces between them it's unclear which. Use commas.",
      })
    } else {
      // A row may leave off its last cells, which are then empty.
      table.rows.push(Handover {
        line,
        source: cells.get(source) else "",
        target: cells.get(target) else "",
      })
    }
  }

  table
}

// A list such as "N: A, B" or "N,A" would pass for a row, and its links would be lost.
fn is_a_list(cells: [Text], source: Size, target: Size) -> Bool {
  has_source = cells.get(source) is some(cell) and not cell.is_empty()
  (has_source and cells.size <= target) or (cells.first() is some(cell) and looks_like_a_list(cell))
}

// The places of the source and the target.
fn find_columns(headings: [Text]) -> (Size, Size)? {
  if headings.size < 3 { return none }
  places: List<Size> = List.filled_by(headings.size, place => place)
  [source] = places.filter(place => mentions(headings[place], source_words)) else return none
  [target] = places.filter(place => place != source and mentions(headings[place], target_words))
    else return none
  (source, target)
}

fn mentions(heading: Str, words: Str) -> Bool {
  words.words().list().any(word => heading.lower_ascii().contains(word))
}

// How many cells there are, up to the last that has something in it.
fn filled_width(cells: [Text]) -> Size {
  (cells.find_last_where(cell => not cell.is_empty()) else return 0) + 1
}

// csv.rows would refuse a space beside a quotation mark, which the lists allow.
fn split_cells(line: Str, separator: u8) -> List<Text> {
  var cells = List<Text>(), start = 0, is_quoted = false
  for at, c in line.bytes {
    if c == '"' and line[start..].trim_start().starts_with("\"") {
      is_quoted = not is_quoted
    } else if c == separator and not is_quoted {
      cells.push(line[start..at])
      start = at + 1
    }
  }

  cells.push(line[start..])
  if separator == ' ' { cells.retain(cell => not cell.is_empty()) }
  cells.map(cell => "{cell.replace("\"", "").trim()}")
}
