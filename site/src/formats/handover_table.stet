// Reads neighbors that come as a table, with a column of sources, one of targets, and others that
// mean nothing to this page.
import ./lines { Problem, unmatched_quote }
import ./list_rows { ListFindings, Row, Split, names_in, with_commas }
import ./names { looks_like_a_list }

const source_words = "source serving"
const target_words = "target neighbor neighbour"

// A table's first line, and the places of the two columns that are read. Its separator is the whole
// table's, so that a decimal comma or a note can't shift a column.
pub data Headings { cells: List<Text>, separator: u8, source: Size, target: Size }

// This is none unless the line has a table's headings.
pub fn Headings.find(line: Str, separator: u8) -> Headings? {
  cells = split_cells(line, separator)
  if cells.size < 3 { return none }
  places: List<Size> = List.filled_by(cells.size, place => place)
  [source] = places.filter(place => mentions(cells[place], source_words)) else return none
  [target] = places.filter(place => place != source and mentions(cells[place], target_words))
    else return none
  Headings { cells, separator, source, target }
}

// The first of the lines is the one that has the headings.
pub fn split(lines: [(Size, Text)], headings: Headings) -> Split {
  var rows = List<Row>(), problems = List<Problem>()
  width = filled_width(headings.cells)
  for (line, text) in lines[1..] {
    cells = split_cells(text, headings.separator)
    if is_a_list(cells, headings) {
      problems.push(Problem {
        line,
        message: "This isn't a row of the table above. Write one row of the table for each neighbor.",
      })
    } else if unmatched_quote(line, text) is some(problem) {
      problems.push(problem)
    } else if filled_width(cells) > width {
      problems.push(Problem { line, message: "This row goes beyond the last heading." })
    } else if headings.separator == ' ' and cells.size < width {
      problems.push(Problem {
        line,
        message: "This row is short of cells, and with spaces between them it's unclear which. Use commas.",
      })
    } else {
      // A row may leave off its last cells, which are then empty.
      rows.push(Row {
        line,
        owner: with_commas(cells.get(headings.source) else ""),
        neighbors: names_in(with_commas(cells.get(headings.target) else "")),
      })
    }
  }

  findings = ListFindings { problems, header: lines[0].1.trim(), unused_columns: headings.unused() }
  Split(rows, findings, owner_cell: "source")
}

fn Headings.unused(self) -> List<Text> {
  List
    .filled_by(filled_width(@cells), place => place)
    .filter(place => place != @source and place != @target)
    .map(place => if @cells[place].is_empty() { "column {place + 1}" } else { @cells[place] })
}

// A list such as "N: A, B" or "N,A" would pass for a row, and its links would be lost.
fn is_a_list(cells: [Text], headings: Headings) -> Bool {
  has_source = cells.get(headings.source) is some(cell) and not cell.is_empty()
  (has_source and cells.size <= headings.target)
    or (cells.first() is some(cell) and looks_like_a_list(cell))
}

fn mentions(heading: Str, words: Str) -> Bool {
  words.words().list().any(word => heading.lower_ascii().contains(word))
}

// How many cells there are, up to the last that has something in it.
fn filled_width(cells: [Text]) -> Size {
  (cells.find_last_where(cell => not cell.is_empty()) else return 0) + 1
}

// csv.rows would refuse a space beside a quotation mark, which the lists allow.
fn split_cells(line: Str, separator: u8) -> List<Text> {
  var cells = List<Text>(), start = 0, is_quoted = false
  for at, c in line.bytes {
    if c == '"' and line[start..].trim_start().starts_with("\"") {
      is_quoted = not is_quoted
    } else if c == separator and not is_quoted {
      cells.push(line[start..at])
      start = at + 1
    }
  }

  cells.push(line[start..])
  if separator == ' ' { cells.retain(cell => not cell.is_empty()) }
  cells.map(cell => "{cell.replace("\"", "").trim()}")
}
