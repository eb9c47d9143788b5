// Splits neighbors that come as nothing but names. Each line has an antenna and then any number of
// its neighbors, so "A: B, C" says the same as the two lines "A,B" and "A,C".
import ../rules/network { AntennaId }
import ./lines { Problem, unmatched_quote }
import ./list_rows { ListFindings, Row, Split, id_of, names_in, with_commas }
import ./names { find_closing_colon }

const indent = ascii_set(" ,")

// A longer word comes before any that it contains.
const heading_words = "neighbouring neighboring neighbours neighbors neighbour neighbor targets target source serving antennas antenna sectors sector cells cell names name list id _ -"

pub fn split(lines: [(Size, Text)], ids: Map<Text, AntennaId>, by_spaces: Bool) -> Split {
  var rows = lines.map(((line, text)) => split_row(line, text, ids, by_spaces))
  var header: Text? = none
  if rows.first() is some(first) and is_header(first, ids) {
    header = lines[0].1.trim()
    rows.remove(0)
  }

  Split(rows, ListFindings { problems: find_run_ons(lines, ids), header }, owner_cell: "first")
}

pub fn split_row(line: Size, text: Str, ids: Map<Text, AntennaId>, by_spaces: Bool) -> Row {
  plain = if by_spaces { with_commas(text).words().list().join(",") } else { with_commas(text) }
  (owner, list) = cut_at_colon(plain, ids) else cut_at_comma(plain)
  Row { line, owner: owner.trim(), neighbors: names_in(list) }
}

// Whether something other than a space comes between the line's names.
pub fn has_separator(text: Str, ids: Map<Text, AntennaId>) -> Bool {
  plain = with_commas(text)
  plain.has(',') or cut_at_colon(plain, ids) is not none
}

fn cut_at_comma(text: Str) -> (Text, Text) {
  (owner, list) = text.cut(',')
  (owner, list else "")
}

// A name may have a colon inside it, so a colon with no space after it only ends the owner's name
// if that's an antenna's and the whole cell isn't.
fn cut_at_colon(text: Str, ids: Map<Text, AntennaId>) -> (Text, Text)? {
  if find_closing_colon(text) is some(at) {
    // A second list on the line is then reported as "B: C", even if it has a comma after its colon.
    return (text[..at].trim_start_chars(indent), text[at + 1..].replace(":,", ": "))
  }

  (owner, some(list)) = text.cut(':') else return none
  if id_of(owner, ids) is none or id_of(text.cut(',').0, ids) is not none { return none }
  (owner, list)
}

// Headings are such as "Source cell, Neighbor 1, Neighbor 2". Anything else is reported as names.
fn is_header(row: Row, ids: Map<Text, AntennaId>) -> Bool {
  cells = row.names()
  cells.all(cell => id_of(cell, ids) is none)
    and cells.any(
      cell => cell.lower_ascii().contains("neighbo") or cell.lower_ascii().contains("target")
    )
    and without_heading_words(row.owner).is_empty()
    and row.neighbors.all(cell => without_heading_words(cell).bytes.all(c => c.is_digit()))
}

fn without_heading_words(cell: Str) -> Text {
  var rest = cell.lower_ascii()
  for word in heading_words.words() { rest = rest.replace(word, "") }
  rest.replace(" ", "")
}

// The rest of a list would pass for a list of its own, and its links would be lost.
fn find_run_ons(lines: [(Size, Text)], ids: Map<Text, AntennaId>) -> List<Problem> {
  var found = List<Problem>()
  for at, (line, text) in lines {
    if unmatched_quote(line, text) is some(problem) {
      found.push(problem)
    } else if at > 0 and seems_to_continue(with_commas(lines[at - 1].1), with_commas(text), ids) {
      found.push(Problem {
        line,
        message: "This looks like more of the list above. Join it to that, or put a colon after its first name.",
      })
    }
  }

  found
}

// Where lines have no colon, a last comma or an indent alone may be a table's padding.
fn seems_to_continue(above: Str, line: Str, ids: Map<Text, AntennaId>) -> Bool {
  is_left_open = above.trim().ends_with(",") or above.trim().ends_with(":")
  is_indented = line.size - line.trim_start().size > above.size - above.trim_start().size
  if not (is_left_open or is_indented) or cut_at_colon(line, ids) is not none { return false }
  (is_left_open and is_indented) or cut_at_colon(above, ids) is not none
}
