// Reads and writes neighbor lists. Each line has an antenna and then any number of its neighbors,
// so "A: B, C" says the same as the two lines "A,B" and "A,C". Under a table's headings, only two
// of a line's cells are read.
import ../rules/network { AntennaId, Network, name_key }
import ./handover_table { Headings }
import ./lines { Problem, numbered_lines, separator_in, unmatched_quote }
import ./links { find_outside, find_unknown_names, link, with_names }
import ./list_rows { ListFindings, Row, Split, id_of, names_in, with_commas }
import ./names { find_closing_colon, looks_like_a_list }

const indent = ascii_set(" ,")

// A longer word comes before any that it contains.
const heading_words = "neighbouring neighboring neighbours neighbors neighbour neighbor targets target source serving antennas antenna sectors sector cells cell names name list id _ -"

// `outside` has each name that isn't an antenna's. `lists` has one for each antenna, and then one
// for each of those.
pub data NeighborLists {
  lists: List<List<AntennaId>>,
  outside: List<Text> = [],
  findings: ListFindings = ListFindings {},
}

// `ids` finds an antenna by its `name_key`. `kept` names the outside antennas so far.
pub fn read(text: Str, ids: Map<Text, AntennaId>, kept: [Text] = []) -> NeighborLists {
  known = with_names(ids, kept)
  lines = numbered_lines(text).filter(((_, line)) => has_a_name(line))
  by_spaces = is_spaced(lines, known)
  split = split_table(lines, known, by_spaces or has_spaced_rows(lines, known))
    else split_lists(lines, known, by_spaces)

  outside = find_outside(split.rows, ids)
  NeighborLists {
    lists: link(split.rows, with_names(ids, outside)),
    outside,
    findings: ListFindings {
      ..split.findings,
      unknown_names: find_unknown_names(split.rows, known),
    },
  }
}

// A spreadsheet's empty row is written as separators alone.
fn has_a_name(line: Str) -> Bool {
  not with_commas(line).replace(",", "").replace(":", "").is_blank()
}

// The rest of a list would pass for a list of its own, and its links would be lost.
fn find_run_ons(lines: [(Size, Text)], ids: Map<Text, AntennaId>) -> List<Problem> {
  var found = List<Problem>()
  for at, (line, text) in lines {
    if unmatched_quote(line, text) is some(problem) {
      found.push(problem)
    } else if at > 0 and seems_to_continue(with_commas(lines[at - 1].1), with_commas(text), ids) {
      found.push(Problem {
        line,
        message: "This looks like more of the list above. Join it to that, or put a colon after its first name.",
      })
    }
  }

  found
}

// Where lines have no colon, a last comma or an indent alone may be a table's padding.
fn seems_to_continue(above: Str, line: Str, ids: Map<Text, AntennaId>) -> Bool {
  is_left_open = above.trim().ends_with(",") or above.trim().ends_with(":")
  is_indented = line.size - line.trim_start().size > above.size - above.trim_start().size
  if not (is_left_open or is_indented) or cut_at_colon(line, ids) is not none { return false }
  (is_left_open and is_indented) or cut_at_colon(above, ids) is not none
}

// Spaces only separate names where nothing else does, and no antenna's name has one. Otherwise an
// unknown "Old Mill" would pass for the antennas "Old" and "Mill".
fn is_spaced(lines: [(Size, Text)], ids: Map<Text, AntennaId>) -> Bool {
  plain = lines.map(((_, text)) => with_commas(text))
  not ids.any((key, _) => key.has(' '))
    and plain.all(text => not text.has(',') and cut_at_colon(text, ids) is none)
}

// A list's colon mustn't hide that it's under a table with spaces between its cells. It takes
// headings and a row to show that, since "Source cell Neighbors" may well head lists.
fn has_spaced_rows(lines: [(Size, Text)], ids: Map<Text, AntennaId>) -> Bool {
  rows = lines.filter(((_, text)) => not looks_like_a_list(text.trim().cut(' ').0))
  is_spaced(rows, ids) and rows.count(((_, text)) => text.trim().has(' ')) > 1
}

// This is none unless the first line heads a table, and names no antenna however it's split.
fn split_table(lines: [(Size, Text)], ids: Map<Text, AntennaId>, by_spaces: Bool) -> Split? {
  (line, header) = try lines.first()
  separator = separator_in(header)
  if separator == ' ' and not by_spaces { return none }
  headings = try Headings.find(header, separator)
  names = headings.cells + split_row(line, header, ids, by_spaces).names()
  if names.any(name => id_of(name, ids) is not none) { return none }
  handover_table.split(lines, headings)
}

fn split_lists(lines: [(Size, Text)], ids: Map<Text, AntennaId>, by_spaces: Bool) -> Split {
  var rows = lines.map(((line, text)) => split_row(line, text, ids, by_spaces))
  var header: Text? = none
  if rows.first() is some(first) and is_header(first, ids) {
    header = lines[0].1.trim()
    rows.remove(0)
  }

  Split(rows, ListFindings { problems: find_run_ons(lines, ids), header }, owner_cell: "first")
}

fn split_row(line: Size, text: Str, ids: Map<Text, AntennaId>, by_spaces: Bool) -> Row {
  plain = if by_spaces { with_commas(text).words().list().join(",") } else { with_commas(text) }
  (owner, list) = cut_at_colon(plain, ids) else cut_at_comma(plain)
  Row { line, owner: owner.trim(), neighbors: names_in(list) }
}

fn cut_at_comma(text: Str) -> (Text, Text) {
  (owner, list) = text.cut(',')
  (owner, list else "")
}

// A name may have a colon inside it, so a colon with no space after it only ends the owner's name
// if that's an antenna's and the whole cell isn't.
fn cut_at_colon(text: Str, ids: Map<Text, AntennaId>) -> (Text, Text)? {
  if find_closing_colon(text) is some(at) {
    // A second list on the line is then reported as "B: C", even if it has a comma after its colon.
    return (text[..at].trim_start_chars(indent), text[at + 1..].replace(":,", ": "))
  }

  (owner, some(list)) = text.cut(':') else return none
  if id_of(owner, ids) is none or id_of(text.cut(',').0, ids) is not none { return none }
  (owner, list)
}

// Headings are such as "Source cell, Neighbor 1, Neighbor 2". Anything else is reported as names.
fn is_header(row: Row, ids: Map<Text, AntennaId>) -> Bool {
  cells = row.names()
  cells.all(cell => id_of(cell, ids) is none)
    and cells.any(
      cell => cell.lower_ascii().contains("neighbo") or cell.lower_ascii().contains("target")
    )
    and without_heading_words(row.owner).is_empty()
    and row.neighbors.all(cell => without_heading_words(cell).bytes.all(c => c.is_digit()))
}

fn without_heading_words(cell: Str) -> Text {
  var rest = cell.lower_ascii()
  for word in heading_words.words() { rest = rest.replace(word, "") }
  rest.replace(" ", "")
}

pub fn write(network: Network) -> Text {
  var text = ""
  for id, around in network.neighbors {
    names = network.listed_by(id).map(other => network.name_of(other))
    if not names.is_empty() {
      text.add("{network.name_of(id)}: {names.join(", ")}\n")
    } else if network.is_outside(id) and around.is_empty() {
      // With no row and no link, nothing else would name it.
      text.add("{network.name_of(id)}:\n")
    }
  }

  text
}
