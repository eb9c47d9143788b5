// Guesses how a text of neighbors is written.
import ../rules/network { AntennaId }
import ./handover_table { Headings }
import ./lines { separator_in }
import ./list_rows { id_of }
import ./names { looks_like_a_list }
import ./plain_lists { has_separator, split_row }

pub type Format = handovers(Headings) | lists(by_spaces: Bool)

// Where a space separates two cells. Anywhere else, it's part of one.
type Spacing = nowhere | only_in_a_table | everywhere

pub fn guess(lines: [(Size, Text)], ids: Map<Text, AntennaId>) -> Format {
  spacing = spacing_of(lines, ids)
  if find_headings(lines, ids, by_spaces: spacing != :nowhere) is some(headings) {
    return :handovers(headings)
  }

  :lists(by_spaces: spacing == :everywhere)
}

// Spaces only separate names where nothing else does, and no antenna's name has one. Otherwise an
// unknown "Old Mill" would pass for the antennas "Old" and "Mill".
fn spacing_of(lines: [(Size, Text)], ids: Map<Text, AntennaId>) -> Spacing {
  if ids.any((key, _) => key.has(' ')) { return :nowhere }
  if not lines.any(((_, text)) => has_separator(text, ids)) { return :everywhere }

  // A list's colon mustn't hide that it's under a table with spaces between its cells. It takes
  // headings and a row to show that, since "Source cell Neighbors" may well head lists.
  rows = lines.filter(((_, text)) => not looks_like_a_list(text.trim().cut(' ').0))
  if rows.any(((_, text)) => has_separator(text, ids)) { return :nowhere }
  if rows.count(((_, text)) => text.trim().has(' ')) > 1 { :only_in_a_table } else { :nowhere }
}

// This is none unless the first line heads a table, and names no antenna however it's split.
fn find_headings(lines: [(Size, Text)], ids: Map<Text, AntennaId>, by_spaces: Bool) -> Headings? {
  (line, text) = try lines.first()
  separator = separator_in(text)
  if separator == ' ' and not by_spaces { return none }
  headings = try Headings.find(text, separator)
  cells = headings.cells + split_row(line, text, ids, by_spaces).names()
  if cells.any(cell => id_of(cell, ids) is not none) { none } else { headings }
}
