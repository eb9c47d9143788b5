// Reads and writes neighbor lists. Each line has an antenna and then any number of its neighbors,
// so "A: B, C" says the same as the two lines "A,B" and "A,C".
import ../rules/network { Antenna, AntennaId, name_key }
import ./lines { Problem, numbered_lines }

// `lists` has one for each antenna. `strangers` has each name that isn't an antenna's, once.
pub data NeighborLists { lists: List<List<AntennaId>>, strangers: List<Problem> }

// `ids` finds an antenna by its `name_key`.
pub fn read(text: Str, ids: Map<Text, AntennaId>) -> NeighborLists {
  var lists = List.filled(ids.size, Set<AntennaId>()), strangers = Map<Text, Problem>()
  for index, (line, written) in numbered_lines(text) {
    // A spreadsheet's merged cells paste like this, and the first neighbor would pass for the
    // owner.
    if lacks_first_cell(written) {
      _ = strangers.get_or_insert("", Problem { line, message: "The first cell names no antenna." })
      continue
    }

    names = split_names(written, ids)
    found = names.map(name => ids.get(name_key(name)))
    if index == 0 and found.all(id => id is none) and is_header(written) { continue }

    for place, name in names {
      if found[place] is some(id) {
        if found[0] is some(owner) and owner != id { lists[owner].add(id) }
      } else if not strangers.has(name_key(name)) {
        strangers[name_key(name)] = Problem { line, message: "“{name}” isn't among the antennas." }
      }
    }
  }

  NeighborLists { lists: lists.map(list => list.keys()), strangers: strangers.values() }
}

fn lacks_first_cell(line: Str) -> Bool {
  cells = line.replace(";", ",").replace("\t", ",").split(',').list().map(cell => cell.is_blank())
  cells[0] and cells.has(false) and not line.contains(": ")
}

fn is_header(line: Str) -> Bool {
  words = line.lower_ascii()
  words.contains("neighbo") or words.contains("target")
}

fn split_names(line: Str, ids: Map<Text, AntennaId>) -> List<Text> {
  plain = line.replace("\"", "").replace(";", ",").replace("\t", ",").replace(": ", ",")
  plain.split(',').list().flat_map(cell => names_in(cell.trim(), ids))
}

// A name may have a colon or a space in it, so those only split what isn't already a name.
fn names_in(cell: Str, ids: Map<Text, AntennaId>) -> List<Text> {
  if ids.has(name_key(cell)) { return [cell] }
  bare = cell.strip_suffix(":") else cell
  if ids.has(name_key(bare)) { return [bare] }
  words: List<Text> = bare.replace(":", " ").words().list().map(word => "{word}")
  if words.is_empty() or words.any(word => ids.has(name_key(word))) { words } else { [bare] }
}

pub fn write(antennas: [Antenna]) -> Text {
  var text = ""
  for antenna in antennas {
    if antenna.listed.is_empty() { continue }
    names = antenna.listed.map(id => antennas[id].name)
    text.add("{antenna.name}: {names.join(", ")}\n")
  }

  text
}
