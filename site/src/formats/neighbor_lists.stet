// Reads the neighbors, from plain lists or from a table of handovers, and writes them as lists.
import ../rules/network { AntennaId, Network }
import ./handover_table
import ./lines { numbered_lines }
import ./links { find_outside, find_unknown_names, link, with_names }
import ./list_format
import ./list_rows { ListFindings, with_commas }
import ./plain_lists

// `outside` has each name that isn't an antenna's. `lists` has one for each antenna, and then one
// for each of those.
pub data NeighborLists {
  lists: List<List<AntennaId>>,
  outside: List<Text> = [],
  findings: ListFindings = ListFindings {},
}

// `ids` finds an antenna by its `name_key`. `kept` names the outside antennas so far.
pub fn read(text: Str, ids: Map<Text, AntennaId>, kept: [Text] = []) -> NeighborLists {
  known = with_names(ids, kept)
  lines = numbered_lines(text).filter(((_, line)) => has_a_name(line))
  split = match list_format.guess(lines, known) {
    :handovers(headings) => handover_table.split(lines, headings)
    :lists(by_spaces) => plain_lists.split(lines, known, by_spaces)
  }

  outside = find_outside(split.rows, ids)
  NeighborLists {
    lists: link(split.rows, with_names(ids, outside)),
    outside,
    findings: ListFindings {
      ..split.findings,
      unknown_names: find_unknown_names(split.rows, known),
    },
  }
}

// A spreadsheet's empty row is written as separators alone.
fn has_a_name(line: Str) -> Bool {
  not with_commas(line).replace(",", "").replace(":", "").is_blank()
}

pub fn write(network: Network) -> Text {
  var text = ""
  for id, around in network.neighbors {
    names = network.listed_by(id).map(other => network.name_of(other))
    if not names.is_empty() {
      text.add("{network.name_of(id)}: {names.join(", ")}\n")
    } else if network.is_outside(id) and around.is_empty() {
      // With no row and no link, nothing else would name it.
      text.add("{network.name_of(id)}:\n")
    }
  }

  text
}
