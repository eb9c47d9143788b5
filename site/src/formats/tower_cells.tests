// Generated rows that may name no tower, from the pasted text to the links.
import json
import ../rules/network { Network }
import ../rules/plan { Plan }
import ../rules/pool { lte_pool }
import ./draft { Draft }
import ./saved_plan { SavedPlan }

// There are few positions and few towers, so that they often meet.
type Few = Size where it < 3

// Each of these means the same as the others in its list.
const zeros: List<Text> = ["0", "-0.0", "0.00"]
const empty_cells: List<Text> = ["", "-", "\u{a0}"]

// `spelling` chooses how its empty tower cell and its zeros are written.
data Row { x: Few, tower: Few?, spelling: Few }
type Rows = List<Row> where 1 <= it.size <= 6

// The towers have the first antennas' names.
fn tower_cell(tower: Few?) -> Text { "a{tower else return ""}" }

fn Row.written(self, id: Size) -> Text {
  zero = zeros[@spelling]
  tower = if @tower is none { empty_cells[@spelling] } else { tower_cell(@tower) }
  "A{id},{if @x == 0 { zero } else { "{@x}" }},{zero},,,{tower}"
}

fn table_of(rows: [Row]) -> Text {
  lines = List.filled_by(rows.size, id => rows[id].written(id))
  "antenna,x,y,code,bearing,tower\n{lines.join("\n")}"
}

fn network_of(table: Str, lists: Str) -> Network {
  reading = draft.read(table, lists)
  expect reading.is_usable(keeps_strangers: false)
  reading.network
}

// What Edit data opens with, after a reload.
fn reopened(take network: Network) -> Draft {
  Draft.of(json.decode<SavedPlan>(json.encode(SavedPlan.of(Plan(network, lte_pool)))).plan())
}

// The tower that a row names, or else the first that's named at its position.
fn named_tower(rows: [Row], row: Row) -> Few? {
  ([row] + rows.filter(other => other.x == row.x)).filter_map(other => other.tower).first()
}

test "an antenna that names no tower is on the one at its position, and on no other" (rows: Rows) {
  pasted = network_of(table_of(rows), "")
  network = each(pasted, network_of(reopened(pasted).antennas, ""))
  for a, row in rows {
    tower = named_tower(rows, row)
    together = List
      .filled_by(rows.size, b => b)
      .filter(
        b => named_tower(rows, rows[b]) == tower and (tower is not none or rows[b].x == row.x)
      )
    expect network.tower_of(a) == together
    expect network.neighbors[a].keys().sorted() == together.filter(b => b != a)
  }
}

type Correction = move(Few) | rename(Few?)

// Changes one cell of one row, and leaves the rest as they're written.
fn corrected(table: Str, row: Size, correction: Correction) -> Text {
  var lines = table.lines().map(line => line.split(',').list().map(cell => "{cell}"))
  match correction {
    :move(x) => lines[row + 1][1] = "{x}"
    :rename(tower) => lines[row + 1][5] = tower_cell(tower)
  }

  lines.map(cells => cells.join(",")).join("\n")
}

test "correcting rows under Edit data gives the network that pasting them afresh does" (
  rows: Rows,
  links: List<(u8, u8)>,
  corrections: List<(u8, Correction)>,
) {
  lists = links.map(((a, b)) => "A{Int(a) % rows.size}: A{Int(b) % rows.size}").join("\n")
  var table = table_of(rows), network = network_of(table, lists)
  for (place, correction) in corrections {
    (row, dialog) = (Int(place) % rows.size, reopened(network))
    network = network_of(corrected(dialog.antennas, row, correction), dialog.neighbors)
    table = corrected(table, row, correction)
    afresh = network_of(table, lists)
    expect network.towers == afresh.towers and network.neighbors == afresh.neighbors
  }
}
