// Which tower an antenna is on, above all if its row names none. First come single tables, then
// generated ones, and then the page.
import json
import test_tabs { BrowserTab, css, open_tab }
import ./formats/antenna_table
import ./formats/draft { Draft }
import ./formats/saved_plan { SavedPlan }
import ./old_saves { before_tower_links }
import ./rules/network { Network }
import ./rules/plan { Plan }
import ./rules/pool { lte_pool }
import ./rules/towers { name_towers }
import ./views/steps {
  antennas_field, conflicts_listed, exported_rows, on_tower, open_save, paste_network,
}

test "antennas at one spot share a tower" {
  expect name_towers(antenna_table.read("A,1,1,0\nB,1,2,\nC,1,1,?\nD,1,2").antennas)
    == ["A", "B", "A", "B"]
}

test "a new antenna joins the tower at its spot, though it's listed first" {
  antennas = antenna_table.read("name,x,y,tower\nNew,0,0,\nMill-1,0,0,Mill").antennas
  expect name_towers(antennas) == ["Mill", "Mill"]
}

test "a dash is an empty cell, so it doesn't put two antennas on one tower" {
  antennas = antenna_table.read("A 1 1 7 - -\nNew 1 2 - 120 -").antennas
  expect antennas.map(antenna => (antenna.code, antenna.bearing, antenna.tower))
    == [(7, none, ""), (none, 120.0, "")]
  expect name_towers(antennas) == ["A", "New"]
}

test "a tower's cell that only looks empty names no tower" {
  table = "antenna,x,y,tower\nA,0,0,\u{a0}\nB,40000,0,\u{a0}\nT-1,900,0,T\nT-2,900,0,\u{a0}"
  expect draft.read(table, "").network.neighbors.map(around => around.keys()) == [[], [], [3], [2]]
}

test "0.0 and -0.0 are one position" {
  expect draft.read("antenna,lat,lon\nA,51.5,0.0\nB,51.5,-0.0", "").network.link_count() == 1
}

// There are few positions and few towers, so that they often meet.
type Few = Size where it < 3

// Each of these means the same as the others in its list.
const zeros: List<Text> = ["0", "-0.0", "0.00"]
const empty_cells: List<Text> = ["", "-", "\u{a0}"]

// `spelling` chooses how its empty tower cell and its zeros are written.
data Row { x: Few, tower: Few?, spelling: Few }
type Rows = List<Row> where 1 <= it.size <= 6

// The towers have the first antennas' names.
fn tower_cell(tower: Few?) -> Text { "a{tower else return ""}" }

fn Row.written(self, id: Size) -> Text {
  zero = zeros[@spelling]
  tower = if @tower is none { empty_cells[@spelling] } else { tower_cell(@tower) }
  "A{id},{if @x == 0 { zero } else { "{@x}" }},{zero},,,{tower}"
}

fn table_of(rows: [Row]) -> Text {
  lines = List.filled_by(rows.size, id => rows[id].written(id))
  "antenna,x,y,code,bearing,tower\n{lines.join("\n")}"
}

fn network_of(table: Str, lists: Str) -> Network {
  reading = draft.read(table, lists)
  expect reading.is_usable(keeps_unknown_names: false)
  reading.network
}

// What Edit data opens with, after a reload.
fn reopened(take network: Network) -> Draft {
  Draft.of(json.decode<SavedPlan>(json.encode(SavedPlan.of(Plan(network, lte_pool)))).plan())
}

// The tower that a row names, or else the first that's named at its position.
fn named_tower(rows: [Row], row: Row) -> Few? {
  ([row] + rows.filter(other => other.x == row.x)).filter_map(other => other.tower).first()
}

test "a blank tower is the first that's named at its spot, or else its first antenna's name" (
  rows: List<(Few, Few?)>,
) {
  towers = rows.map(((_, tower)) => tower.map(it => "T{it}"))
  lines = List.filled_by(rows.size, id => "A{id},{rows[id].0},0,{towers[id] else ""}")
  antennas = antenna_table.read("name,x,y,tower\n{lines.join("\n")}").antennas
  for id, (spot, _) in rows {
    there = List.filled_by(rows.size, it => it).filter(other => rows[other].0 == spot)
    named = there.filter_map(other => towers[other])
    expect name_towers(antennas)[id] == (towers[id] else named.first() else "A{there[0]}")
  }
}

test "an antenna that names no tower is on the one at its position, and on no other" (rows: Rows) {
  pasted = network_of(table_of(rows), "")
  network = each(pasted, network_of(reopened(pasted).antennas, ""))
  for a, row in rows {
    tower = named_tower(rows, row)
    together = List
      .filled_by(rows.size, b => b)
      .filter(
        b => named_tower(rows, rows[b]) == tower and (tower is not none or rows[b].x == row.x)
      )
    expect network.tower_of(a) == together
    expect network.neighbors[a].keys().sorted() == together.filter(b => b != a)
  }
}

type Correction = move(Few) | rename(Few?)

// Changes one cell of one row, and leaves the rest as they're written.
fn corrected(table: Str, row: Size, correction: Correction) -> Text {
  var lines = table.lines().map(line => line.split(',').list().map(cell => "{cell}"))
  match correction {
    :move(x) => lines[row + 1][1] = "{x}"
    :rename(tower) => lines[row + 1][5] = tower_cell(tower)
  }

  lines.map(cells => cells.join(",")).join("\n")
}

test "correcting rows under Edit data gives the network that pasting them afresh does" (
  rows: Rows,
  links: List<(u8, u8)>,
  corrections: List<(u8, Correction)>,
) {
  lists = links.map(((a, b)) => "A{Int(a) % rows.size}: A{Int(b) % rows.size}").join("\n")
  var table = table_of(rows), network = network_of(table, lists)
  for (place, correction) in corrections {
    (row, dialog) = (Int(place) % rows.size, reopened(network))
    network = network_of(corrected(dialog.antennas, row, correction), dialog.neighbors)
    table = corrected(table, row, correction)
    afresh = network_of(table, lists)
    expect network.towers == afresh.towers and network.neighbors == afresh.neighbors
  }
}

// The open dialog's tower cells, where there are no layers.
fn tower_cells(tab: BrowserTab) -> List<Text> {
  tab.value(antennas_field).lines()[1..].map(row => "{row.cut_last(',').1 else row}")
}

fn correct(tab: BrowserTab, wrong: Str, right: Str) {
  tab.type(antennas_field, tab.value(antennas_field).replace(wrong, right))
  tab.click("Use this network")
}

test "an antenna with no tower joins the one that its position is corrected to, after a reload"
    with test_tabs {
  tab = open_tab("/")
  rows = "antenna,x,y,code\nA-1,1000,0,0\nA-2,100,0,\nB,2000,0,1\nC,3000,0,2"
  paste_network(tab, rows, "A-1: C\nA-2: B", pool: "0-2")
  tab.reload()
  tab.click("Edit data")
  expect tower_cells(tab) == ["", "", "", ""]
  correct(tab, "A-2,100,", "A-2,1000,")
  expect tab.is_visible("4 antennas · 3 links") and tab.count(css(".offer")) == 0
  tab.click("Fill 1 blank")
  expect tab.is_visible("No code is free for A-2.") and tab.is_visible("Export 0")
}

const half_named = "antenna,x,y,code,bearing,tower\nT-1,1000,0,4,0,T\nT-2,1000,0,4,120,"

test "an antenna with no tower leaves the one that its position is corrected from" with test_tabs {
  tab = open_tab("/")
  paste_network(tab, half_named, "")
  expect conflicts_listed(tab) == ["Collision. These neighbors both have 4. 4 T-1 4 T-2"]
  tab.click("Edit data")
  expect tower_cells(tab) == ["T", ""]
  correct(tab, "T-2,1000,", "T-2,9000,")
  expect tab.is_visible("2 antennas · 0 links") and tab.is_visible("Conflicts 0")
}

test "Add tower leaves an empty tower cell empty" with test_tabs {
  tab = open_tab("/")
  paste_network(tab, half_named, "")
  tab.reload()
  tab.click("Add tower")
  tab.press("enter")
  expect tower_cells(tab) == ["New", "New", "New", "T", ""]
}

test "an old save keeps the towers that it has, though a row may never have named them"
    with test_tabs {
  tab = open_save(before_tower_links)
  tab.click("Edit data")
  expect tower_cells(tab) == ["T", "t", "D"]
}

const numbered = "antenna,x,y,code,bearing,tower\n1011,0,0,5,0,101\n1012,0,0,,120,101"

test "an antenna with no tower stands alone, though a distant tower has its name" with test_tabs {
  tab = open_tab("/")
  paste_network(tab, "{numbered}\n101,40000,0,5,,", "", pool: "0-9")
  expect tab.is_visible("3 antennas · 1 link") and tab.is_visible("Conflicts 0")
  tab.reload()
  tab.click("Edit data")
  tab.click("Use this network")
  expect tab.is_visible("3 antennas · 1 link") and tab.is_visible("Conflicts 0")
}

test "a tower's fill leaves out a distant antenna that has the tower's name" with test_tabs {
  tab = open_tab("/")
  paste_network(tab, "{numbered}\n101,40000,0,,,", "", pool: "0-9")
  tab.click(on_tower("1012"))
  tab.click(css(".tower header button"))
  expect exported_rows(tab) == ["1012,101,,0"]
}

test "a tower with no name is marked wherever it would pass for another, but not in its cell"
    with test_tabs {
  tab = open_tab("/")
  rows = "antenna,x,y,code,bearing,tower\n1011,0,0,5,0,101\n101,40000,0,,,"
  paste_network(tab, rows, "", pool: "0-9")
  expect tab.texts(css(".tower h2")) == ["Tower 101 (unnamed)"]
  expect tab.texts(css(".selected-tower .tower-name")) == ["101 (unnamed)"]
  tab.click("Fill 1 blank")
  expect exported_rows(tab) == ["101,101 (unnamed),,0"]
  tab.click("Edit data")
  expect tower_cells(tab) == ["101", ""]
}
