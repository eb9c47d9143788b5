// The page with sectors that span several layers.
import test_tabs { BrowserTab, css, open_tab, wait }
import ./views/steps { exported_rows, on_tower, paste_network, select, type_code, with_sectors }

with test_tabs

// The toasts, without the button that dismisses each.
fn messages(tab: BrowserTab) -> List<Text> {
  tab.texts(css(".toast")).map(text => text.replace(" ×", ""))
}

fn differs(names: Str) -> Text {
  "Filled with a code that differs from another layer's in the same sector: {names}."
}

const new_layer = """
  A8-1,0,0,5,0,A,L800
  A8-2,0,0,6,120,A,L800
  A18-1,0,0,,0,A,L1800
  A18-2,0,0,,120,A,L1800
  B18,3000,0,0,0,B,L1800
  C18,9000,0,5,0,C,L1800
  """

test "a new layer gets its sectors' codes as one step, though they aren't ranked first" {
  tab = open_tab("/")
  paste_network(tab, with_sectors(new_layer), "A18-1: B18", pool: "0-9")
  tab.click("Show all 9")
  offers = tab.texts(css(".offer"))
  expect offers.first() == "1 on no other antenna on layer L1800 Unused"
  expect offers.last() == "5 also on C18 9.00 km"
  tab.click("Fill 2 blanks")
  expect messages(tab).is_empty()
  expect exported_rows(tab) == ["A18-1,A,,5,L1800", "A18-2,A,,6,L1800"]
  tab.click("Undo")
  expect tab.is_visible("Export 0")
}

const new_tower = """
  N8-1,0,0,,0,N,L800
  N8-2,0,0,,120,N,L800
  N18-1,0,0,,0,N,L1800
  N18-2,0,0,,120,N,L1800
  D,900,0,0,0,D,L800
  """

test "a code that's given earlier in the fill counts, whichever antenna is selected" {
  tab = open_tab("/")
  paste_network(tab, with_sectors(new_tower), "N8-1: D", pool: "0-9")
  tab.click(on_tower(each("N8-1", "N8-2", "N18-1", "N18-2")))
  tab.click("Fill 4 blanks")
  expect messages(tab).is_empty()
  expect exported_rows(tab)
    == ["N8-1,N,,1,L800", "N8-2,N,,2,L800", "N18-1,N,,1,L1800", "N18-2,N,,2,L1800"]
}

const split_sector = "S26,0,0,,0,S,L2600\nS8,0,0,7,360,S,L800\nS18,0,0,4,0,S,L1800"

test "a sector with two codes gives that of its first row, and 360 is the same as 0" {
  tab = open_tab("/")
  paste_network(tab, with_sectors(split_sector), "", pool: "0-9")
  tab.click("Fill 1 blank")
  expect messages(tab) == [differs("S26")]
  expect exported_rows(tab) == ["S26,S,,7,L2600"]
}

test "a code that's assigned by hand changes no other antenna, but a fill follows it" {
  tab = open_tab("/")
  paste_network(tab, with_sectors(split_sector), "", pool: "0-9")
  tab.click(on_tower("S8"))
  type_code(tab, "8")
  expect exported_rows(tab) == ["S8,S,7,8,L800"]
  select(tab, "S8")
  tab.click("Fill 1 blank")
  expect exported_rows(tab) == ["S26,S,,8,L2600", "S8,S,7,8,L800"]
}

test "antennas with no bearing, or with bearings that are only near, aren't a sector" {
  rows = "P8,0,0,5,,P,L800\nP18,0,0,,,P,L1800\nQ8,2000,0,6,90,Q,L800\nQ18,2000,0,,95,Q,L1800"
  tab = open_tab("/")
  paste_network(tab, with_sectors(rows), "P8: Q8", pool: "0-9")
  tab.click("Fill 1 blank")
  expect messages(tab).is_empty()
  select(tab, "Q18")
  tab.click("Fill 1 blank")
  expect messages(tab).is_empty()
  expect exported_rows(tab) == ["P18,P,,0,L1800", "Q18,Q,,1,L1800"]
}

test "a sector's code isn't given if it would collide, would confuse or is reserved" {
  (lists, reserved) = each(("A18-1: C18", ""), ("B18: A18-1, C18", ""), ("A18-1: B18", "5"))
  tab = open_tab("/")
  paste_network(tab, with_sectors(new_layer), lists, pool: "0-9", reserved: reserved)
  tab.click("Fill 2 blanks")
  expect messages(tab) == [differs("A18-1")] and tab.is_visible("Conflicts 0")
  expect exported_rows(tab) == ["A18-1,A,,1,L1800", "A18-2,A,,6,L1800"]
}

test "one message names all that differ as the fill ends, and no antenna that it didn't fill" {
  rows = """
    T8,0,0,,0,T,L800
    T18,0,0,,0,T,L1800
    T26,0,0,,0,T,L2600
    U8,0,0,1,120,T,L800
    U18,0,0,0,120,T,L1800
    U26,0,0,1,120,T,L2600
    """
  tab = open_tab("/")
  paste_network(tab, with_sectors(rows), "", pool: "0-9", reserved: "2-9")
  tab.click("Fill 3 blanks")
  expect messages(tab) == [differs("T8, T18, T26")]
  expect exported_rows(tab) == ["T8,T,,0,L800", "T18,T,,1,L1800", "T26,T,,0,L2600"]
}

test "a blank that's left differs from nothing, and has its own message" {
  rows = "T8,0,0,,0,T,L800\nT18,0,0,,0,T,L1800\nD,900,0,0,0,D,L1800"
  tab = open_tab("/")
  paste_network(tab, with_sectors(rows), "T18: D", pool: "0-9", reserved: "1-9")
  tab.click("Fill 2 blanks")
  expect messages(tab) == ["No code is free for T18."]
  expect exported_rows(tab) == ["T8,T,,0,L800"]
}

test "a message that names a whole crowded tower stays within a phone's screen" {
  names = List.filled_by(60, id => "Northfield-Water-Tower-{id}")
  rows = List.filled_by(60, id => "{names[id]},0,0,,0,T,L{id % 6}")
  tab = open_tab("/")
  paste_network(tab, with_sectors(rows.join("\n")), "", pool: "0-9")
  tab.resize(390, 800)
  tab.click("Fill 60 blanks")
  expect messages(tab) == [differs(names.join(", "))]
  wait(1s)
  box = tab.bounding_box(css(".toast"))
  expect box.y >= 0.0 and box.y + box.height <= 800.0
}

fn warnings(tab: BrowserTab) -> List<Text> { tab.texts(css(".panel .alert")) }

fn unlinked(layer: Str) -> Text {
  "No list links this tower's antennas on layer {layer} to any other tower, so a code that's used nearby may look free. Check the neighbor lists."
}

test "a layer of the tower that the lists forget is warned of, whatever links it has within the tower" {
  tab = open_tab("/")
  lists = each("A18-1: B18", "A18-1: B18\nA8-1: A8-2, A18-1")
  paste_network(tab, with_sectors(new_layer), lists, pool: "0-9")
  tab.click(on_tower("A8-1"))
  expect warnings(tab) == [unlinked("L800")]
  tab.click(on_tower("A18-2"))
  expect warnings(tab).is_empty()
}

test "a link from any layer, at either end, ends the warning for all of the tower's layer" {
  tab = open_tab("/")
  lists = "A18-1: B18\n{each("B18: A8-2", "A8-2: B18")}"
  paste_network(tab, with_sectors(new_layer), lists, pool: "0-9")
  for name in ["A8-1", "A18-2"] {
    tab.click(on_tower(name))
    expect warnings(tab).is_empty()
  }
}

test "the warning names the layer of a tower's only antenna too" {
  tab = open_tab("/")
  paste_network(tab, with_sectors(new_layer), "A18-1: B18", pool: "0-9")
  select(tab, "C18")
  expect warnings(tab) == [unlinked("L1800")]
}

test "a layer is warned of even if another layer's link rules out a code on it" {
  tab = open_tab("/")
  antennas = with_sectors("T8,0,0,,0,T,L800\nT18,0,0,1,0,T,L1800\nD8,900,0,0,0,D,L800")
  paste_network(tab, antennas, "T18: D8", pool: "0-9")
  expect warnings(tab) == [unlinked("L800")]
  expect tab.texts(css(".board .is-two_hops_away")) == ["0"]
}
