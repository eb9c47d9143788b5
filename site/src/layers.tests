// The page with a network of several frequency layers.
import test_tabs { BrowserTab, css, open_tab }
import ./old_saves { before_layers }
import ./views/steps {
  antennas_field, best_offer, conflicts_listed, enter_network, exported_rows, is_drawn_for,
  layer_buttons, lists_field, middle_of, on_tower, open_save, open_sized, paste_network,
  point_at_diagram, show_layer, shown_layer, type_code, unknown_names, with_layers, with_towers,
}

with test_tabs

fn found(tab: BrowserTab) -> List<Text> {
  tab.click("Find")
  tab.texts(css(".directory tbody tr"))
}

// The whole file, with its header.
fn exported(tab: BrowserTab) -> Text {
  _ = exported_rows(tab)
  file = tab.downloads().last() else panic("nothing was downloaded")
  file.text().replace("\r\n", "\n")
}

const one_collision = "A8,0,0,5,A,L800\nA18,0,0,5,A,L1800\nB8,1000,0,5,B,l800"

test "a sector's one code on two layers is no conflict, and a collision is listed from any layer" {
  tab = open_tab("/")
  paste_network(tab, "antenna,x,y,code,tower,{each("layer", "EARFCN")}\n{one_collision}", "A8: B8")
  expect found(tab) == ["A8 L800 5 Collision", "A18 L1800 5 Fine", "B8 L800 5 Collision"]
  expect tab.texts(layer_buttons) == ["L800 1", "L1800 0"]
  show_layer(tab, "L1800")
  expect is_drawn_for(tab, ".antenna", ["A18"])
  expect conflicts_listed(tab)
    == ["Collision on layer L800. These neighbors both have 5. 5 A8 5 B8"]
  tab.click("Select B8")
  expect tab.texts(shown_layer) == ["L800 1"] and is_drawn_for(tab, ".antenna", ["A8", "B8"])
}

test "a row with no layer stops the paste" {
  tab = open_tab("/")
  enter_network(tab, with_layers(one_collision.replace("L1800", "")), "A8: B8", pool: "0-9")
  expect tab.is_disabled("Use this network")
  expect tab.texts(css(".problems li"))
    == ["Line 3: “A18” has no layer, though other rows have one."]
}

test "Find searches the layer, whichever is shown" {
  tab = open_tab("/")
  paste_network(tab, with_layers(one_collision), "A8: B8", pool: "0-9")
  tab.click("Find")
  tab.type(css("input[type=search]"), "l1800")
  expect tab.texts(css(".directory tbody tr")) == ["A18 L1800 5 Fine"]
}

test "an antenna on another layer, or outside, is confused once on each layer" {
  rows = "A,1000,0,7,A,L800\nB,2000,0,7,B,L800\nC,3000,0,7,C,L1800\nD,4000,0,7,D,L1800"
  lists = "V: A, C\nB: V\nD: V"
  reason = "V can't tell where to hand a call, since these neighbors of it share 7."
  confusions = [
    "Confusion on layer L800. {reason} 7 A 7 B",
    "Confusion on layer L1800. {reason} 7 C 7 D",
  ]
  tab = open_tab("/")
  paste_network(tab, with_layers("V,0,0,7,V,L2600\n{rows}"), lists, pool: "0-9")
  expect conflicts_listed(tab) == confusions
  expect tab.texts(layer_buttons) == ["L2600 0", "L800 1", "L1800 1"]
  expect found(tab) == [
    "V L2600 7 Can't hand over",
    "A L800 7 Confusion",
    "B L800 7 Confusion",
    "C L1800 7 Confusion",
    "D L1800 7 Confusion",
  ]

  enter_network(tab, with_layers(rows), lists, pool: "0-9")
  tab.click(unknown_names)
  tab.click("Use this network")
  expect conflicts_listed(tab) == confusions
}

const street = """
  N8,0,0,,N,L800
  N18,0,0,1,N,L1800
  B,9000,0,2,B,L800
  C,3000,0,3,C,L800
  D,500,0,3,D,L1800
  E,2000,0,4,E,L800
  """
const street_lists = "N18: B\nN8: D"
const street_export = "antenna,tower,old_code,new_code,layer\nN8,N,,1,L800\n"

fn open_street() -> BrowserTab {
  tab = open_tab("/")
  paste_network(tab, with_layers(street), street_lists, pool: "1-4")
  tab
}

test "the ranking, the board, the ring and the verdict count one layer, and say so" {
  tab = open_street()
  expect tab.texts(css(".offer"))
    == ["1 on no other antenna on layer L800 Unused", "3 also on C 3.00 km", "4 also on E 2.00 km"]
  expect tab.texts(css(".board .is-free")) == ["1", "3", "4"]
  expect tab.texts(css(".board .is-two_hops_away")) == ["2"]
  type_code(tab, "1")
  expect tab.texts(css(".caption")) == ["No other antenna on layer L800 has code 1"]
  expect tab.texts(css(".verdict")) == ["No other antenna on layer L800 within two hops has 1."]
  expect tab.count(css(".reuse")) == 0
  type_code(tab, "3")
  expect tab.texts(css(".caption")) == ["Code 3 on layer L800 is next used 3.00 km away, on C"]
  expect tab.count(css(".reuse")) == 1 and conflicts_listed(tab).is_empty()
  expect tab.has_text(css(".panel"), "No neighbors share both a code and a layer")
}

test "the suggestions stay where they are when one is taken, though the verdict is longer" {
  tab = open_tab("/")
  antennas = with_layers(street.replace("L800", "LTE 800 MHz band 20"))
  paste_network(tab, antennas, street_lists, pool: "0-9")
  before = tab.bounding_box(best_offer)
  tab.click(best_offer)
  expect tab.bounding_box(best_offer) == before
}

test "the export is the same from another layer, after a reload and after Edit data" {
  set_time_limit(120s)
  tab = open_street()
  tab.click("Fill 1 blank")
  expect exported(tab) == street_export
  show_layer(tab, "L1800")
  expect exported(tab) == street_export
  tab.reload()
  expect exported(tab) == street_export
  tab.click("Edit data")
  tab.click("Use this network")
  expect exported(tab) == street_export and tab.is_disabled("Undo")
}

test "a move to another layer drops the planned change, and Undo brings both back" {
  set_time_limit(120s)
  tab = open_street()
  tab.click("Fill 1 blank")
  before = found(tab)
  tab.click("Edit data")
  moved = tab.value(antennas_field).replace("N,L800", "N,L1800").replace("E,L800", "E,L1800")
  tab.type(antennas_field, moved)
  expect tab.is_visible(
    "1 planned change will be dropped, for antennas that are gone, have been recoded or have moved to another layer."
  )
  tab.click("Use this network")
  expect tab.is_visible("Export 0")
  expect tab.texts(css(".offer"))
    == ["2 on no other antenna on layer L1800 Unused", "4 also on E 2.00 km"]
  tab.click("Undo")
  expect found(tab) == before and exported(tab) == street_export
}

test "a fill covers every layer of the tower as one step, and Assign groups them" {
  tab = open_tab("/")
  rows =
    "T8-1,0,0,,T,L800\nT18-1,0,0,,T,L1800\nT8-2,0,0,,T,L800\nT18-2,0,0,,T,L1800\nD,900,0,0,D,L800"
  paste_network(tab, with_layers(rows), "T18-1: D", pool: "0-1")
  tab.click("Fill 4 blanks")
  expect tab.is_visible("No code is free for T8-2.") and tab.is_visible("Conflicts 0")
  tab.click(on_tower("T18-1"))
  expect tab.texts(css(".tower .layer-group")) == ["L800 1 T8-1 ? T8-2", "L1800 0 T18-1 1 T18-2"]
  expect tab.texts(css(".neighbors .layer-group")) == ["L800 1 T8-1 ? T8-2 0 D", "L1800 1 T18-2"]
  expect exported_rows(tab) == ["T8-1,T,,1,L800", "T18-1,T,,0,L1800", "T18-2,T,,1,L1800"]
  tab.click("Undo")
  expect tab.is_visible("Export 0")
}

test "a plan with no layers is as it was, and keeps its change when layers are pasted" {
  set_time_limit(120s)
  is_from_old_page = each(false, true)
  tab = if is_from_old_page { open_save(before_layers) } else { open_tab("/") }
  if not is_from_old_page {
    antennas = with_towers(street.replace(",L800", "").replace(",L1800", ""))
    paste_network(tab, antennas, street_lists, pool: "1-4")
    expect tab.texts(css(".offer .code-tag")) == ["4"]
    tab.click("Fill 1 blank")
  }

  expect not tab.screen().lower_ascii().contains("layer")
  expect exported(tab) == "antenna,tower,old_code,new_code\nN8,N,,4\n"
  paste_network(tab, with_layers(street), street_lists, pool: "1-4")
  expect exported_rows(tab) == ["N8,N,,4,L800"]
}

test "a new tower goes on the shown layer, and the switch keeps its order" {
  set_time_limit(120s)
  tab = open_street()

  // N is at x 0, and B at x 9000.
  near = middle_of(tab.bounding_box(css(".mast:has([data-antenna='N8']) .pole")))
  far = middle_of(tab.bounding_box(css(".mast:has([data-antenna='B']) .pole")))
  show_layer(tab, "L1800")
  tab.click("Add tower")
  point_at_diagram(tab, near.toward(far, 1.0 / 6.0))
  tab.pointer_down()
  tab.pointer_up()
  rows =
    tab.value(antennas_field).lines().filter(row => row.starts_with("New-")).map(row => "{row}")
  expect rows.size == 3 and rows.all(row => row.ends_with(",New,L1800"))
  lists = tab.value(lists_field)
  guesses = lists.lines().filter(line => line.starts_with("New-"))
  expect not guesses.is_empty() and guesses.all(line => line.ends_with(": D"))

  tab.click("Use this network")
  expect tab.texts(shown_layer) == ["L1800 0"]
  tab.reload()
  tab.click("Edit data")
  tab.click("Use this network")
  expect tab.texts(layer_buttons) == ["L800 0", "L1800 0"] and tab.is_disabled("Undo")
  paste_network(tab, with_layers("A,0,0,1,A,L1800\nB,0,0,1,A,L800"), "", pool: "0-9")
  expect tab.texts(layer_buttons) == ["L1800 0", "L800 0"]
}

test "Find outlasts the layers that it was sorted by" {
  tab = open_street()
  tab.click("Find")
  tab.click(css(".directory th button", showing: "Layer"))
  tab.click("Undo")
  tab.type(css("input[type=search]"), "Marsh-1")
  expect tab.texts(css(".directory tbody tr")) == ["Marsh-1 32 Fine"]
}

test "many layers with long names fit a phone" {
  tab = open_sized(390, 800)
  rows = List.filled_by(
    16,
    id => "A{id},0,0,{if id == 0 { "" } else { "1" }},T,NR 3500 MHz carrier {id % 8}",
  )
  paste_network(tab, with_layers(rows.join("\n")), "", pool: "0-9")
  for name in ["Fill 1 blank", "Conflicts 105", "Find"] {
    tab.click(name)
    expect not tab.overflows_horizontally(css("html, .panel, .directory"))
  }
}

test "random clicks and keys never break a page with layers" {
  set_time_limit(120s)
  open_street().run_random_steps(120)
}
