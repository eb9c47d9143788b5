import test_tabs { css, open_tab }
import ./steps {
  antennas_field, best_offer, codes_on, enter_lists, enter_network, exported_rows, lists_field,
  new_tower_rows, paste_network, pick, with_sectors,
}

with test_tabs

const street = "name\tx\ty\tpci\nNew\t0\t0\t\nB\t300\t400\t1\nC\t1000\t0\t2\nD\t1500\t0\t3\n"
const street_lists = "B: New\nC: B\nD: C"

test "a pasted network is planned and exported, with links that all point one way" {
  tab = open_tab("/")
  enter_network(tab, street, street_lists, pool: "0-4", reserved: "0")
  expect tab.texts(css(".summary")) == ["4 antennas, 1 with no code, and 3 links."]
  tab.click("Use this network")
  expect tab.texts(css(".offer")) == ["4 on no other antenna Unused", "3 also on D 1.50 km"]
  tab.click(best_offer)
  expect exported_rows(tab) == ["New,New,,4"]
}

test "the page says so when no code is free" {
  tab = open_tab("/")
  paste_network(tab, street, street_lists, pool: "1-2")
  expect tab.count(css(".offer")) == 0 and tab.has_text(css(".panel .alert"), "No code is free.")
  tab.click("Fill 1 blank")
  expect tab.is_visible("No code is free for New.") and tab.is_disabled("Redo")
}

test "a lone antenna with no lists is drawn, with a warning" {
  tab = open_tab("/")
  paste_network(tab, "Only, 52, 1", "")
  expect codes_on(tab, "Only") == ["?"] and tab.is_visible("Show all 504")
  expect tab.has_text(css(".panel .alert"), "No list links this antenna to any other")
}

test "a bad row or a bad pool keeps the network from being used" {
  tab = open_tab("/")
  tab.click("Paste network")
  expect tab.is_disabled("Use this network")
  enter_lists(tab, "{street}E\t1\tnorth\t4", street_lists)
  expect tab.has_text(css(".problems"), "Line 6: The y “north” isn't a number")
  tab.press_in("Pool of codes", "enter")
  expect tab.is_disabled("Use this network")
  enter_lists(tab, street, street_lists)
  expect tab.is_enabled("Use this network")
  tab.type("Reserved codes", "9-1")
  expect tab.is_disabled("Use this network")
}

test "unknown neighbors are kept only by choice, and a new one asks again" {
  tab = open_tab("/")
  enter_network(tab, street, "{street_lists}, Far")
  expect tab.texts(css(".problems li")) == ["Line 3: “Far” isn't among the antennas."]
  expect tab.is_disabled("Use this network")
  tab.click("Keep 1 unknown name as an outside antenna")
  expect tab.is_enabled("Use this network")
  enter_lists(tab, street, "{street_lists}, Farr")
  expect tab.is_disabled("Use this network")
}

test "a line whose first cell is empty can only be left out, and a new one asks again" {
  tab = open_tab("/")
  enter_network(tab, street, "B: Far\n,New,Yon")
  tab.click("Keep 1 unknown name as an outside antenna")
  expect tab.is_disabled("Use this network")
  tab.click("Leave out 1 line that lacks its antenna, and any conflicts there")
  expect tab.is_enabled("Use this network") and tab.has_text(css(".summary"), " and 1 link.")
  enter_lists(tab, street, "B: C\n,New,Yon\n,C")
  expect tab.is_disabled("Use this network")
}

test "a column of codes under an unknown heading doesn't go unnoticed" {
  tab = open_tab("/")
  enter_network(tab, street.replace("pci", "ident"), "B: C")
  expect tab.texts(css(".summary .warning")) == [
    "These columns aren't used: ident.",
    "No antenna has a code. If some should, head their column “code” or “pci”.",
    "2 antennas have no neighbors, so no conflict can be found there.",
  ]
}

test "degrees under x and y are warned of in the dialog and the ranking, until they're renamed" {
  table = "name,x,y,pci\nNew,-1.53,52.40,\nB,-1.50,52.42,1\nC,-1.52,52.40,2"
  tab = open_tab("/")
  enter_network(tab, table, "New: C")
  expect tab.has_text(css(".summary"), "These positions look like degrees")
  tab.type("Pool of codes", "1-2")
  tab.click("Use this network")
  expect tab.has_text(css(".panel .alert"), "These positions look like degrees")
  paste_network(tab, table.replace("x,y", "longitude,latitude"), "New: C", pool: "1-2")
  expect tab.count(css(".panel .alert")) == 0 and tab.texts(best_offer) == ["1 also on B 3.01 km"]
}

test "reserving a planned code keeps the change, warns of it and stops suggesting it" {
  tab = open_tab("/")
  tab.click(best_offer)
  tab.click("Edit data")
  tab.type("Reserved codes", "0-2, 13, 33-35")
  expect tab.is_checked("Keep 1 planned change")
  tab.click("Use this network")
  tab.click(css(".tower [aria-label='Select Market-1']"))
  expect tab.is_visible("Code 13 is reserved, or outside the pool.")
  expect tab.texts(best_offer) == ["17 also on Beacon-1 2.20 km"]
  expect exported_rows(tab) == ["Market-1,Market,,13"]
  expect tab.is_visible("1 new code is now reserved, or outside the pool.")
}

test "an edit that only adds a link is taken, and flags a code that was free when it was chosen" {
  tab = open_tab("/")
  paste_network(tab, street, street_lists, pool: "1-3")
  tab.click(best_offer)
  expect tab.is_visible("Conflicts 0")
  tab.click("Edit data")
  tab.type(lists_field, "{street_lists}, New")
  tab.click("Use this network")
  tab.reload()
  expect exported_rows(tab) == ["New,New,,3"]
  expect tab.texts(css(".alert")) == ["1 new code is in a conflict."]
}

test "planned changes can be thrown away" {
  tab = open_tab("/")
  tab.click("Fill 3 blanks")
  tab.click("Edit data")
  tab.click("Keep 3 planned changes")
  tab.click("Use this network")
  expect tab.is_visible("Export 0")
}

test "Undo brings back the network that a paste replaced, with its changes" {
  tab = open_tab("/")
  tab.click("Fill 3 blanks")
  pick(tab, "Harbor-3")
  tab.click("Zoom in")
  enter_network(tab, street, street_lists)
  expect tab.has_text(css(".summary"), "3 planned changes will be dropped")
  tab.click("Use this network")
  expect tab.count(css(".antenna")) == 4 and tab.is_visible("Export 0")
  tab.click("Undo")
  expect exported_rows(tab).size == 3
  tab.click("Redo")
  expect tab.is_visible("4 antennas · 3 links")
}

test "Escape asks before it throws away a paste" {
  tab = open_tab("/")
  enter_network(tab, street, "")
  tab.press_in("Pool of codes", "escape")
  tab.click("Keep editing")
  expect tab.value(antennas_field) == street
  tab.click("Cancel")
  tab.click("Discard")
  expect tab.count(css("dialog")) == 0 and tab.is_visible("69 antennas · 168 links")
}

test "a list can be opened from a file" {
  tab = open_tab("/")
  tab.add_file("cells.tsv", "text/plain", street.bytes)
  tab.click("Paste network")
  tab.type(css(".paste-field:first-child input[type=file]"), "cells.tsv")
  expect tab.has_text(css(".summary"), "4 antennas")
}

test "a tower is added where the diagram is clicked, once its rows have been checked" {
  tab = open_tab("/")
  tab.click("Fill 3 blanks")
  tab.click("Add tower")
  pick(tab, "Weir-3")
  expect tab.value(lists_field).starts_with("New-1: Moor-2, Moor-3, Abbey-2, Abbey-3, Weir-1\n")
  tab.click("Use this network")
  expect tab.is_visible("Free codes for New-1")

  // The click was on Weir-3's badge, so that antenna is just beside the new tower.
  tab.hover(css(".board button", text: "8"))
  expect tab.has_text(css(".caption"), " m away, on Weir-3")
  tab.click("Fill 3 blanks")
  expect exported_rows(tab).size == 6
}

test "Escape stops a tower from being placed, and Enter places it without a pointer" {
  tab = open_tab("/")
  tab.click("Add tower")
  tab.press("escape")
  pick(tab, "Weir-3")
  expect tab.count(css("dialog")) == 0 and tab.is_visible("Free codes for Weir-3")
  tab.click("Add tower")
  tab.press("enter")
  tab.click("Cancel")
  expect tab.is_visible("69 antennas · 168 links")
}

test "a second paste remembers the reserved codes, and can bring back the example" {
  tab = open_tab("/")
  tab.click("Paste network")
  expect tab.value("Pool of codes") == "0-503" and tab.value("Reserved codes") == ""
  enter_lists(tab, street, street_lists)
  tab.type("Reserved codes", "0-9, 12")
  tab.click("Use this network")
  expect not tab.is_visible("Example")
  tab.click("Paste network")
  expect tab.value("Reserved codes") == "0-9, 12"
  tab.click("Fill in the example")
  tab.click("Use this network")
  expect tab.is_visible("Example")
}

test "a network from somewhere else is shown whole, however the last one was zoomed" {
  tab = open_tab("/")
  tab.click("Zoom in")
  tab.click("Zoom in")
  paste_network(tab, street.replace("0\t0\t\n", "0\t0\t9\n"), street_lists)
  expect tab.count(css(".antenna")) == 4 and tab.is_disabled("Zoom out")
}

test "a list that runs on to another line stops the paste, until it's on one" {
  tab = open_tab("/")
  enter_network(tab, street, each("New: B,\n  D\nC: D", "New\t\"B\nD\"\nC\tD"))
  expect tab.is_disabled("Use this network") and tab.has_text(css(".problems"), "Line 2: ")
  expect tab.count(css("dialog input[type=checkbox]")) == 0
  enter_lists(tab, street, "New: B, D\nC: D")
  expect tab.is_enabled("Use this network")
}

test "a code that's typed into a new tower's row is pointed out, since it won't be exported" {
  tab = open_tab("/")
  tab.click("Add tower")
  tab.press("enter")
  expect tab.count(css(".summary .warning")) == 0
  edited = tab.value(antennas_field).replace(",,0,New", ",7,0,New")
  tab.type(antennas_field, "")
  tab.paste(antennas_field, edited)
  expect tab.texts(css(".summary .warning")) == [
    "1 code was edited here, so it counts as on the air and won't be exported. To plan a change, use Assign.",
  ]
}

test "every code that's edited in the dialog is counted, and no other edit is" {
  set_time_limit(120s)
  tab = open_tab("/")
  paste_network(tab, street, street_lists)
  tab.click(best_offer)
  tab.click("Edit data")
  for (rows, counted) in [
    ("New,0,0,9\nB,300,400,1\nC,1000,0,2\nD,1500,0,3", "1 code was"),
    ("d,1500,0,4\nC,1000,0,\nB,300,400,1\nNew,0,0,", "2 codes were"),
    ("D,1500,0,3\nc,1000,9,2\nB,300,400,1\nNew,0,0,\nExtra,0,900,", ""),
    ("New,0,0,\nB,300,400,1\nC,1000,0,2\nD,1500,0,3\nExtra,0,900,8", "1 code was"),
  ] {
    tab.type(antennas_field, "name,x,y,code\n{rows}")
    warning = tab.texts(css(".summary .warning")).first_where(text => text.contains(" edited here"))
    expect (warning else "").cut_text(" edited here").0 == counted
  }
}

const high_rows = "antenna,x,y,code\nA,0,0,1004\nN,1000,0,"

test "reserved codes with a thousands comma stop the paste, until they're written without it" {
  tab = open_tab("/")
  enter_network(tab, high_rows, "N: A", pool: "1000-1007", reserved: each("1,000-1,003", "0-1,007"))
  expect tab.is_disabled("Use this network")
  expect tab.is_visible("Write 1000 without its comma, or put a space after the comma.")
  tab.type("Reserved codes", "1000-1003")
  tab.click("Use this network")
  tab.click("Fill 1 blank")
  expect exported_rows(tab) == ["N,N,,1005"]
}

test "a comma that can't be for thousands separates two reserved codes" {
  (typed, codes) = each(("1, 003", "1, 3"), ("001,002", "1, 2"), ("1,100", "1, 100"))
  tab = open_tab("/")
  paste_network(tab, high_rows, "N: A", pool: "1000-1007", reserved: typed)
  tab.click("Edit data")
  expect tab.value("Reserved codes") == codes
}

test "the first four bad rows are listed in the order of their lines, and the rest are counted" {
  rows = """
    A,0,0,1,0,A,L8
    B,900,0,2,0,B,
    a,0,900,3,0,A,L8
    C,east,0,4,0,C,L8
    D,0,0,1008,0,D,L8
    E,0,0,5,361,E,L8
    """
  tab = open_tab("/")
  enter_network(tab, with_sectors(rows), "")
  expect tab.is_disabled("Use this network")
  expect tab.texts(css(".problems li")) == [
    "Line 3: “B” has no layer, though other rows have one.",
    "Line 4: “a” is already on line 2.",
    "Line 5: The x “east” isn't a number from -1000000000 to 1000000000.",
    "Line 6: The code “1008” isn't a whole number from 0 to 1007.",
    "And 1 more.",
  ]
}

test "a pool and reserved codes that can't be read each say how to write them" {
  tab = open_tab("/")
  enter_network(tab, new_tower_rows, "", pool: "0-1008", reserved: "3 4")
  expect tab.is_disabled("Use this network")
  expect tab.texts(css("dialog small")) == [
    "Write one range, within 0-1007.",
    "Write codes or ranges with commas between them, as in 0-5, 17.",
  ]
}

test "a wrapped list and a lone quotation mark each say what to do" {
  tab = open_tab("/")
  enter_network(tab, new_tower_rows, "N: A,\nB\nC: \"A")
  expect tab.is_disabled("Use this network")
  expect tab.texts(css(".problems li")) == [
    "Line 2: This looks like more of the list above. Join it to that, or put a colon after its first name.",
    "Line 3: A quotation mark has no partner. Keep each list on one line.",
  ]
}

test "a file that isn't UTF-8 is refused, and the field keeps its rows" {
  tab = open_tab("/")
  latin_1: [u8] = [0xc9, 't', 0xe9]
  tab.add_file("cells.csv", "text/csv", concat(["antenna,x,y\n", latin_1, ",0,0"]))
  enter_network(tab, new_tower_rows, "")
  tab.type(css(".paste-field:first-child input[type=file]"), "cells.csv")
  expect tab.is_visible("cells.csv isn't UTF-8 text. Save it as CSV first.")
  expect tab.value(antennas_field) == new_tower_rows
}
