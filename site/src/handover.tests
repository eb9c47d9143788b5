// The page with neighbors that come as a table of handovers.
import test_tabs { css, open_tab }
import ./views/steps {
  conflicts_listed, enter_lists, enter_network, lists_field, new_tower_rows, paste_network,
  with_towers,
}

with test_tabs

// These names are also row numbers and counts.
const numbered_rows = "1,0,0,5,A\n2,1000,0,6,B\n3,9000,0,5,C"

test "a table's other columns are named as unused, and make no link" {
  (table, unused, written) = each(
    ("ID,Source,Target\n1,2,3", "ID", "2: 3\n"),
    ("Source,Target,Attempts\n1,2,3", "Attempts", "1: 2\n"),
  )
  tab = open_tab("/")
  enter_network(tab, with_towers(numbered_rows), table, pool: "0-9")
  expect tab.texts(css(".summary strong")) == ["3 antennas, 0 with no code, and 1 link."]
  expect tab.is_visible("These columns of the neighbor lists aren't used: {unused}.")
  expect tab.count(css(".problems")) == 0
  tab.click("Use this network")
  expect conflicts_listed(tab).is_empty()
  tab.click("Edit data")
  expect tab.value(lists_field) == written
}

test "a row that goes beyond the last heading stops the paste" {
  tab = open_tab("/")
  lists = "Source,Target,Attempts\n1,2,3\n2,3,40,1"
  enter_network(tab, with_towers(numbered_rows), lists, pool: "0-9")
  expect tab.texts(css(".problems li")) == ["Line 3: This row goes beyond the last heading."]
  expect tab.is_disabled("Use this network") and tab.count(css("dialog input[type=checkbox]")) == 0
}

test "several columns of neighbors are still read as lists" {
  tab = open_tab("/")
  paste_network(tab, with_towers(numbered_rows), "Cell,Neighbor 1,Neighbor 2\n2,1,3", pool: "0-9")
  expect tab.is_visible("3 antennas · 2 links")
  expect conflicts_listed(tab) == [
    "Confusion. 2 can't tell where to hand a call, since these neighbors of it share 5. 5 1 5 3",
  ]
}

const handovers = "ID,Source,Target,Attempts\n1,A,B,40\n2,N,C,12"

test "a list that's added under a table stops the paste" {
  tab = open_tab("/")
  lists = "{handovers}\n{each("N: A, B", "N: A, B, C, A", "N,A")}"
  enter_network(tab, new_tower_rows, lists, pool: "0-3")
  expect tab.texts(css(".problems li")) == [
    "Line 4: This isn't a row of the table above. Write one row of the table for each neighbor.",
  ]
  expect tab.is_disabled("Use this network") and tab.count(css("dialog input[type=checkbox]")) == 0
}

test "a new tower's neighbors can be added as rows of the table" {
  tab = open_tab("/")
  paste_network(tab, new_tower_rows, "{handovers}\n3,N,A,0\n4,N,B,0", pool: "0-3")
  expect tab.is_visible("4 antennas · 4 links") and tab.texts(css(".offer .code-tag")) == ["3"]
}

test "a row can have a colon inside its first cell, no last cell or an empty target" {
  tab = open_tab("/")
  paste_network(tab, new_tower_rows, "ID,Source,Target,Attempts\nA:B,A,B,40\n10:30,N,C\n3,N,,0")
  expect tab.is_visible("4 antennas · 2 links")
}

test "a table with spaces between its cells refuses a short row and a list, and takes whole rows" {
  start = "ID Source Target Attempts\n1 A B 40"
  tab = open_tab("/")
  enter_network(tab, new_tower_rows, "{start}\n2 N C\nN: A, B")
  expect tab.is_disabled("Use this network")
  expect tab.texts(css(".problems li")) == [
    "Line 3: This row is short of cells, and with spaces between them it's unclear which. Use commas.",
    "Line 4: This isn't a row of the table above. Write one row of the table for each neighbor.",
  ]
  enter_lists(tab, new_tower_rows, "{start}\n2 N C 12")
  expect tab.is_enabled("Use this network")
  expect tab.texts(css(".summary strong")) == ["4 antennas, 1 with no code, and 2 links."]
  expect tab.is_visible("These columns of the neighbor lists aren't used: ID, Attempts.")
}
