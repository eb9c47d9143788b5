// The page with lists that leave out the links within a tower, and with a tower that has too many.
import test_tabs { css, open_tab }
import ./old_saves { before_tower_links }
import ./views/steps {
  antennas_field, conflicts_listed, enter_network, exported_rows, is_drawn_for, lists_field,
  open_save, paste_network, with_towers,
}

with test_tabs

test "a fill doesn't give a tower one code twice" {
  tab = open_tab("/")
  antennas = with_towers("T-1,0,0,,T\nT-2,0,0,,T\nT-3,0,0,,T\nD,900,0,0,D")
  paste_network(tab, antennas, "T-1: D", pool: "0-1")
  tab.click("Fill 3 blanks")
  expect exported_rows(tab) == ["T-1,T,,1"]
  expect tab.is_visible("No code is free for T-2, T-3.")
}

test "a code that would confuse another antenna on the tower isn't offered" {
  tab = open_tab("/")
  antennas = with_towers("T-1,0,0,1,T\nT-2,0,0,,T\nD,5000,0,2,D\nE,1000,0,3,E")
  paste_network(tab, antennas, "T-1: D", pool: "1-3")
  expect tab.texts(css(".offer")) == ["3 also on E 1.00 km"]
  expect tab.count(css(".panel .alert")) == 0
}

const collision = "Collision. These neighbors both have 5. 5 T-1 5 T-2"

test "a tower's antennas collide with no list, until one moves to another tower" {
  tab = open_tab("/")
  paste_network(tab, with_towers("T-1,0,0,5,T\nT-2,0,0,5,t\nD,900,0,1,D"), "", pool: "0-9")
  expect conflicts_listed(tab) == [collision] and tab.is_visible("3 antennas · 1 link")
  tab.click("Edit data")
  expect tab.value(lists_field) == ""
  tab.type(antennas_field, tab.value(antennas_field).replace(",,t\n", ",,U\n"))
  tab.click("Use this network")
  expect conflicts_listed(tab).is_empty() and tab.is_visible("3 antennas · 0 links")
}

test "an old save opens with its planned change, and its tower's collision is flagged" {
  tab = open_save(before_tower_links)
  expect conflicts_listed(tab) == [collision] and exported_rows(tab) == ["D,D,1,2"]
}

test "a link within a tower is never called one-way, even if just one end lists it" {
  tab = open_tab("/")
  antennas = with_towers("T-1,0,0,,T\nT-2,0,0,1,T\nT-3,0,0,2,T\nD,900,0,3,D")
  paste_network(tab, antennas, "T-1: T-2, D", pool: "0-9")
  expect tab.is_visible("3 neighbors, and 0 more within two hops")
  expect tab.is_visible("Listed in only one direction, and checked in both: D.")
  expect is_drawn_for(tab, ".link-line", ["T-2", "T-3", "D"])
    and is_drawn_for(tab, ".one-way", ["D"])
}

test "a tower that the lists forget is still warned of, though its antennas have neighbors" {
  tab = open_tab("/")
  paste_network(tab, with_towers("T-1,0,0,,T\nT-2,0,0,,T\nD,900,0,3,D"), "", pool: "0-9")
  expect tab.has_text(css(".panel .alert"), "No list links this tower to any other")
}

fn rows_on_one_tower(count: Size) -> Text {
  List.filled_by(count, id => "A{id},{id * 500},0,{id % 500},N/A").join("\n")
}

test "sixty antennas on a tower are accepted, and a sixty-first stops the paste" {
  tab = open_tab("/")
  paste_network(tab, with_towers(rows_on_one_tower(60)), "", pool: "0-9")
  expect tab.is_visible("60 antennas · 1,770 links")
  antennas = with_towers("{rows_on_one_tower(60)}\nB,0,900,1,B\nLast,0,500,1,n/a")
  enter_network(tab, antennas, "", pool: "0-9")
  expect tab.is_disabled("Use this network")
  expect tab.texts(css(".problems li")) == [
    "Line 63: The tower “n/a” has more than 60 antennas. If that name is a stand-in, leave its cells empty.",
  ]
}

test "a city on one tower is refused at once, with just that said" {
  tab = open_tab("/")
  enter_network(tab, with_towers(rows_on_one_tower(5000)), "A1: A4999", pool: "0-9")
  expect tab.is_disabled("Use this network") and tab.count(css(".problems li")) == 1
  expect tab.has_text(css(".problems"), "Line 62: The tower “N/A”")
}
