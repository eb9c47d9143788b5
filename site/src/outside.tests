// The page with a district whose lists name antennas over its border.
import test_tabs { BrowserTab, css, open_tab }
import ./views/steps {
  antennas_field, conflicts_listed, enter_network, exported_rows, is_drawn_for, lists_field,
  unknown_names, with_towers,
}

with test_tabs

const border_rows = "New,0,0,,New\nB,5000,0,1,B\nC,1000,0,2,C"

test "a code that would confuse a neighbor with no row is neither offered nor filled" {
  tab = open_tab("/")
  enter_network(tab, with_towers(border_rows), each("Far: New, B", "New: Far\nB: Far"), pool: "1-2")
  expect tab.is_disabled("Use this network")
  tab.click(unknown_names)
  tab.click("Use this network")
  expect tab.texts(css(".offer")) == ["2 also on C 1.00 km"]
  expect tab.texts(css(".panel .alert"))
    == ["Far is an outside neighbor, so its own code couldn't be checked."]
  expect tab.is_visible("0 neighbors, 1 outside neighbor, and 1 more within two hops")
  tab.click("Fill 1 blank")
  expect tab.texts(css(".verdict")) == ["No other known code within two hops is 2."]
  expect exported_rows(tab) == ["New,New,,2"]
}

const confusion_at_far =
  "Confusion. Far can't tell where to hand a call, since these neighbors of it share 7. 7 A 7 B"

fn open_chain() -> BrowserTab {
  tab = open_tab("/")
  antennas = with_towers("A,0,0,7,A\nB,5000,0,7,B\nC,9000,0,7,C")
  enter_network(tab, antennas, "A: Far\nfar: B\nFar: Yon\nYon: C", pool: "0-9")
  expect tab.texts(css(".summary"))
    == ["3 antennas, 0 with no code, 2 outside antennas, and 4 links."]
  tab.click("Keep 2 unknown names as outside antennas")
  tab.click("Use this network")
  tab
}

fn expect_chain(tab: BrowserTab) {
  expect tab.is_visible("3 antennas · 2 outside · 4 links")
  expect conflicts_listed(tab) == [confusion_at_far]
  expect is_drawn_for(tab, ".antenna", ["A", "B", "C"])
    and tab.attribute(css(".confusion-lines"), "d") == ""
  tab.click("Find")
  expect tab.texts(css(".directory tbody tr")) == ["A 7 Confusion", "B 7 Confusion", "C 7 Fine"]
}

test "a confusion at an outside antenna is listed, and lasts through a reload and Edit data" {
  set_time_limit(120s)
  tab = open_chain()
  expect_chain(tab)
  tab.reload()
  expect_chain(tab)
  tab.click("Edit data")
  expect tab.count(css(".problems")) == 0 and tab.count(unknown_names) == 0
  tab.click("Use this network")
  expect_chain(tab)
  expect tab.is_disabled("Undo")
}

test "an outside antenna that's given a row keeps its links, until that's undone" {
  set_time_limit(120s)
  tab = open_chain()
  tab.click("Edit data")
  tab.type(antennas_field, "{tab.value(antennas_field)}Far,2000,0,7,,Far")
  tab.click("Use this network")
  expect tab.is_visible("4 antennas · 1 outside · 4 links")
  expect conflicts_listed(tab) == [
    "Collision. These neighbors both have 7. 7 A 7 Far",
    "Collision. These neighbors both have 7. 7 B 7 Far",
    confusion_at_far,
    "Confusion. Yon can't tell where to hand a call, since these neighbors of it share 7. 7 C 7 Far",
  ]
  tab.click("Undo")
  expect_chain(tab)
}

test "outside antennas last through Add tower, and only a new name is asked about" {
  set_time_limit(120s)
  tab = open_chain()
  tab.click("Add tower")
  tab.press("enter")
  expect tab.count(unknown_names) == 0
  tab.type(lists_field, "A: Over\n{tab.value(lists_field)}")
  expect tab.texts(css(".problems li")) == ["Line 1: “Over” isn't among the antennas."]
  tab.click("Keep 1 unknown name as an outside antenna")
  tab.click("Use this network")
  expect tab.has_text(css(".top-bar"), "6 antennas · 3 outside · ")

  // The middle of the diagram is between A and B, so the new tower is their neighbor too.
  expect conflicts_listed(tab) == [confusion_at_far.replace("Far", "New-1"), confusion_at_far]
  tab.click("Find")
  tab.click(css(".directory button", text: "A"))
  expect tab.texts(css(".unchecked"))
    == ["Far, Over are outside neighbors, so their own codes couldn't be checked."]
}
