// The page with neighbors that come as a table of handovers.
import test_tabs { css, open_tab }
import ./views/steps { conflicts_listed, enter_district }

with test_tabs

// These names are also row numbers and counts.
const numbered_rows = "1,0,0,5,A\n2,1000,0,6,B\n3,9000,0,5,C"

test "a table's other columns are named as unused, and make no link" {
  (table, unused, written) = each(
    ("ID,Source,Target\n1,2,3", "ID", "2: 3\n"),
    ("Source,Target,Attempts\n1,2,3", "Attempts", "1: 2\n"),
  )
  tab = open_tab("/")
  enter_district(tab, numbered_rows, table)
  expect tab.texts(css(".summary strong")) == ["3 antennas, 0 with no code, and 1 link."]
  expect tab.is_visible("These columns of the neighbor lists aren't used: {unused}.")
  expect tab.count(css(".problems")) == 0
  tab.click("Use this network")
  expect conflicts_listed(tab).is_empty()
  tab.click("Edit data")
  expect tab.value(css("textarea[aria-label='Neighbor lists']")) == written
}

test "a row that goes beyond the last heading stops the paste" {
  tab = open_tab("/")
  enter_district(tab, numbered_rows, "Source,Target,Attempts\n1,2,3\n2,3,40,1")
  expect tab.texts(css(".problems li")) == ["Line 3: This row goes beyond the last heading."]
  expect tab.is_disabled("Use this network") and tab.count(css("dialog input[type=checkbox]")) == 0
}

test "several columns of neighbors are still read as lists" {
  tab = open_tab("/")
  enter_district(tab, numbered_rows, "Cell,Neighbor 1,Neighbor 2\n2,1,3")
  tab.click("Use this network")
  expect tab.is_visible("3 antennas · 2 links")
  expect conflicts_listed(tab) == [
    "Confusion. 2 can't tell where to hand a call, since these neighbors of it share 5. 5 1 5 3",
  ]
}
