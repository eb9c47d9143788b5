// The page with a district whose lists name antennas over its border.
import test_tabs { css, open_tab }
import ./views/steps { enter_district, exported_rows, unknown_names }

with test_tabs

const border_rows = "New,0,0,,New\nB,5000,0,1,B\nC,1000,0,2,C"

test "a code that would confuse a neighbor with no row is neither offered nor filled" {
  tab = open_tab("/")
  enter_district(tab, border_rows, each("Far: New, B", "New: Far\nB: Far"), pool: "1-2")
  expect tab.is_disabled("Use this network")
  tab.click(unknown_names)
  tab.click("Use this network")
  expect tab.texts(css(".offer")) == ["2 also on C 1.00 km"]
  tab.click("Fill 1 blank")
  expect exported_rows(tab) == ["New,New,,2"]
}
