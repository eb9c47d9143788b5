// The page with lists that leave out the links within a tower.
import test_tabs { css, open_tab }
import ./views/steps { enter_district, exported_rows }

with test_tabs

test "a fill doesn't give a tower one code twice" {
  tab = open_tab("/")
  enter_district(tab, "T-1,0,0,,T\nT-2,0,0,,T\nT-3,0,0,,T\nD,900,0,0,D", "T-1: D", pool: "0-1")
  tab.click("Use this network")
  tab.click("Fill 3 blanks")
  expect exported_rows(tab) == ["T-1,T,,1"]
  expect tab.is_visible("No code is free for T-2, T-3.")
}

test "a code that would confuse another antenna on the tower isn't offered" {
  tab = open_tab("/")
  enter_district(tab, "T-1,0,0,1,T\nT-2,0,0,,T\nD,5000,0,2,D\nE,1000,0,3,E", "T-1: D", pool: "1-3")
  tab.click("Use this network")
  expect tab.texts(css(".offer")) == ["3 also on E 1.00 km"]
}
