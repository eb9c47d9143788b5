// The codes and distances here were worked out from the example's files, apart from this program.
import test_tabs { css, open_tab }
import ./steps { best_offer, codes_on, on_tower, pick, type_code }

with test_tabs

test "free codes are ranked by the distance to their nearest user" {
  tab = open_tab("/")
  expect tab.texts(css(".offer"))[..2]
    == ["13 also on Orchard-1 2.22 km", "17 also on Beacon-1 2.20 km"]
  expect tab.count(css(".offer")) == 5
  tab.click("Show all 16")
  expect tab.texts(css(".offer .code-tag")).join(" ")
    == "13 17 11 21 27 19 3 14 15 32 5 25 8 28 20 26"
  expect tab.texts(css(".offer")).last() == "26 also on Chapel-3 927 m"
}

test "a code that one antenna takes is no longer offered to its neighbor" {
  tab = open_tab("/")
  tab.click(best_offer)
  tab.click(best_offer)
  expect codes_on(tab, "Market") == ["13", "?", "?"]
  tab.click(on_tower("Market-2"))
  expect tab.texts(best_offer) == ["17 also on Beacon-1 2.20 km"]
}

test "filling a tower leaves alone the code that was chosen by hand" {
  tab = open_tab("/")
  type_code(tab, "8")
  tab.click("Fill 2 blanks")
  expect codes_on(tab, "Market") == ["8", "13", "17"]
}

test "a reserved code, or one that isn't in the pool, is refused with the reason" {
  tab = open_tab("/")
  type_code(tab, "33")
  expect tab.texts(css(".code-form p")) == ["33 is reserved."]
  for mistake in ["36", "", "-1", "1.5", "99999999999999999999"] {
    type_code(tab, mistake)
    expect tab.texts(css(".code-form p")) == ["Enter a whole number from 0 to 35."]
  }

  expect codes_on(tab, "Market") == ["?", "?", "?"]
}

test "a half-typed code doesn't follow the selection to another antenna" {
  tab = open_tab("/")
  tab.type("Another code", "1")
  tab.click(on_tower("Market-3"))
  expect tab.value("Another code") == ""
}

test "an antenna can go back to the code that it was pasted with" {
  tab = open_tab("/")
  tab.click(best_offer)
  tab.click("Clear")
  expect codes_on(tab, "Market") == ["?", "?", "?"]
  pick(tab, "Canal-1")
  type_code(tab, "30")
  expect codes_on(tab, "Canal") == ["30", "10", "7"]
  tab.click("Back to 23")
  expect codes_on(tab, "Canal") == ["23", "10", "7"]
}

test "the suggestions stay where they are when one is taken" {
  tab = open_tab("/")
  pick(tab, "Dairy-2")
  before = tab.bounding_box(best_offer)
  tab.click(best_offer)
  expect tab.bounding_box(best_offer) == before
}

test "the board says why each code is or isn't free, and assigns one at a click" {
  tab = open_tab("/")
  expect tab.texts(css(".board .is-on_neighbor")) == ["7", "24", "29"]
  expect tab.texts(css(".tally li"))
    == ["Free 16", "On a neighbor 3", "Two hops away 11", "Reserved 6"]
  expect tab.is_disabled("Code 33: Reserved")
  tab.click("Code 28: Free")
  expect codes_on(tab, "Market") == ["28", "?", "?"]
}

test "each bar's length is its distance, as a share of the farthest" {
  tab = open_tab("/")
  tab.click("Show all 16")
  bars = tab.bounding_boxes(css(".offer .bar"))
  expect (bars[15].width / bars[0].width).is_near(927.0 / 2215.0, 0.01)
}
