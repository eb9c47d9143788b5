import test_tabs { css, open_tab }
import ./steps { best_offer, is_drawn_for, on_tower }

with test_tabs

const search = css("input[type=search]")

test "each antenna is listed with its code and its state" {
  tab = open_tab("/")
  tab.click(best_offer)
  tab.click("Find")
  tab.type(search, "mar")
  expect tab.texts(css(".directory tbody tr")) == [
    "Market-1 13 Changed",
    "Market-2 ? Needs a code",
    "Market-3 ? Needs a code",
    "Marsh-1 32 Fine",
    "Marsh-2 27 Collision",
    "Marsh-3 21 Can't hand over",
  ]
}

test "picking an antenna that's out of view brings it onto the diagram" {
  tab = open_tab("/")
  tab.click("Zoom in")
  tab.click("Zoom in")
  expect tab.count(css(".antenna[data-antenna='Elm-2']")) == 0
  tab.click("Find")
  tab.type(search, "elm")
  tab.click("Elm-2")
  expect is_drawn_for(tab, ".antenna.selected", ["Elm-2"])
    and tab.is_visible("Free codes for Elm-2")
}

test "picking the antenna that's already selected brings it back into view" {
  tab = open_tab("/")
  tab.click("Zoom in")
  for _ in 0..9 { tab.press_in(css("#diagram"), "left") }
  expect tab.count(css(".antenna.selected")) == 0
  tab.click(on_tower("Market-1"))
  expect is_drawn_for(tab, ".antenna.selected", ["Market-1"])
}

test "Escape closes the filter's list" {
  tab = open_tab("/")
  tab.click("Find")
  tab.click(css(".filters button"))
  expect tab.count(css(".filters :popover-open")) == 1
  tab.press("escape")
  expect tab.count(css(".filters :popover-open")) == 0
}
