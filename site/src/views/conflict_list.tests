import test_tabs { BrowserTab, css, open_tab }
import ./steps { badge, best_offer, is_drawn_for, pick, type_code }

with test_tabs

// Whether the path of this class has a stroke that ends at the antenna's badge.
fn has_line_to(tab: BrowserTab, class: Str, name: Str) -> Bool {
  (frame, box) = (tab.bounding_box(css("#diagram")), tab.bounding_box(badge(name)))
  strokes = tab.attribute(css(class), "d") else ""
  strokes.split('M').list().any(stroke => {
    [.., x, y] = stroke.words().list() else return false
    (x.to_float() else 0.0).is_near(box.x + box.width / 2.0 - frame.x, 1.0)
      and (y.to_float() else 0.0).is_near(box.y + box.height / 2.0 - frame.y, 1.0)
  })
}

test "the example's conflicts are listed and drawn, though Heath-3 doesn't list Quarry-1" {
  tab = open_tab("/")
  tab.click("Conflicts 3")
  expect tab.texts(css(".conflict")) == [
    "Collision. These neighbors both have 27. 27 Dairy-2 27 Marsh-2",
    "Confusion. Heath-3 can't tell where to hand a call, since these neighbors of it share 20. 20 Quarry-1 20 Heath-1",
    "Confusion. Marsh-3 can't tell where to hand a call, since these neighbors of it share 27. 27 Dairy-2 27 Marsh-2",
  ]
  expect is_drawn_for(tab, ".colliding", ["Dairy-2", "Marsh-2"])
  expect is_drawn_for(tab, ".confusing", ["Quarry-1", "Heath-1"])
  expect is_drawn_for(tab, ".confused", ["Heath-3", "Marsh-3"])
  expect has_line_to(tab, ".collision-lines", "Marsh-2")
    and has_line_to(tab, ".confusion-lines", "Quarry-1")
  expect not has_line_to(tab, ".collision-lines", "Quarry-1")
}

test "an antenna whose neighbors share a code is marked until one of them is recoded" {
  tab = open_tab("/")
  pick(tab, "Heath-3")
  expect tab.texts(css(".verdict")) == ["Two of its neighbors share a code."]
  tab.click(best_offer)
  expect is_drawn_for(tab, ".confused", ["Heath-3", "Marsh-3"])

  // Heath-3's own new code isn't in the conflict, so the export has nothing to say against it.
  tab.click("Export 1")
  expect tab.texts(css(".alert")) == ["3 antennas have no code yet, and won't be exported."]
  pick(tab, "Quarry-1")
  tab.click(best_offer)
  expect is_drawn_for(tab, ".confused", ["Marsh-3"])
}

test "taking suggestions clears every conflict" {
  tab = open_tab("/")
  tab.click("Conflicts 3")
  tab.click("Select Heath-1")
  tab.click(best_offer)
  pick(tab, "Dairy-2")
  expect tab.count(css(".conflict")) == 2 and tab.is_visible("Code 27 is part of 2 conflicts.")
  tab.click(best_offer)
  tab.click("Conflicts 0")
  expect tab.is_visible("No neighbors share a code, and no antenna has two neighbors that do.")
  expect tab.is_visible("3 antennas have no code yet.")
  expect is_drawn_for(tab, ".changed", ["Heath-1", "Dairy-2"])
}

test "a typed code is flagged if a neighbor has it, or a neighbor's neighbor" {
  tab = open_tab("/")
  type_code(tab, "7")
  expect tab.texts(css(".collision"))
    == ["Collision. These neighbors both have 7. 7 Market-1 7 Canal-3"]
  type_code(tab, "18")
  expect tab.count(css(".collision")) == 0
  expect tab.has_text(css(".conflicts"), "Market-3 can't tell where to hand a call")
  type_code(tab, "13")
  expect tab.is_visible("No other antenna within two hops has 13.")
    and tab.is_visible("Conflicts 3")
}

test "links that only one end lists are pointed out" {
  tab = open_tab("/")
  expect tab.is_visible("5 neighbors, and 12 more within two hops")
  expect tab.is_visible(
    "Listed in only one direction, and checked in both: College-3, Canal-3, Arcade-1."
  )
  expect is_drawn_for(tab, ".one-way", ["College-3", "Canal-3", "Arcade-1"])
}
