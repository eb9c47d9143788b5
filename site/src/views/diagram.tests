import test_tabs { css, open_tab }
import ./steps { badge, best_offer, is_drawn_for, middle_of, pick, type_code }

with test_tabs

test "the page opens on the new tower, with its neighbors and theirs shaded" {
  tab = open_tab("/")
  expect is_drawn_for(tab, ".antenna.blank", ["Market-1", "Market-2", "Market-3"])
  expect is_drawn_for(tab, ".antenna.selected", ["Market-1"])
  expect is_drawn_for(tab, ".one-hop", ["College-3", "Market-2", "Market-3", "Canal-3", "Arcade-1"])
  expect tab.count(css(".two-hops")) == 12
  expect tab.texts(css(".antenna[data-antenna^='Canal'] text")) == ["23", "10", "7"]
}

test "a click selects an antenna, and one on bare ground selects nothing" {
  tab = open_tab("/")
  pick(tab, "Weir-2")
  expect is_drawn_for(tab, ".antenna.selected", ["Weir-2"])
  tab.point_at(css("#diagram"), 5.0, 200.0)
  tab.pointer_down()
  tab.pointer_up()
  expect tab.count(css(".antenna.selected")) == 0 and tab.count(css(".one-hop")) == 0
}

test "a drag pans without selecting, and Show all undoes it" {
  tab = open_tab("/")
  before = tab.bounding_box(badge("Weir-2"))
  tab.point_at(css("#diagram"), 300.0, 300.0)
  tab.pointer_down()
  tab.point_at(css("#diagram"), 360.0, 300.0)
  tab.pointer_up()
  expect tab.bounding_box(badge("Weir-2")).x.is_near(before.x + 60.0, 0.1)
  expect is_drawn_for(tab, ".antenna.selected", ["Market-1"])
  tab.click("Show all")
  expect tab.bounding_box(badge("Weir-2")) == before
}

test "a touch that's interrupted selects nothing, and the next tap still works" {
  tab = open_tab("/")
  tab.finger_down(css("#diagram"), 300.0, 300.0)
  tab.cancel_touch()
  expect is_drawn_for(tab, ".antenna.selected", ["Market-1"])
  pick(tab, "Elm-1")
  expect is_drawn_for(tab, ".antenna.selected", ["Elm-1"])
}

test "pointing at a suggestion shows who else has it, and a ring out to the nearest" {
  tab = open_tab("/")
  tab.hover(best_offer)
  expect tab.texts(css(".caption")) == ["Code 13 is next used 2.22 km away, on Orchard-1"]
  expect is_drawn_for(tab, ".antenna.same-code", ["Orchard-1", "Weir-1"])

  market = tab.bounding_box(css(".mast:has([data-antenna='Market-1']) .pole"))
  orchard = tab.bounding_box(css(".mast:has([data-antenna='Orchard-1']) .pole"))
  radius = tab.attribute(css(".reuse circle"), "r")?.to_float() else 0.0
  expect radius.is_near((orchard.x - market.x).hypot(orchard.y - market.y), 0.5)

  tab.hover(css("h1"))
  expect tab.count(css(".caption")) == 0 and tab.count(css(".reuse")) == 0
  type_code(tab, "26")
  expect tab.texts(css(".caption")) == ["Code 26 is next used 927 m away, on Chapel-3"]
}

test "a badge, its patch and a link to it are where the antenna faces" {
  tab = open_tab("/")

  // Canal-3's bearing is 250 degrees, which is a little south of west.
  pole = middle_of(tab.bounding_box(css(".mast:has([data-antenna='Canal-3']) .pole")))
  tip = middle_of(tab.bounding_box(badge("Canal-3")))
  expect ((pole.x - tip.x) / (tip.y - pole.y)).is_near(2.75, 0.05) and tip.x < pole.x
  expect tab.bounding_box(css(".one-hop[data-antenna='Canal-3']"))
    .overlaps(tab.bounding_box(badge("Canal-3")))

  link = middle_of(tab.bounding_box(css(".link-line[data-antenna='Canal-3']")))
  expect link.distance_to(middle_of(tab.bounding_box(badge("Market-1"))).toward(tip, 0.5)) < 1.0
}
