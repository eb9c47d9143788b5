import test_tabs { BrowserTab, css, open_tab }
import ../diagram/geometry { Point }
import ./steps {
  badge, is_drawn_for, middle_of, open_sized, paste_network, pick, point_at_diagram, select,
}

with test_tabs

// Thirty by thirty towers, 500 m apart, with three antennas on each.
fn grid() -> Text {
  var table = "antenna,x,y,code,bearing,tower\n"
  for id in 0..2700 {
    (row, column, sector) = (id / 90, id / 3 % 30, id % 3)
    tower = "T{row}x{column}"
    table.add("{tower}-{sector},{column * 500},{row * 500},{id % 500},{sector * 120},{tower}\n")
  }

  table
}

fn select_and_show_all(tab: BrowserTab, name: Str) {
  select(tab, name)
  tab.click("Show all")
}

// Just these badges and this name are drawn, inside the frame and clear of what lies over it.
fn expect_readable(tab: BrowserTab, tower: Str, antennas: [Str]) {
  expect is_drawn_for(tab, ".selected-tower .antenna", antennas)
  expect tab.texts(css(".selected-tower .tower-name")) == [tower]
  frame = tab.bounding_box(css("#diagram"))
  covers = tab.bounding_boxes(css(".legend, .caption, .diagram button"))
  for box in tab.bounding_boxes(css(".selected-tower :is(circle, text)")) {
    expect frame.x <= box.x and box.x + box.width <= frame.x + frame.width
    expect frame.y <= box.y and box.y + box.height <= frame.y + frame.height
    expect not covers.any(cover => cover.overlaps(box))
  }

  words = tab.bounding_boxes(css(".selected-tower text"))
  expect words.all(box => words.count(other => other.overlaps(box)) == 1)
}

test "the selected tower can be read in a whole city, in its middle or at a corner" {
  set_time_limit(120s)
  tab = open_sized(each(1280, 390), 800)
  paste_network(tab, grid(), "")
  for tower in ["T15x15", "T0x0", "T29x0", "T0x29"] {
    select_and_show_all(tab, "{tower}-0")
    expect_readable(tab, tower, ["{tower}-0", "{tower}-1", "{tower}-2"])
    expect tab.count(css(".antenna")) == 3
  }
}

// T stands on two masts, and U is at the spot of one.
const crowd = "name,x,y,code,tower\nU,0,0,1,U\nT-1,0,0,2,T\nT-2,200,0,3,T\nFar,40000,0,4,Far"

test "a selected tower has its own name and all its badges, though it has two masts or shares one" {
  tab = open_tab("/")
  paste_network(tab, crowd, "")
  select_and_show_all(tab, "T-1")
  expect_readable(tab, "T", ["U", "T-1", "T-2"])
  pick(tab, "T-2")
  expect tab.is_visible("Free codes for T-2")
}

// A badge is 24 pixels wide.
fn overlapping_pairs(tab: BrowserTab) -> Int {
  if tab.count(css(".antenna")) == 0 { return 0 }
  centers = tab.bounding_boxes(css(".antenna circle")).map(middle_of)
  (centers.sum(a => centers.count(b => a.distance_to(b) < 24.0)) - centers.size) / 2
}

const facing_towers = "antenna,x,y,code,bearing,tower\nA-1,0,0,1,50,A\nA-2,0,0,2,90,A\nB-1,1000,0,3,270,B\nB-2,1000,0,4,310,B\nC,6000,0,2,0,C"

test "two towers that face each other are dots until there's room, and then each badge takes its click" {
  set_time_limit(120s)
  tab = open_sized(1440, 900)
  paste_network(tab, facing_towers, "A-2: C")
  expect overlapping_pairs(tab) == 0 and is_drawn_for(tab, ".antenna", ["C"])
  select(tab, "B-1")
  expect overlapping_pairs(tab) == 0
  for name in ["A-1", "A-2", "B-1", "B-2"] {
    pick(tab, name)
    expect is_drawn_for(tab, ".antenna.selected", [name])
  }
}

// Ten by ten towers, 1 km apart, with this many antennas on each of three bearings.
fn town(on_a_bearing: Size, code: Str = "1") -> Text {
  var table = "antenna,x,y,code,bearing,tower\n"
  for tower in 0..100 {
    for id in 0..3 * on_a_bearing {
      table.add(
        "T{tower}-{id},{tower % 10 * 1000},{tower / 10 * -1000},{code},{id % 3 * 120},T{tower}\n"
      )
    }
  }

  table
}

test "towers of nine antennas aren't a heap of badges" {
  set_time_limit(120s)
  tab = open_sized(1440, 900)
  paste_network(tab, town(3), "")
  expect overlapping_pairs(tab) == 0
  select_and_show_all(tab, "T55-0")
  expect overlapping_pairs(tab) == 0 and tab.count(css(".selected-tower .antenna")) == 9
}

test "the example and towers of three antennas open with all their badges, one selected or none" {
  set_time_limit(120s)
  tab = open_sized(1440, 900)
  expect tab.count(css(".antenna")) == 69 and overlapping_pairs(tab) == 0
  paste_network(tab, town(1, code: each("1", "")), "")
  expect tab.count(css(".antenna")) == 300 and overlapping_pairs(tab) == 0
}

fn drag_badge(tab: BrowserTab, name: Str, to: Point) {
  point_at_diagram(tab, middle_of(tab.bounding_box(badge(name))))
  tab.pointer_down()
  point_at_diagram(tab, to)
  tab.pointer_up()
}

test "a selected tower's badge takes its click, though it's drawn over a button" {
  tab = open_sized(1440, 900)
  drag_badge(tab, "Market-2", middle_of(tab.bounding_box("Zoom in")))
  pick(tab, "Market-2")
  expect is_drawn_for(tab, ".antenna.selected", ["Market-2"])
}

test "a large tower that's selected at the diagram's edge is brought into view" {
  set_time_limit(120s)
  tab = open_sized(1440, 900)
  paste_network(tab, town(4), "")
  select(tab, "T55-0")
  frame = tab.bounding_box(css("#diagram"))
  pole = middle_of(tab.bounding_box(css(".selected-tower .pole")))
  from = middle_of(tab.bounding_box(badge("T55-0")))
  drag_badge(tab, "T55-0", Point { x: from.x, y: from.y - pole.y + frame.y + frame.height - 53.0 })
  select(tab, "T55-1")
  expect_readable(tab, "T55", List.filled_by(12, id => "T55-{id}").map(name => name[..]))
}

// L's name reaches under the lower badges of those on either side, which stand a little lower.
fn long_named(name: Str) -> Text {
  "antenna,x,y,code,bearing,tower\nW,-1000,-200,1,180,W\nE,1000,-200,2,180,E\nL,0,0,3,180,{name}\nFar,5000,0,4,0,Far"
}

test "the selected tower's name hides no badge's code" {
  tab = open_sized(1440, 900)
  paste_network(
    tab,
    long_named(each("Water tower by the old mill on the ring road", "WWWWWWWWWWWWWWWWWW")),
    "",
  )
  select_and_show_all(tab, "L")
  name = tab.bounding_box(css(".selected-tower .tower-name"))
  expect not tab.bounding_boxes(css(".antenna text")).any(code => code.overlaps(name))
  expect tab.count(badge("Far")) == 1
}

test "the other towers' names are painted before any badge, so they lie under them" {
  tab = open_sized(1440, 900)
  paste_network(tab, long_named("Water tower by the old mill on the ring road"), "")
  expect tab.texts(css("#diagram text"))[4..] == ["1", "2", "3", "4"]
}
