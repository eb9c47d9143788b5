import test_tabs { BrowserTab, css, open_blank_tab, open_tab }
import ./steps { badge, is_drawn_for, paste_network, pick }

with test_tabs

// Thirty by thirty towers, 500 m apart, with three antennas on each.
fn grid() -> Text {
  var table = "antenna,x,y,code,bearing,tower\n"
  for id in 0..2700 {
    (row, column, sector) = (id / 90, id / 3 % 30, id % 3)
    tower = "T{row}x{column}"
    table.add("{tower}-{sector},{column * 500},{row * 500},{id % 500},{sector * 120},{tower}\n")
  }

  table
}

fn select_and_show_all(tab: BrowserTab, name: Str) {
  tab.click("Find")
  tab.type(css("input[type=search]"), name)
  tab.click(css(".directory button", text: name))
  tab.click("Show all")
}

// Just these badges and this name are drawn, inside the frame and clear of what lies over it.
fn expect_readable(tab: BrowserTab, tower: Str, antennas: [Str]) {
  expect is_drawn_for(tab, ".selected-tower .antenna", antennas)
  expect tab.texts(css(".selected-tower .tower-name")) == [tower]
  frame = tab.bounding_box(css("#diagram"))
  covers = tab.bounding_boxes(css(".legend, .caption, .diagram button"))
  for box in tab.bounding_boxes(css(".selected-tower :is(circle, text)")) {
    expect frame.x <= box.x and box.x + box.width <= frame.x + frame.width
    expect frame.y <= box.y and box.y + box.height <= frame.y + frame.height
    expect not covers.any(cover => cover.overlaps(box))
  }

  words = tab.bounding_boxes(css(".selected-tower text"))
  expect words.all(box => words.count(other => other.overlaps(box)) == 1)
}

test "the selected tower can be read in a whole city, in its middle or at a corner" {
  set_time_limit(120s)
  tab = open_blank_tab()
  tab.resize(each(1280, 390), 800)
  tab.visit("/")
  paste_network(tab, grid(), "")
  for tower in ["T15x15", "T0x0", "T29x0", "T0x29"] {
    select_and_show_all(tab, "{tower}-0")
    expect_readable(tab, tower, ["{tower}-0", "{tower}-1", "{tower}-2"])
    expect tab.count(css(".antenna")) == 3
  }
}

// T stands on two masts, and U is at the spot of one.
const crowd = "name,x,y,code,tower\nU,0,0,1,U\nT-1,0,0,2,T\nT-2,200,0,3,T\nFar,40000,0,4,Far"

test "a selected tower has its own name and all its badges, though it has two masts or shares one" {
  tab = open_tab("/")
  paste_network(tab, crowd, "")
  select_and_show_all(tab, "T-1")
  expect_readable(tab, "T", ["U", "T-1", "T-2"])
  pick(tab, "T-2")
  expect tab.is_visible("Free codes for T-2")
}
