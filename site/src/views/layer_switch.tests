import test_tabs { BrowserTab, css, open_tab }
import ./steps {
  is_drawn_for, layer_buttons, on_tower, paste_network, pick, show_layer, shown_layer, with_layers,
  with_sectors,
}

with test_tabs

// V can't tell A8 from B8, and C18 collides with A18.
const rows = """
  A8,0,0,7,A,L800
  A18,0,0,3,A,L1800
  B8,2000,0,7,B,L800
  C18,0,1000,3,C,L1800
  V,1000,1000,7,V,L2600
  """

fn open_layers() -> BrowserTab {
  tab = open_tab("/")
  paste_network(tab, with_layers(rows), "V: A8, B8\nC18: A18", pool: "0-9")
  tab
}

// The shapes in the path of this class.
fn strokes(tab: BrowserTab, class: Str) -> List<Text> {
  path = tab.attribute(css(class), "d") else ""
  path.split('M').list()[1..].map(stroke => "{stroke}")
}

fn placement(tab: BrowserTab) -> Text {
  tab.attribute(css(".ground"), "transform") else panic("the ground is always placed")
}

test "a layer has its own badges, patches and conflict lines, and every tower has a dot" {
  tab = open_layers()
  expect tab.texts(layer_buttons) == ["L800 1", "L1800 1", "L2600 0"]
  expected: List<(Str, List<Str>, Int, Int)> = [
    ("L800", ["A8", "B8"], 2, 0),
    ("L1800", ["A18", "C18"], 0, 1),
    ("L2600", ["V"], 2, 0),
  ]
  for (layer, antennas, confusion_lines, collision_lines) in expected {
    show_layer(tab, layer)
    expect is_drawn_for(tab, ".antenna", antennas)
    expect strokes(tab, ".patches").size == antennas.size
    expect strokes(tab, ".confusion-lines").size == confusion_lines
    expect strokes(tab, ".collision-lines").size == collision_lines
    expect Set.of(strokes(tab, ".dots")).size == 4
  }
}

test "a switch keeps the place and the zoom, and clears a selection on another layer" {
  tab = open_layers()
  pick(tab, "A8")
  if each(false, true) {
    tab.click("Zoom in")
    tab.press_in(css("#diagram"), "left")
  }

  before = placement(tab)
  show_layer(tab, "L800")
  expect tab.is_visible("Free codes for A8") and placement(tab) == before
  show_layer(tab, "L2600")
  expect not tab.is_visible("Free codes for A8") and placement(tab) == before
}

test "selecting shows the antenna's layer, which stays once nothing is selected" {
  tab = open_layers()
  pick(tab, "A8")
  tab.click(on_tower("A18"))
  expect tab.texts(shown_layer) == ["L1800 1"] and is_drawn_for(tab, ".selected", ["A18"])
  expect is_drawn_for(tab, ".one-hop", ["C18"]) and tab.count(css(".two-hops")) == 0
  tab.point_at(css("#diagram"), 3.0, 100.0)
  tab.pointer_down()
  tab.pointer_up()
  expect tab.texts(shown_layer) == ["L1800 1"] and tab.count(css(".selected")) == 0
}

test "a link to another layer ends at that antenna's tower" {
  tab = open_layers()
  pick(tab, "A8")
  link = tab.bounding_box(css(".link-line[data-antenna='V']"))
  show_layer(tab, "L2600")
  pole = tab.bounding_box(css(".pole"))
  expect (link.x + link.width).is_near(pole.x + pole.width / 2.0, 1.5)
  expect link.y.is_near(pole.y + pole.height / 2.0, 1.5)
}

test "when the shown layer goes, the first is shown, and with no layers there's no switch" {
  tab = open_layers()
  paste_network(tab, with_layers("X,0,0,1,X,n78"), "", pool: "0-9")
  expect tab.texts(shown_layer) == ["n78 0"]
  tab.click("Undo")
  expect tab.texts(shown_layer) == ["L800 1"]
  tab.click("Undo")
  expect tab.count(layer_buttons) == 0 and tab.count(css(".antenna")) == 69
}

test "going to an antenna that needs a code shows its layer, and its best codes or all of them" {
  tab = open_tab("/")
  antennas = with_sectors("A8,0,0,1,0,A,L800\nN8,1000,0,,0,N,L800\nB18,3000,0,2,0,B,L1800")
  paste_network(tab, antennas, "N8: A8", pool: "0-9")
  show_layer(tab, "L1800")
  expect tab.count(css(".antenna.selected")) == 0
  tab.click("Go to an antenna that needs a code")
  expect is_drawn_for(tab, ".antenna.selected", ["N8"]) and tab.texts(shown_layer) == ["L800 0"]
  tab.click("Show all 9")
  expect tab.texts(css(".offer .code-tag")).join(" ") == "0 2 3 4 5 6 7 8 9"
  tab.click("Show the best 5")
  expect tab.texts(css(".offer .code-tag")).join(" ") == "0 2 3 4 5"
}
