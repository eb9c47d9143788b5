// Steps and questions that the page's tests share.
import test_tabs { BoundingBox, BrowserTab, css, open_blank_tab }
import ../diagram/geometry { Point }

// Opens the page in a window that has this size from the start.
pub fn open_sized(width: Int, height: Int) -> BrowserTab {
  tab = open_blank_tab()
  tab.resize(width, height)
  tab.visit("/")
  tab
}

// Opens the page in a browser that has this text as its save.
pub fn open_save(save: Str) -> BrowserTab {
  tab = open_blank_tab()
  tab.store(:local, "plan", save)
  tab.visit("/")
  tab
}

pub fn show_pane(tab: BrowserTab, pane: Str) { tab.click(css("aside [role=tab]", showing: pane)) }

// Selects an antenna under Find, which has to be searched if it's too long to draw every row.
pub fn select(tab: BrowserTab, name: Str) {
  show_pane(tab, "Find")
  button = css(".directory button", text: name)
  if tab.count(button) == 0 { tab.type(css("input[type=search]"), name) }
  tab.click(button)
}

pub fn middle_of(box: BoundingBox) -> Point {
  Point { x: box.x + box.width / 2.0, y: box.y + box.height / 2.0 }
}

// Moves the pointer to a point of the window that's over the diagram.
pub fn point_at_diagram(tab: BrowserTab, point: Point) {
  frame = tab.bounding_box(css("#diagram"))
  tab.point_at(css("#diagram"), point.x - frame.x, point.y - frame.y)
}

pub fn badge(name: Str) -> Text { css(".antenna[data-antenna='{name}'] circle") }

// Clicks the diagram where the antenna's badge is.
pub fn pick(tab: BrowserTab, name: Str) {
  point_at_diagram(tab, middle_of(tab.bounding_box(badge(name))))
  tab.pointer_down()
  tab.pointer_up()
}

// Whether the diagram's shapes of this kind belong to just these antennas.
pub fn is_drawn_for(tab: BrowserTab, selector: Str, names: [Str]) -> Bool {
  tab.count(css(selector)) == names.size
    and names.all(name => tab.count(css("{selector}[data-antenna='{name}']")) == 1)
}

// The codes that the diagram shows on a tower.
pub fn codes_on(tab: BrowserTab, tower: Str) -> List<Text> {
  tab.texts(css(".antenna[data-antenna^='{tower}'] text"))
}

pub fn type_code(tab: BrowserTab, code: Str) {
  tab.type("Another code", code)
  tab.press("enter")
}

pub const best_offer = css(".ranking li:first-child .offer")

// The panel's button for one of the selected tower's antennas.
pub fn on_tower(name: Str) -> Text { css(".tower [aria-label='Select {name}']") }

// Downloads the export, and returns its rows without the header.
pub fn exported_rows(tab: BrowserTab) -> List<Text> {
  show_pane(tab, "Export")
  tab.click("Download CSV")
  file = tab.downloads().last() else panic("nothing was downloaded")
  file.text().lines()[1..].map(line => "{line.trim()}")
}

pub const antennas_field = css("textarea[aria-label='Antennas']")
pub const lists_field = css("textarea[aria-label='Neighbor lists']")

// Fills in the open dialog's two texts, in place of what they had.
pub fn enter_lists(tab: BrowserTab, antennas: Str, neighbors: Str) {
  for (field, text) in [(antennas_field, antennas), (lists_field, neighbors)] {
    tab.type(field, "")
    tab.paste(field, text)
  }
}

// Opens the dialog and fills it in. A field that's given nothing stays as the dialog has it.
pub fn enter_network(
  tab: BrowserTab,
  antennas: Str,
  neighbors: Str,
  pool: Str? = none,
  reserved: Str? = none,
) {
  tab.click("Paste network")
  enter_lists(tab, antennas, neighbors)
  if pool is some(range) { tab.type("Pool of codes", range) }
  if reserved is some(codes) { tab.type("Reserved codes", codes) }
}

// The same, and then uses the network.
pub fn paste_network(
  tab: BrowserTab,
  antennas: Str,
  neighbors: Str,
  pool: Str? = none,
  reserved: Str? = none,
) {
  enter_network(tab, antennas, neighbors, pool: pool, reserved: reserved)
  tab.click("Use this network")
}

// Three antennas with codes, and N, which needs one.
pub const new_tower_rows = "antenna,x,y,code\nA,0,0,0\nB,1000,0,1\nC,2000,0,2\nN,500,500,"

// These put a header over some rows.
pub fn with_towers(rows: Str) -> Text { "antenna,x,y,code,tower\n{rows}" }
pub fn with_layers(rows: Str) -> Text { "antenna,x,y,code,tower,layer\n{rows}" }
pub fn with_sectors(rows: Str) -> Text { "antenna,x,y,code,bearing,tower,layer\n{rows}" }

// The dialog's question about names that aren't among the antennas.
pub const unknown_names = css("dialog label", showing: "unknown name")

pub fn conflicts_listed(tab: BrowserTab) -> List<Text> {
  show_pane(tab, "Conflicts")
  tab.texts(css(".conflict"))
}

pub const layer_buttons = css(".layer-switch button")
pub const shown_layer = css(".layer-switch [aria-pressed=true]")

pub fn show_layer(tab: BrowserTab, name: Str) {
  tab.click(css(".layer-switch [aria-label^='{name},']"))
}
