// Steps and questions that the page's tests share.
import test_tabs { BrowserTab, css }

pub fn badge(name: Str) -> Text { css(".antenna[data-antenna='{name}'] circle") }

// Clicks the diagram where the antenna's badge is.
pub fn pick(tab: BrowserTab, name: Str) {
  (frame, box) = (tab.bounding_box(css("#diagram")), tab.bounding_box(badge(name)))
  tab.point_at(
    css("#diagram"),
    box.x + box.width / 2.0 - frame.x,
    box.y + box.height / 2.0 - frame.y,
  )
  tab.pointer_down()
  tab.pointer_up()
}

// Whether the diagram's shapes of this kind belong to just these antennas.
pub fn is_drawn_for(tab: BrowserTab, selector: Str, names: [Str]) -> Bool {
  tab.count(css(selector)) == names.size
    and names.all(name => tab.count(css("{selector}[data-antenna='{name}']")) == 1)
}

// The codes that the diagram shows on a tower.
pub fn codes_on(tab: BrowserTab, tower: Str) -> List<Text> {
  tab.texts(css(".antenna[data-antenna^='{tower}'] text"))
}

pub fn type_code(tab: BrowserTab, code: Str) {
  tab.type("Another code", code)
  tab.press("enter")
}

pub const best_offer = css(".ranking li:first-child .offer")

// The panel's button for one of the selected tower's antennas.
pub fn on_tower(name: Str) -> Text { css(".tower [aria-label='Select {name}']") }

// Downloads the export, and returns its rows without the header.
pub fn exported_rows(tab: BrowserTab) -> List<Text> {
  tab.click(css("aside [role=tab]", showing: "Export"))
  tab.click("Download CSV")
  file = tab.downloads().last() else panic("nothing was downloaded")
  file.text().lines()[1..].map(line => "{line.trim()}")
}

// Fills in the open dialog's two lists, in place of what they had.
pub fn enter_lists(tab: BrowserTab, antennas: Str, neighbors: Str) {
  for (label, text) in [("Antennas", antennas), ("Neighbor lists", neighbors)] {
    field = css("textarea[aria-label='{label}']")
    tab.type(field, "")
    tab.paste(field, text)
  }
}

pub fn enter_network(tab: BrowserTab, antennas: Str, neighbors: Str, pool: Str) {
  tab.click("Paste network")
  enter_lists(tab, antennas, neighbors)
  tab.type("Pool of codes", pool)
}

pub fn paste_network(tab: BrowserTab, antennas: Str, neighbors: Str, pool: Str = "0-503") {
  enter_network(tab, antennas, neighbors, pool)
  tab.click("Use this network")
}

// The dialog's question about names that aren't among the antennas.
pub const unknown_names = css("dialog label", showing: "unknown name")

// Opens the dialog, and enters rows that have a name, x, y, a code and a tower.
pub fn enter_district(tab: BrowserTab, rows: Str, neighbors: Str, pool: Str = "0-9") {
  tab.click("Paste network")
  enter_lists(tab, "antenna,x,y,code,tower\n{rows}", neighbors)
  tab.type("Pool of codes", pool)
}

pub fn conflicts_listed(tab: BrowserTab) -> List<Text> {
  tab.click(css("aside [role=tab]", showing: "Conflicts"))
  tab.texts(css(".conflict"))
}

// Like `enter_district`, for rows that end with a layer.
pub fn enter_layers(tab: BrowserTab, rows: Str, neighbors: Str, pool: Str = "0-9") {
  tab.click("Paste network")
  enter_lists(tab, "antenna,x,y,code,tower,layer\n{rows}", neighbors)
  tab.type("Pool of codes", pool)
}

pub fn paste_layers(tab: BrowserTab, rows: Str, neighbors: Str, pool: Str = "0-9") {
  enter_layers(tab, rows, neighbors, pool: pool)
  tab.click("Use this network")
}

pub const layer_buttons = css(".layer-switch button")
pub const shown_layer = css(".layer-switch [aria-pressed=true]")

pub fn show_layer(tab: BrowserTab, name: Str) {
  tab.click(css(".layer-switch [aria-label^='{name},']"))
}
