// The page with a whole city in it.
import test_tabs { css, open_tab }
import ./views/steps {
  best_offer, exported_rows, layer_buttons, on_tower, paste_network, type_code,
}

with test_tabs

const side = 32

// Three antennas on each tower of a grid. Each lists its own tower and those to the east and south.
// The codes repeat every ten towers, so none conflict, and the tower at (15, 15) is new.
fn city() -> (Text, Text) {
  var antennas = "antenna,x,y,code,bearing,tower\n", lists = ""
  for row in 0..side {
    for column in 0..side {
      tower = "T{row}x{column}"
      around = [(row, column), (row, column + 1), (row + 1, column)].filter(
        ((r, c)) => r < side and c < side
      )
      names = around.flat_map(((r, c)) => [0, 1, 2].map(sector => "T{r}x{c}-{sector}")).join(", ")
      for sector in 0..3 {
        code = if row == 15 and column == 15 {
          ""
        } else {
          "{row % 10 * 30 + column % 10 * 3 + sector}"
        }

        antennas.add("{tower}-{sector},{column * 500},{row * -500},{code},{sector * 120},{tower}\n")
        lists.add("{tower}-{sector}: {names}\n")
      }
    }
  }

  (antennas, lists)
}

test "a tower is planned among three thousand antennas" {
  set_time_limit(120s)
  (antennas, lists) = city()
  tab = open_tab("/")
  paste_network(tab, antennas, lists, pool: "0-299")
  expect tab.is_visible("Conflicts 0") and tab.count(css(".antenna")) < 600
  expect tab.texts(best_offer) == ["165 also on T5x15-0 5.00 km"]
  tab.click("Show all")
  expect tab.is_visible("Zoom in on a tower, or click it, to see its codes.")
  tab.click("Fill 3 blanks")
  tab.reload()
  expect exported_rows(tab)
    == ["T15x15-0,T15x15,,165", "T15x15-1,T15x15,,166", "T15x15-2,T15x15,,167"]
}

// The same city on three layers, where a sector has one code on all of them.
fn layered_city() -> (Text, Text) {
  (table, lists) = city()
  var antennas = "antenna,x,y,code,bearing,tower,layer\n", all_lists = ""
  for layer in ["L800", "L1800", "L2600"] {
    for row in table.lines()[1..] { antennas.add("{layer}-{row},{layer}\n") }
    all_lists.add(lists.replace("T", "{layer}-T"))
  }

  (antennas, all_lists)
}

test "a tower is planned on three layers, among nine thousand antennas" {
  set_time_limit(120s)
  (antennas, lists) = layered_city()
  tab = open_tab("/")
  paste_network(tab, antennas, lists, pool: "0-299")
  tab.click("Fill 9 blanks")
  expect tab.texts(layer_buttons) == ["L800 0", "L1800 0", "L2600 0"]

  // That collides with its sibling, and confuses their seven other siblings and twelve neighbors.
  tab.click(on_tower("L1800-T15x15-1"))
  type_code(tab, "165")
  tab.reload()
  expect tab.texts(layer_buttons) == ["L800 0", "L1800 20", "L2600 0"]
  rows = exported_rows(tab)
  expect rows.size == 9 and rows[8] == "L2600-T15x15-2,T15x15,,167,L2600"
}
