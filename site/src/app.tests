import test_tabs { BrowserTab, css, open_tab }
import ./views/steps {
  best_offer, codes_on, enter_network, exported_rows, open_save, open_sized, paste_network,
  type_code, unknown_names, with_towers,
}

with test_tabs

test "the example town is drawn" {
  tab = open_tab("/")
  expect tab.is_visible("69 antennas · 168 links")
  expect tab.count(css(".antenna")) == 69
}

test "README.md's example runs as it's shown there" {
  rows = """
    antenna, x,    y,   code, bearing, tower
    Mill-1,  0,    0,   1,    0,       Mill
    Mill-2,  0,    0,   2,    180,     Mill
    Park-1,  3000, 0,   3,    270,     Park
    Hill-1,  9000, 0,   4,    270,     Hill
    New-1,   1000, 500, ,     0,       New
    New-2,   1000, 500, ,     180,     New
    """
  tab = open_tab("/")
  paste_network(tab, rows, "New-1: Mill-1\nPark-1: Hill-1", pool: "1-4")
  expect tab.is_visible("Free codes for New-1")
  expect tab.texts(css(".offer")) == ["4 also on Hill-1 8.02 km", "3 also on Park-1 2.06 km"]
  tab.click("Fill 2 blanks")
  expect exported_rows(tab) == ["New-1,New,,4", "New-2,New,,3"]
  file = tab.downloads()[0]
  expect file.name == "code-changes.csv"
    and file.text().starts_with("antenna,tower,old_code,new_code\r\n")
}

test "Undo takes back one step at a time, and a click that changed nothing isn't one" {
  tab = open_tab("/")
  tab.click(best_offer)
  tab.click(best_offer)
  tab.click("Fill 2 blanks")
  tab.press("ctrl+z")
  expect codes_on(tab, "Market") == ["13", "?", "?"]
  tab.click("Undo")
  expect codes_on(tab, "Market") == ["?", "?", "?"] and tab.is_disabled("Undo")
  tab.press("ctrl+shift+z")
  tab.click("Redo")
  expect codes_on(tab, "Market") == ["13", "17", "11"] and tab.is_disabled("Redo")
}

test "a reload keeps the changes, and what was undone stays undone" {
  set_time_limit(120s)
  tab = open_tab("/")
  type_code(tab, "8")
  tab.click("Fill 2 blanks")
  tab.click("Undo")
  tab.reload()
  expect exported_rows(tab) == ["Market-1,Market,,8"]
}

test "two tabs work on one plan, and neither can undo the other's change" {
  set_time_limit(120s)
  (first, second) = (open_tab("/"), open_tab("/"))
  type_code(first, "8")
  second.click("Fill 2 blanks")
  expect codes_on(first, "Market") == ["8", "13", "17"] and first.is_disabled("Undo")
}

test "a damaged save is reported, and the example takes its place" {
  antenna = `{"name":"A","tower":"A","position":{"east":0,"north":0},"listed":[4]}`
  pool = `{"range":{"first":0,"last":9}}`
  tab = open_save(`{"units":"meters","antennas":[` + antenna + `],"pool":` + pool + `,"codes":[1]}`)
  expect tab.is_visible("The saved plan couldn't be read, so this is the example.")
  expect tab.is_visible("69 antennas · 168 links")
}

const shows_example = "The saved plan couldn't be read, so this is the example."
const kept_own_plan = "The saved plan couldn't be read, so this tab has kept its own plan."

fn paste_border(tab: BrowserTab) {
  antennas = with_towers("New,0,0,,New\nB,5000,0,1,B\nC,1000,0,2,C")
  enter_network(tab, antennas, "Far: New, B", pool: "1-2")
  tab.click(unknown_names)
  tab.click("Use this network")
}

test "a tab keeps its plan when another's save can't be read, and says so" {
  set_time_limit(120s)
  tab = open_tab("/")
  paste_border(tab)
  tab.click("Fill 1 blank")
  tab.store(:local, "plan", "damaged")
  expect exported_rows(tab) == ["New,New,,2"]
  expect not tab.is_visible(shows_example) and tab.is_visible(kept_own_plan)
  fresh = open_tab("/")
  expect fresh.is_visible(shows_example) and fresh.is_visible("69 antennas · 168 links")
}

type Work = nothing | planned_on_example | pasted

fn Work.do_in(self, tab: BrowserTab) {
  match self {
    :nothing => {}
    :planned_on_example => tab.click("Fill 3 blanks")
    :pasted => paste_border(tab)
  }
}

test "a tab says that it's the example just while that's all it shows" {
  set_time_limit(120s)
  work = each(Work.nothing, Work.planned_on_example, Work.pasted)
  damage_comes_first = each(false, true)
  tab = open_tab("/")
  if not damage_comes_first { work.do_in(tab) }
  tab.store(:local, "plan", "damaged")
  if damage_comes_first { work.do_in(tab) }

  // Work that comes after the damage is saved over it, which leaves nothing to say.
  expect tab.is_visible(shows_example) == (work == :nothing)
  expect tab.is_visible(kept_own_plan) == (work != :nothing and not damage_comes_first)
}

test "work goes on when the browser can't save it" {
  tab = open_tab("/")
  tab.set_storage_full(true)
  tab.click("Fill 3 blanks")
  expect exported_rows(tab).size == 3
}

test "every panel and the dialog fit a phone, and the selected tower's codes can be read" {
  tab = open_sized(390, 800)
  tab.click("Fill 3 blanks")
  expect codes_on(tab, "Market") == ["13", "17", "11"]
  for name in ["Conflicts 3", "Export 3", "Find", "Assign", "Edit data"] {
    tab.click(name)
    expect not tab.overflows_horizontally(css("html, .panel, .changes, .directory, dialog"))
  }
}

test "random clicks and keys never break the page" {
  set_time_limit(120s)
  open_tab("/").run_random_steps(120)
}

test "a dialog that was left open doesn't quietly free a code that another tab has reserved" {
  set_time_limit(120s)
  (first, second) = (open_tab("/"), open_tab("/"))
  first.click("Edit data")
  second.click("Edit data")
  second.type("Reserved codes", "0-2, 13, 33-35")
  second.click("Use this network")
  expect first.is_disabled("Use this network")
  first.click("Replace the data that another tab has saved since this was opened")
  first.click("Use this network")
  expect second.texts(best_offer) == ["13 also on Orchard-1 2.22 km"]
}

type Opening = paste | edit_data | add_tower

fn open_dialog(tab: BrowserTab, opening: Opening) {
  match opening {
    :paste => enter_network(tab, "A,1,1", "")
    :edit_data => tab.click("Edit data")
    :add_tower => {
      tab.click("Add tower")
      tab.press("enter")
    }
  }
}

test "every dialog asks before it replaces another tab's data, and asks again after more" {
  set_time_limit(120s)
  (first, second) = (open_tab("/"), open_tab("/"))
  open_dialog(first, each(Opening.paste, Opening.edit_data, Opening.add_tower))

  // Planned codes aren't in the dialog, so it takes them as they are when it's sent.
  type_code(second, "8")
  expect first.is_enabled("Use this network")

  open_dialog(second, :add_tower)
  second.click("Use this network")
  expect first.is_disabled("Use this network")
  first.click("Replace the data that another tab has saved since this was opened")
  expect first.is_enabled("Use this network")

  open_dialog(second, :edit_data)
  second.type("Pool of codes", "0-40")
  second.click("Use this network")
  expect first.is_disabled("Use this network")
}

test "a tab that couldn't save doesn't erase what another has saved since" {
  set_time_limit(120s)
  (first, second) = (open_tab("/"), open_tab("/"))
  first.set_storage_full(true)
  type_code(first, "8")
  first.set_storage_full(false)
  second.click("Fill 3 blanks")
  type_code(first, "26")
  expect codes_on(first, "Market") == ["26", "?", "?"]
  second.reload()
  expect codes_on(second, "Market") == ["13", "17", "11"]
  expect first.has_text(css("body"), "Your changes couldn't be saved on this device.")
}

test "a tab that couldn't save catches up at its next change" {
  tab = open_tab("/")
  tab.set_storage_full(true)
  type_code(tab, "8")
  tab.set_storage_full(false)
  tab.click("Fill 2 blanks")
  tab.reload()
  expect codes_on(tab, "Market") == ["8", "13", "17"]
}

test "the browser asks before a reload throws away what's been entered in the dialog" {
  tab = open_tab("/")
  open_dialog(tab, :paste)
  tab.reload()
  expect tab.browser_messages() == ["Leave site?"]
}

type Ending = planned | opened | entered | discarded | used | unsaved | caught_up

test "the browser asks before leaving just when something would be lost" {
  set_time_limit(120s)
  ending = Ending.all[each(0..7)]
  tab = open_tab("/")
  tab.set_storage_full(ending is :unsaved | :caught_up)
  type_code(tab, "8")
  if ending is :opened | :entered | :discarded | :used { tab.click("Edit data") }
  if ending is :entered | :discarded | :used { tab.type("Reserved codes", "5") }
  match ending {
    :discarded => {
      tab.click("Cancel")
      tab.click("Discard")
    }
    :used => tab.click("Use this network")
    :caught_up => {
      tab.set_storage_full(false)
      type_code(tab, "26")
    }
    else => {}
  }

  tab.reload()
  expect tab.browser_messages().has("Leave site?") == (ending is :entered | :unsaved)
}
