import test_tabs { css, open_tab }
import ./steps { codes_on, exported_rows, paste_network, pick, type_code }

with test_tabs

test "there's nothing to export at first" {
  tab = open_tab("/")
  tab.click("Export 0")
  expect tab.is_visible("No code has changed yet. Those that do are listed here, ready to export.")
  expect not tab.is_visible("Download CSV")
}

test "the table, the file and the clipboard have just the antennas whose codes changed" {
  tab = open_tab("/")
  tab.click("Fill 3 blanks")
  pick(tab, "Canal-1")
  type_code(tab, "30")
  type_code(tab, "23")
  pick(tab, "Dairy-2")
  type_code(tab, "6")
  tab.click("Export 4")
  expect tab.texts(css(".changes tbody tr"))
    == ["Market-1 none 13", "Market-2 none 17", "Market-3 none 11", "Dairy-2 27 6"]
  expect tab.count(css(".alert")) == 0
  expect exported_rows(tab)
    == ["Market-1,Market,,13", "Market-2,Market,,17", "Market-3,Market,,11", "Dairy-2,Dairy,27,6"]
  tab.click("Copy")
  expect tab.copied() == tab.downloads()[0].text()
}

test "a reverted antenna leaves the export" {
  tab = open_tab("/")
  tab.click("Fill 3 blanks")
  tab.click("Export 3")
  tab.click("Revert Market-2")
  expect codes_on(tab, "Market") == ["13", "?", "11"]
  expect exported_rows(tab) == ["Market-1,Market,,13", "Market-3,Market,,11"]
}

test "the export warns of conflicts and of blanks" {
  tab = open_tab("/")
  type_code(tab, "7")
  tab.click("Export 1")
  expect tab.texts(css(".alert"))
    == ["1 new code is in a conflict.", "2 antennas have no code yet, and won't be exported."]
}

test "a file that has accents is marked as UTF-8 for Excel, and a plain one isn't" {
  tab = open_tab("/")
  (name, start) = each(("Été", "\u{feff}antenna,"), ("Ete", "antenna,"))
  paste_network(tab, "{name}, 48, 2", "")
  tab.click("Fill 1 blank")
  expect exported_rows(tab) == ["{name},{name},,0"]
  expect tab.downloads()[0].body.starts_with(start)
}
