import test_tabs { css, open_tab }

test "the example town is drawn" with test_tabs {
  tab = open_tab("/")
  expect tab.is_visible("69 antennas · 168 links")
  expect tab.count(css(".antenna")) == 69
}
