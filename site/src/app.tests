import test_tabs { css, open_tab }

test "the page opens on Gran's ear" with test_tabs {
  tab = open_tab("/")
  expect tab.color_at(css("#ear"), 420.0, 260.0).a == 255
}
