import test_tabs { css, open_tab }

test "the page opens on Gran's ear" with test_tabs {
  tab = open_tab("/")
  stage = tab.bounding_box(css("#ear"))
  expect tab.is_visible("Gran’s last ear")
  expect tab.color_at(css("#ear"), stage.width / 2.0, stage.height / 2.0).a == 255
}
