import test_tabs { css, open_blank_tab, open_tab }
import ./helpers { after_test_cross, open_garden, plant }

test "the page opens on Gran's ear" with test_tabs {
  tab = open_tab("/")
  stage = tab.bounding_box(css("#ear"))
  expect tab.is_visible("Gran’s last ear")
  expect tab.color_at(css("#ear"), stage.width / 2.0, stage.height / 2.0).a == 255
}

test "starting over asks first, and then forgets the old garden" with test_tabs {
  tab = open_garden(after_test_cross(0))
  tab.click("Notebook")
  tab.click("Start a new garden")
  tab.click("Cancel")
  tab.click("Bench")
  expect tab.count(css(".rack li")) == 5
  tab.click("Notebook")
  tab.click("Start a new garden")
  tab.click("Start over")
  expect tab.is_visible("Summer 1")
  tab.reload()
  expect tab.count(css(".rack li")) == 0
}

test "a garden that can't be read gives way to a new one" with test_tabs {
  tab = open_blank_tab()
  tab.store(:local, "garden", each("not JSON", `{"luck": 1, "bed": {"plots": []}}`))
  tab.visit("/")
  plant(tab, ["Moonshine"])
  expect tab.texts(css(".plot h3")) == ["Moonshine"]
}

test "every screen fits a phone, with all of the tally in view" with test_tabs {
  tab = open_garden(after_test_cross(0))
  tab.resize(360, 740)
  tab.click(css(".rack span", text: "Sleeping Pearl × 3 plants"))
  expect tab.bounding_boxes(css(".tally td")).all(cell => cell.x + cell.width < 348.0)
  tab.click("Save seed")
  plant(tab, ["Poppy", "Sleeping Pearl"])
  for screen in Screen.all {
    tab.click(screen.title)
    expect not tab.overflows_horizontally(css("html"))
  }
}

test "aimless clicking breaks nothing" with test_tabs {
  set_time_limit(180s)
  tab = open_garden(after_test_cross(0))
  tab.set_frame_rate(4)
  tab.click(each("Bench", "Garden"))
  tab.run_random_steps(80)
}
