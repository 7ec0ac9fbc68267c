import test_tabs { BrowserTab, css, open_tab, role, wait }
import ../helpers { after_test_cross, carry_pollen, open_garden, plant, resting_camera, tint_at }
import ../shapes/cob

with test_tabs

fn open_test_ear() -> BrowserTab {
  tab = open_garden(after_test_cross(0))
  tab.click(css(".rack span", text: "Sleeping Pearl × 3 plants"))
  tab
}

test "Gran's kernels can't be saved" {
  tab = open_test_ear()
  expect tab.is_visible(role(:button, "Save seed"))
  tab.click(css(".rack span", text: "Gran’s last ear"))
  expect not tab.is_visible(role(:button, "Save seed"))
}

test "a saved kernel leaves the ear, and is in the tin as it looked under the lens" {
  tab = open_test_ear()
  for _ in 0..19 { tab.press_in(css("#ear"), "left") }
  for _ in 0..4 { tab.press("right") }
  wait(100ms)
  socket = resting_camera(4).spot_of(4).at
  expect tint_at(tab, "#ear", cob.stage_width, socket) != :other
  looks = tab.texts(css(".kernel h2"))[0]
  father = tab.texts(css(".kernel hgroup b"))[0]
  tab.click("Save seed")
  expect tab.is_disabled("Saved") and tab.is_visible("This kernel is in the seed tin as Poppy.")
  expect tint_at(tab, "#ear", cob.stage_width, socket) == :other
  tab.click("Garden")
  expect tab.texts(css(".saved b, .saved small")) == ["Poppy", looks, "Sleeping Pearl × {father}"]
}

test "a speckled kernel that pollinates itself gives every pattern the next summer" {
  tab = open_test_ear()
  tab.click("Save seed")
  plant(tab, ["Poppy"])
  expect tab.is_disabled("Plant Poppy")
  tab.click("Pull up Poppy")
  tab.click("Plant Poppy")
  tab.click("Bag the ear of Poppy")
  carry_pollen(tab, "Poppy", "Poppy")
  tab.click("Ripen and harvest")
  expect tab.texts(css(".ear h2")) == ["Poppy × itself"]
  expect tab.texts(css(".tally td"))[2..].all(count => (count.to_int() else 0) >= 10)
  tab.click("Garden")
  expect tab.count(css(".saved")) == 0
}

test "a kernel that one tab has saved can't be saved again in another" {
  first = open_test_ear()
  second = open_tab("/")
  second.click(css(".rack span", text: "Sleeping Pearl × 3 plants"))
  first.click("Save seed")
  wait(100ms)
  expect second.is_disabled("Saved")
}
