import test_tabs { BrowserTab, css, open_tab, wait }
import ../helpers/presses { carry_pollen, open_garden, plant }
import ../rules/garden { Garden }

with test_tabs

fn pollen_on(tab: BrowserTab, name: Str) -> List<Text> {
  tab.texts(css("[aria-label='Pollen on {name}'] li"))
}

fn is_carrying(tab: BrowserTab) -> Bool { tab.count(css(".silks")) > 0 }

test "each ear lists the pollen that it will get, even after a reload" {
  tab = open_garden(Garden(0))
  plant(tab, ["Sleeping Pearl", "Moonshine"])
  expect pollen_on(tab, "Sleeping Pearl") == ["Wind pollen"]
  tab.click("Bag the ear of Sleeping Pearl")
  expect pollen_on(tab, "Sleeping Pearl") == ["No pollen yet"]
  for from in ["Moonshine", "Sleeping Pearl", "Moonshine"] {
    carry_pollen(tab, from, "Sleeping Pearl")
  }

  carry_pollen(tab, "Sleeping Pearl", "Moonshine")
  tab.reload()
  tab.click("Garden")
  expect pollen_on(tab, "Sleeping Pearl") == ["Moonshine", "Its own pollen"]
  expect pollen_on(tab, "Moonshine") == ["Sleeping Pearl", "Wind pollen"]
  tab.click("Brush Moonshine off Sleeping Pearl")
  expect pollen_on(tab, "Sleeping Pearl") == ["Its own pollen"]
}

test "taking the bag off lets the wind back in" {
  tab = open_garden(Garden(0))
  plant(tab, ["Sleeping Pearl", "Moonshine"])
  for _ in 0..2 { tab.click("Bag the ear of Sleeping Pearl") }
  tab.click("Ripen and harvest")
  expect tab.texts(css(".ear h2")) == ["Sleeping Pearl, open to the wind"]
  expect tab.texts(css(".tally td button")) == ["Sleeping Pearl", "Moonshine"]
}

test "pollen is dropped by Escape, by a second press, and when its plant is pulled up" {
  tab = open_garden(Garden(0))
  plant(tab, ["Sleeping Pearl", "Moonshine"])
  tab.click("Take pollen from Moonshine")
  expect is_carrying(tab)
  match each("escape", "again", "pull") {
    "escape" => tab.press("escape")
    "again" => tab.click("Take pollen from Moonshine")
    else => {
      tab.click("Pull up Moonshine")
      tab.click("Plant Buttercup")
    }
  }

  expect not is_carrying(tab)
}

test "a full bed takes no more seed until a plant is pulled up" {
  tab = open_garden(Garden(0))
  plant(tab, ["Moonshine"; 6])
  expect tab.is_disabled("Plant Buttercup")
  tab.click("Pull up Moonshine 3")
  tab.click("Plant Buttercup")
  expect tab.texts(css(".plot h3"))
    == ["Moonshine", "Moonshine 2", "Buttercup", "Moonshine 4", "Moonshine 5", "Moonshine 6"]
}

test "two tabs tend one bed, and neither carries pollen from a plant that the other replaced" {
  first = open_garden(Garden(0))
  second = open_tab("/")
  plant(first, ["Sleeping Pearl"])
  plant(second, ["Moonshine"])
  first.click("Take pollen from Moonshine")
  second.click("Pull up Moonshine")
  second.click("Plant Buttercup")
  wait(100ms)
  expect first.texts(css(".plot h3")) == ["Sleeping Pearl", "Buttercup"]
  expect not is_carrying(first)
}

test "the bag is painted over the ear" {
  tab = open_garden(Garden(0))
  plant(tab, ["Moonshine"])
  scale = tab.bounding_box(css(".plot canvas")).width / 160.0
  husk = tab.color_at(css(".plot canvas"), 97.0 * scale, 216.0 * scale)
  tab.click("Bag the ear of Moonshine")
  paper = tab.color_at(css(".plot canvas"), 97.0 * scale, 216.0 * scale)
  expect husk.g > husk.r and paper.r > paper.g
}
