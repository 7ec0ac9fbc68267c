import test_tabs { BrowserTab, css, wait }
import ../helpers/gardens { after_test_cross }
import ../helpers/pixels { expect_ear }
import ../helpers/presses { carry_pollen, open_entry, open_garden, plant, take_down }
import ../rules/garden { Garden }

with test_tabs

fn ear_title(tab: BrowserTab) -> Text { tab.texts(css(".ear h2"))[0] }

test "a harvest fills the rack, and brings the bagged ear to the bench" {
  tab = open_garden(Garden(0))
  tab.click("Garden")
  expect tab.is_disabled("Ripen and harvest")
  plant(tab, ["Moonshine", "Sleeping Pearl", "Buttercup"])
  for name in ["Sleeping Pearl", "Buttercup"] {
    tab.click("Bag the ear of {name}")
    carry_pollen(tab, "Buttercup", name)
  }

  tab.click("Take pollen from Moonshine")
  tab.click("Ripen and harvest")
  expect tab.texts(css(".rack span")) == [
    "Moonshine, open to the wind",
    "Sleeping Pearl × Buttercup",
    "Buttercup × itself",
    "Gran’s last ear",
  ]
  expect ear_title(tab) == "Sleeping Pearl × Buttercup"
  expect tab.is_visible("Pollen parent: Buttercup") and tab.is_visible("Summer 1, 280 kernels")
  plant(tab, ["Moonshine"])
  expect tab.is_visible("Summer 2") and tab.count(css(".plot h3")) == 1
  expect tab.count(css(".silks")) == 0
}

test "a bagged ear with no pollen is asked about, and then comes out bare" {
  tab = open_garden(Garden(0))
  plant(tab, ["Moonshine"])
  tab.click("Bag the ear of Moonshine")
  tab.click("Ripen and harvest")
  tab.click("Go back")
  expect tab.is_visible("Summer 1")
  tab.click("Ripen and harvest")
  tab.click("Harvest anyway")
  expect ear_title(tab) == "Moonshine, bare" and tab.is_visible("No kernels")
  tab.press_in(css("#ear"), "down")
  expect tab.is_visible("No kernels")
}

test "any ear can be taken from the rack, and each gets its picture" {
  tab = open_garden(after_test_cross(0))
  take_down(tab, "Sleeping Pearl × 3 plants")
  expect ear_title(tab) == "Sleeping Pearl × 3 plants"
  expect tab.texts(css(".kernel h2"))[0].starts_with("Purple")
  take_down(tab, "Gran’s last ear")
  expect tab.texts(css(".kernel h2")) == ["Purple patches on pearl"]
  wait(1s)
  for n in 1..=5 {
    expect tab.color_at(css(".rack li:nth-child({n}) canvas"), 70.0, 28.0).a == 255
  }
}

test "pressing the ear that's already on the bench keeps the chosen kernel" {
  tab = open_garden(after_test_cross(0))
  take_down(tab, "Sleeping Pearl × 3 plants")
  for _ in 0..7 { tab.press_in(css("#ear"), "down") }
  expect tab.texts(css(".kernel h2")) == ["Plain pearl"]
  take_down(tab, "Sleeping Pearl × 3 plants")
  expect tab.texts(css(".kernel h2")) == ["Plain pearl"]
}

test "each picture on the rack is of its own ear" {
  set_time_limit(120s)
  garden = after_test_cross(0)
  tab = open_garden(garden)
  wait(1s)
  var colored = 0
  for i, ear in garden.rack + [keepsake.last_ear] {
    colored += expect_ear(tab, ".rack li:nth-child({i + 1}) canvas", ear.cross, Camera(), round: 3)
  }

  expect colored > 0
}

test "a gardener who comes back finds the rack's first ear, with a speckled kernel to save" {
  var garden = after_test_cross(5)
  tab = open_garden(garden)
  expect ear_title(tab) == "Sleeping Pearl × 3 plants"
  expect tab.texts(css(".guide b, .kernel h2"))
    == ["Save a speckled kernel.", "Purple patches on cream"]
  expect tab.is_enabled("Save seed")
  for title in [
    "Miller’s Gold, open to the wind",
    "Moonshine, open to the wind",
    "Buttercup, open to the wind",
    "Gran’s last ear",
  ] {
    garden.pop_ear(garden.rack[0].id)
    expect ear_title(open_garden(garden)) == title
  }
}

test "a bare cob is composted with no stove, counts as nothing popped, and stays in the book" {
  tab = open_garden(Garden(5))
  plant(tab, ["Moonshine", "Buttercup"])
  for label in ["Bag the ear of Moonshine", "Ripen and harvest", "Harvest anyway"] {
    tab.click(label)
  }

  expect ear_title(tab) == "Moonshine, bare"
  tab.click("Compost the cob")
  expect not tab.is_visible(css(".stove")) and ear_title(tab) == "Buttercup, open to the wind"
  expect tab.texts(css(".rack span")) == ["Buttercup, open to the wind", "Gran’s last ear"]
  expect tab.texts(css(".record")) == ["Breed ornamental popcorn with jumping genes."]
  tab.click("Stud book")
  open_entry(tab, "Moonshine, summer 1")
  expect tab.texts(css(".its-ear p"))
    == ["Moonshine, bare", "A bare cob. It was bagged, and no pollen was carried in."]
}
