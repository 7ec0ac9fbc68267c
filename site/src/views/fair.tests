import test_tabs { css }
import ../helpers/gardens { after_test_cross }
import ../helpers/pixels { expect_portrait }
import ../helpers/presses { carry_pollen, open_garden, plant }
import ../rules/garden { Garden }

with test_tabs

test "the test cross wins two ribbons, which are announced and then put on show" {
  tab = open_garden(Garden(0))
  tab.click("Ribbons")
  expect tab.count(css(".won")) == 0 and tab.count(css(".rosette")) == 7
  strangers = ["Miller’s Gold", "Moonshine", "Buttercup"]
  plant(tab, ["Sleeping Pearl"] + strangers)
  tab.click("Bag the ear of Sleeping Pearl")
  for name in strangers { carry_pollen(tab, name, "Sleeping Pearl") }
  tab.click("Ripen and harvest")
  expect tab.is_visible("You won First Spark and Detective at the county fair!")
  tab.click("Ribbons")
  expect tab.texts(css(".won h3")) == ["First Spark", "Detective"]
  expect tab.texts(css(".won small"))[0] == "Won by Sleeping Pearl in summer 1"
  expect tab.is_visible("Every ear is judged at harvest. You’ve won 2 of the 7 ribbons.")
}

test "each rosette shows the kernel that won it" {
  set_time_limit(120s)
  var garden = after_test_cross(0)
  expect garden.sow_saved(garden.pick(garden.rack[0].id, garden.awards[0].kernel.place) else "")
  garden.harvest()
  expect Set.of(garden.awards.map(award => award.kernel)).size >= 3
  tab = open_garden(garden)
  tab.click("Ribbons")
  for award in garden.awards {
    expect expect_portrait(tab, ".{award.ribbon.name} canvas", award.kernel) > 0
  }
}
