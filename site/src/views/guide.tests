import test_tabs { BrowserTab, css }
import ../helpers/gardens { after_test_cross, pop_every_ear, with_poppy }
import ../helpers/presses { carry_pollen, open_garden, plant }
import ../rules/garden { Garden }

with test_tabs

fn headline(tab: BrowserTab) -> Text { tab.texts(css(".guide b"))[0] }

test "following the guide's words leads from plain seed to fine freckles" {
  set_time_limit(120s)
  tab = open_garden(Garden(1))
  expect headline(tab) == "Every spot is a family of cells."
  tab.click("To the garden")
  expect headline(tab) == "Plant all four packets."
  strangers: List<Str> = ["Miller’s Gold", "Moonshine", "Buttercup"]
  plant(tab, strangers + ["Sleeping Pearl"])
  expect headline(tab) == "Bag Sleeping Pearl’s ear."
  tab.click("Bag the ear of Sleeping Pearl")
  for name in strangers { carry_pollen(tab, name, "Sleeping Pearl") }
  tab.click("Ripen and harvest")
  expect headline(tab) == "Save a speckled kernel."
  tab.click("Save seed")
  expect headline(tab) == "Let a speckled plant pollinate itself."
  plant(tab, ["Poppy"])
  tab.click("Bag the ear of Poppy")
  carry_pollen(tab, "Poppy", "Poppy")
  tab.click("Ripen and harvest")
  expect headline(tab) == "Look for the thickest fine freckles."
}

test "a gardener who has popped every speckled kernel is sent back to the packets" {
  var garden = after_test_cross(0)
  pop_every_ear(edit garden)
  expect headline(open_garden(garden)) == "Plant all four packets."
}

test "a gardener with no speckled kernel left isn't told to look for freckles" {
  var garden = with_poppy(1)
  expect garden.sow_saved("Poppy")
  garden.bed.set_bagged(0, true)
  garden.bed.dust(0, 0)
  garden.harvest()
  pop_every_ear(edit garden)
  expect garden.awards.any(award => award.ribbon == :stardust)
  expect headline(open_garden(garden)) == "Plant all four packets."
}

test "a packet's second plant counts, once its first has been pulled up" {
  tab = open_garden(Garden(0))
  plant(tab, ["Moonshine", "Moonshine", "Miller’s Gold", "Buttercup", "Sleeping Pearl"])
  tab.click("Pull up Moonshine")
  expect headline(tab) == "Bag Sleeping Pearl’s ear."
}

test "a true line leads on to red on pearl, and that to best in show" {
  set_time_limit(120s)
  var garden = after_test_cross(5)
  expect garden.pick(garden.rack[0].id, 8) == "Poppy" and garden.sow_saved("Poppy")
  garden.bed.set_bagged(0, true)
  garden.bed.dust(0, 0)
  garden.harvest()
  expect garden.pick(garden.rack[0].id, 26) == "Barbara"
  expect garden.pick(garden.rack[0].id, 118) == "Pip"
  tab = open_garden(garden)
  for (name, ribbon, note) in [
    ("Barbara", "True Line", "Now for red on pearl."),
    ("Pip", "Strawberry Snow", "Best in show!"),
  ] {
    plant(tab, [name])
    tab.click("Bag the ear of {name}")
    carry_pollen(tab, name, name)
    tab.click("Ripen and harvest")
    expect tab.is_visible("You won {ribbon} at the county fair!") and headline(tab) == note
  }
}
