import json
import test_tabs { BrowserTab, css, open_blank_tab, open_tab, wait }
import ./helpers/gardens { after_poppys_summer, after_test_cross, with_poppy }
import ./helpers/pixels { expect_ear, expect_portrait }
import ./helpers/presses { carry_pollen, open_garden, plant, saved_garden, take_down }
import ./rules/garden as garden_rules { Garden }
import ./shapes/cob { Camera }

test "the page opens on Gran's ear" with test_tabs {
  tab = open_tab("/")
  stage = tab.bounding_box(css("#ear"))
  expect tab.is_visible("Gran’s last ear")
  expect tab.color_at(css("#ear"), stage.width / 2.0, stage.height / 2.0).a == 255
}

test "README's steps lead to a saved speckled kernel, whichever packet has the activator"
    with test_tabs {
  set_time_limit(120s)
  (luck, carrier) = each((0, "Miller’s Gold"), (4, "Moonshine"), (1, "Buttercup"))
  tab = open_garden(Garden(u32(luck)))
  strangers: List<Str> = ["Miller’s Gold", "Moonshine", "Buttercup"]
  var sown = copy strangers
  sown.insert(each(0, 3), "Sleeping Pearl")
  plant(tab, sown)
  tab.click("Bag the ear of Sleeping Pearl")
  for name in strangers { carry_pollen(tab, name, "Sleeping Pearl") }
  tab.click("Ripen and harvest")
  expect tab.texts(css(".ear h2")) == ["Sleeping Pearl × 3 plants"]
  expect tab.is_visible("Pollen parent: {carrier}")
  for label in ["Save seed", "Garden"] { tab.click(label) }
  expect tab.texts(css(".saved b")) == ["Poppy"] and tab.is_enabled("Plant Poppy")
  expect not saved_garden(tab).tin[0].kernel.skin().jumps.is_empty()
}

test "starting over asks first, and then forgets the old garden" with test_tabs {
  tab = open_garden(after_test_cross(0))
  tab.click("Notebook")
  tab.click("Start a new garden")
  tab.click("Cancel")
  tab.click("Bench")
  expect tab.count(css(".rack li")) == 5
  tab.click("Notebook")
  tab.click("Start a new garden")
  tab.click("Start over")
  expect tab.is_visible("Summer 1")
  tab.reload()
  expect tab.count(css(".rack li")) == 0
}

test "a stove that was left open can't pop an ear of another tab's new garden" with test_tabs {
  set_time_limit(120s)
  first = open_garden(after_test_cross(0))
  take_down(first, "Sleeping Pearl × 3 plants")
  first.click("Pop the leftovers")
  expect first.is_visible(css(".stove"))
  second = open_tab("/")
  second.click("Notebook")
  second.click("Start a new garden")
  second.click("Start over")
  plant(second, ["Moonshine"])
  second.click("Ripen and harvest")
  wait(100ms)
  expect not first.is_visible(css(".stove"))
  expect first.texts(css(".ear h2")) == ["Gran’s last ear"]
}

// A tab that has been asleep sees only the last of another tab's changes.
test "a tab that wakes up to another garden shows nothing of the old one" with test_tabs {
  set_time_limit(120s)
  tab = open_garden(with_poppy(0))
  take_down(tab, "Sleeping Pearl × 3 plants")
  tab.click("Moonshine")
  screen = each(Screen.bench, :garden, :ribbons)
  tab.click(screen.title)
  wait(1s)
  next = with_poppy(1)
  tab.store(:local, "garden", json.encode(next))
  wait(1s)
  match screen {
    :garden => expect expect_portrait(tab, ".saved canvas", next.tin[0].kernel) > 0
    :ribbons => expect expect_portrait(tab, ".first_spark canvas", next.awards[0].kernel) > 0
    else => {
      _ = expect_ear(tab, ".rack li:first-child canvas", next.rack[0].cross, Camera(), round: 3)
      expect tab.texts(css(".ear h2")) == ["Gran’s last ear"]
      expect tab.count(css(".tally [aria-pressed=true]")) == 0
    }
  }
}

test "a yes about one garden does nothing to another" with test_tabs {
  var before = with_poppy(0), after = with_poppy(1)
  expect before.sow_packet(:moonshine) and after.sow_packet(:moonshine)
  before.bed.set_bagged(0, true)
  tab = open_garden(before)
  tab.click("Garden")
  (button, yes) = each(("Pop Poppy", "Pop it"), ("Ripen and harvest", "Harvest anyway"))
  tab.click(button)
  tab.store(:local, "garden", json.encode(after))
  wait(100ms)
  tab.click(yes)
  expect tab.stored(:local, "garden") == json.encode(after)
}

test "a yes to starting over doesn't throw away the garden that another tab has begun"
    with test_tabs {
  tab = open_garden(with_poppy(0))
  tab.click("Notebook")
  tab.click("Start a new garden")
  tab.store(:local, "garden", json.encode(with_poppy(1)))
  wait(100ms)
  tab.click("Start over")
  expect tab.stored(:local, "garden") == json.encode(with_poppy(1))
}

test "a yes to one summer's bare cob doesn't use up a kernel that's planted in the next"
    with test_tabs {
  var garden = with_poppy(0)
  expect garden.sow_packet(:moonshine)
  garden.bed.set_bagged(0, true)
  tab = open_garden(garden)
  tab.click("Garden")
  tab.click("Ripen and harvest")
  garden.harvest()
  expect garden.sow_saved("Poppy")
  garden.bed.set_bagged(0, true)
  tab.store(:local, "garden", json.encode(garden))
  wait(100ms)
  tab.click("Harvest anyway")
  expect tab.stored(:local, "garden") == json.encode(garden)
}

test "a tab that hasn't heard of a new garden doesn't pop its ear" with test_tabs {
  tab = open_garden(with_poppy(0))
  take_down(tab, "Sleeping Pearl × 3 plants")
  tab.click("Pop the leftovers")
  tab.store(:local, "garden", json.encode(with_poppy(1)), is_heard: false)
  tab.click("Light the stove")
  expect tab.stored(:local, "garden") == json.encode(with_poppy(1))
}

test "a tab that hasn't heard of a new garden doesn't panic at harvest" with test_tabs {
  tab = open_garden(with_poppy(0))
  plant(tab, ["Poppy"])
  tab.store(:local, "garden", json.encode(Garden(1)), is_heard: false)
  tab.click("Ripen and harvest")
  expect tab.is_visible("Summer 1")
}

// Each way to change the garden, as the presses that lead to it. The first three end with a yes.
const ways_to_change: List<List<Text>> = [
  ["Garden", "Ripen and harvest", "Harvest anyway"],
  ["Garden", "Pop Poppy", "Pop it"],
  ["Notebook", "Start a new garden", "Start over"],
  ["Pop the leftovers", "Light the stove"],
  ["Save seed"],
  ["Garden", "Plant Sleeping Pearl"],
  ["Garden", "Plant Poppy"],
  ["Garden", "Bag the ear of Buttercup"],
  ["Garden", "Take pollen from Buttercup", "Dust the silks of Moonshine"],
  ["Garden", "Brush Moonshine off Buttercup"],
  ["Garden", "Pull up Moonshine"],
]

// Leaves just the last press to make, and returns the garden as another tab then changes it.
fn begin_change(presses: [Text]) -> (BrowserTab, Garden) {
  var garden = with_poppy(0)
  expect garden.sow_packet(:moonshine) and garden.sow_packet(:buttercup)
  garden.bed.set_bagged(0, true)
  garden.bed.dust(0, 1)
  tab = open_garden(garden)
  take_down(tab, "Moonshine, open to the wind")
  for label in presses[..presses.size - 1] { tab.click(label) }
  expect garden.sow_packet(:millers_gold)
  (tab, garden)
}

fn expect_refused(tab: BrowserTab, other: Garden) {
  expect tab.stored(:local, "garden") == json.encode(other)
  expect tab.is_visible(
    "Your garden has changed in another tab, so nothing was done. Have another look."
  )
}

test "no press changes a garden that its tab hasn't shown, and the tab catches up" with test_tabs {
  set_time_limit(120s)
  presses = each(ways_to_change)
  (tab, other) = begin_change(presses)
  tab.store(:local, "garden", json.encode(other), is_heard: false)
  tab.click(presses[presses.size - 1])
  expect_refused(tab, other)
  if tab.is_visible(css(".stove")) { tab.click("Keep the ear") }
  tab.click("Garden")
  expect tab.texts(css(".plot h3")) == ["Moonshine", "Buttercup", "Miller’s Gold"]
  expect not tab.is_checked("Bag the ear of Buttercup")
}

test "no yes counts once the garden has changed behind its question" with test_tabs {
  set_time_limit(120s)
  presses = each(ways_to_change[..3])
  (tab, other) = begin_change(presses)
  tab.store(:local, "garden", json.encode(other))
  wait(100ms)
  tab.click(presses[presses.size - 1])
  expect_refused(tab, other)
}

test "a gardener whose storage is full is told, plays on, and is saved once there's room"
    with test_tabs {
  tab = open_garden(with_poppy(0))
  tab.set_storage_full(true)
  plant(tab, ["Poppy", "Moonshine"])
  expect tab.is_visible("Your changes couldn't be saved on this device.")
  tab.set_storage_full(false)
  tab.click("Plant Buttercup")
  tab.reload()
  tab.click("Garden")
  expect tab.texts(css(".plot h3")) == ["Poppy", "Moonshine", "Buttercup"]
}

test "a garden that can't be read gives way to a new one" with test_tabs {
  tab = open_blank_tab()
  tab.store(:local, "garden", each("not JSON", `{"luck": 1, "bed": {"plots": []}}`))
  tab.visit("/")
  plant(tab, ["Moonshine"])
  expect tab.texts(css(".plot h3")) == ["Moonshine"]
}

fn says_unreadable(tab: BrowserTab) -> Bool {
  tab.has_text(css("body"), "Your saved garden couldn’t be read")
}

test "a gardener is told when a later version's garden can't be read" with test_tabs {
  tab = open_tab("/")
  expect not says_unreadable(tab)
  tab.store(:local, "garden", json.encode(with_poppy(0)).replace("first_spark", "harvest_moon"))
  tab.reload()
  expect says_unreadable(tab)
}

test "whatever is saved, the page shows it or says that it can't, and keeps a copy" with test_tabs {
  set_time_limit(120s)
  whole = json.encode(with_poppy(0))
  text = each(whole, "", whole.first_bytes(whole.size / 2), whole.replace(`"id":7`, `"id":6`))
  tab = open_garden(Garden(0))
  tab.store(:local, "garden", text)
  if each(true, false) { tab.reload() } else { wait(100ms) }
  for screen in Screen.all {
    tab.click(screen.title)
    expect says_unreadable(tab) == (text != whole)
  }

  expect tab.stored(:local, "garden") == text
  plant(tab, ["Moonshine"])
  expect not says_unreadable(tab)
    and tab.count(css(".saved")) == (if text == whole { 1 } else { 0 })
  expect text == whole or tab.stored(:local, "garden.unread") == text
}

test "every screen fits a phone, with all of the tally in view" with test_tabs {
  tab = open_garden(after_test_cross(0))
  tab.resize(360, 740)
  take_down(tab, "Sleeping Pearl × 3 plants")
  expect tab.bounding_boxes(css(".tally td")).all(cell => cell.x + cell.width < 348.0)
  tab.click("Save seed")
  plant(tab, ["Poppy", "Sleeping Pearl"])
  for screen in Screen.all {
    tab.click(screen.title)
    expect not tab.overflows_horizontally(css("html, #screens"))
  }
}

test "aimless clicking breaks nothing" with test_tabs {
  set_time_limit(180s)
  tab = open_garden(after_test_cross(0))
  tab.set_frame_rate(4)
  tab.click(each("Bench", "Garden", "Stud book"))
  tab.run_random_steps(80)
}

// Barbara is growing in a bag with no pollen, and has dusted Moonshine. Pip is still in the tin.
fn with_barbara_growing() -> Garden {
  var garden = after_poppys_summer()
  expect garden.sow_saved("Barbara") and garden.sow_packet(:moonshine)
  garden.bed.set_bagged(0, true)
  garden.bed.dust(0, 1)
  garden
}

// All that's shown on each screen, in each entry and in each question. Controls are pressed by
// their labels, so those have to have the right names too.
fn tour(garden: Garden) -> List<Text> {
  tab = open_garden(garden)
  barbara = garden.nicknames.name_of("Barbara").as_typed()
  pip = garden.nicknames.name_of("Pip").as_typed()
  presses: List<Text> = [
    "Bench", css(".rack li:nth-child(2) button"), "Pop the leftovers", "Keep the ear", "Ribbons",
    "Garden", "Pop {pip}", "Cancel", "Ripen and harvest", "Go back", "Take pollen from {barbara}",
    "Dust the silks of {barbara}", "Brush {barbara} off Moonshine", "Plant {pip}", "Pull up {pip}",
    "Bag the ear of {barbara}", "Stud book",
  ]

  var seen = List<Text>()
  for target in presses + List.filled_by(8, row => css("#entry-{row}")) {
    tab.click(target)
    seen.push(tab.screen())
  }

  tab.close()
  seen
}

// The names go round, so one that's shown as it was given, or is looked up twice, is another's.
test "a renamed garden reads just as it did, with each name swapped for its nickname"
    with test_tabs {
  set_time_limit(180s)
  var garden = with_barbara_growing()
  before = tour(garden)
  expect garden.rename("Pip", "Moonshine Baby")
  expect garden.rename("Barbara", "Pip") and garden.rename("Poppy", "Barbara")
  for stop, screen in tour(garden) {
    swapped = before[stop].replace("Pip", "Moonshine Baby").replace("Barbara", "Pip")
    expect screen == swapped.replace("Poppy", "Barbara")
  }
}
