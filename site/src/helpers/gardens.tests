// The gardens that tests start from, grown by the rules with no page.
import json
import ../rules/garden { Garden }
import ../rules/packets { Packet }

// A garden in its second summer, where Sleeping Pearl was bagged and dusted by all three strangers.
pub fn after_test_cross(luck: u32) -> Garden {
  var garden = Garden(luck)
  for packet in Packet.all { expect garden.sow_packet(packet) }
  garden.bed.set_bagged(0, true)
  for from in 1..=3 { garden.bed.dust(from, 0) }
  garden.harvest()
  garden
}

// The same, with a speckled kernel saved. Whatever the luck, its ear is number 6 and it's Poppy.
pub fn with_poppy(luck: u32) -> Garden {
  var garden = after_test_cross(luck)
  expect garden.pick(garden.rack[0].id, garden.awards[0].kernel.place) == "Poppy"
  garden
}

// The test cross, with Poppy, Barbara and Pip saved from Sleeping Pearl's ear, and Maisie from
// Moonshine's.
pub fn with_four_saved() -> Garden {
  var garden = after_test_cross(5)
  for place in [8, 5, 4] { expect garden.pick(garden.rack[0].id, place) is not none }
  expect garden.pick(garden.rack[2].id, 2) == "Maisie"
  garden
}

// In the summer after the test cross, Poppy fathers Barbara on itself, and Pip on a second
// Moonshine.
pub fn after_poppys_summer() -> Garden {
  var garden = after_test_cross(5)
  expect garden.pick(garden.rack[0].id, 8) == "Poppy"
  expect garden.sow_saved("Poppy") and garden.sow_packet(:moonshine)
  for plot in 0..2 {
    garden.bed.set_bagged(plot, true)
    garden.bed.dust(0, plot)
  }

  garden.harvest()
  expect garden.pick(garden.rack[0].id, 0) == "Barbara"
  expect garden.pick(garden.rack[1].id, 0) == "Pip"
  garden
}

// Poppy and Barbara are plain kernels of a Miller's Gold that grew alone.
pub fn with_two_plain_saved() -> Garden {
  var garden = Garden(5)
  expect garden.sow_packet(:millers_gold)
  garden.harvest()
  for place in [12, 13] { expect garden.pick(garden.rack[0].id, place) is not none }
  garden
}

// The same, once Sleeping Pearl has dusted both of them.
pub fn after_testing_both() -> Garden {
  var garden = with_two_plain_saved()
  expect garden.sow_saved("Poppy") and garden.sow_saved("Barbara")
  expect garden.sow_packet(:sleeping_pearl)
  for plot in 0..3 { garden.bed.set_bagged(plot, true) }
  for plot in 0..2 { garden.bed.dust(2, plot) }
  garden.harvest()
  garden
}

// Each summer has six open plants and four saved kernels, and all of its
// ears are popped but the last of all. If `is_replanted`, those kernels are four of the next
// summer's six.
pub fn after_fifty_summers(is_replanted: Bool) -> Garden {
  var garden = Garden(5)
  for summer in 0..50 {
    pop_every_ear(edit garden)
    if is_replanted {
      for name in garden.tin.map(saved => saved.name) { expect garden.sow_saved(name) }
    }

    for plot in garden.bed.plant_count()..6 {
      expect garden.sow_packet(Packet.all[(summer + plot) % 4])
    }

    garden.harvest()
    for i in 0..4 { expect garden.pick(garden.rack[i].id, summer) is not none }
  }

  for _ in 0..5 { garden.pop_ear(garden.rack[1].id) }
  garden
}

pub fn pop_every_ear(edit garden: Garden) {
  for id in garden.rack.map(ear => ear.id) { garden.pop_ear(id) }
}

const first_release_bytes: [u8] = embed "../golden/first-release.json"

pub fn first_release_text() -> Text { first_release_bytes.utf8_lossy() }

// The text that a release from before the stud book would have saved for this garden.
pub fn without_book(garden: Garden) -> Text {
  (before, _) = json.encode(garden).cut_text(`,"book":`)
  before.replace(`"stet_version":2,`, "") + "}"
}
