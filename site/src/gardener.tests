// An ear is saved as its parents and a seed, so people's ears depend on the dice, the odds and the
// order of the rolls. The garden and the figures here came from the first release. If one of these
// tests fails, then what people have saved would change, so mend the code and not the figure.
import json
import test_tabs { css }
import ./helpers/gardens { first_release_text }
import ./helpers/presses { open_first_release, take_down }
import ./rules/ear { Cross }
import ./rules/packets
import ./specimen

fn saved_garden() -> Garden { json.decode<Garden>(first_release_text()) }

// Any change to a kernel's father, genes or jumps changes this number.
fn fingerprint(cross: Cross) -> Int {
  var hash = 0
  for kernel in cross.kernels() {
    facts = "{kernel.father} {json.encode(kernel.genes)} {json.encode(kernel.skin().jumps)}"
    for byte in facts.bytes { hash = (hash * 131 + Int(byte)) % 1_000_000_007 }
  }

  hash
}

// The first of the ears is a selfed hybrid, which has every dose of both genes.
test "saved ears still grow the kernels that they grew before" {
  expect saved_garden().rack.map(ear => fingerprint(ear.cross)) == [306339629, 796642441, 154236664]
}

test "a saved bed still gives the ears that it would have given" {
  expect saved_garden().crop().map(ear => fingerprint(ear.cross)) == [206140530, 838681028]
}

test "a saved kernel still has its marks, in the places where they were" {
  pip = specimen.of(saved_garden().tin[0].kernel)
  expect pip.skin.jumps
    == [15, 195, 198, 367, 373, 550, 617, 620, 625, 626, 773, 805, 837, 930, 957, 1310]
  middle = specimen.layouts()[pip.layout()].center(198)
  expect "{middle.x.to_fixed(2)} {middle.y.to_fixed(2)}" == "0.03 -0.23"
}

test "the activator is still in the packet that hid it" {
  expect List.filled_by(8, luck => packets.carrier(u32(luck))) == [
    Packet.millers_gold,
    :buttercup,
    :buttercup,
    :millers_gold,
    :moonshine,
    :millers_gold,
    :buttercup,
    :moonshine,
  ]
}

// A garden can't be read if it has a name that hasn't been given out yet.
test "kernels are still named in the same order" {
  expect List.filled_by(26, number => Text(names.of_saved(number))).join(", ")
    == "Poppy, Barbara, Pip, Maisie, Cobb, Dot, Juniper, Otto, Wren, Tansy, Fig, Hazel, Bramble, Olive, Jasper, Clover, Mabel, Rufus, Sorrel, Posy, Linnet, Basil, Damson, Nell, Poppy 2, Barbara 2"
}

test "the page opens a garden that the first release saved, with nothing lost" with test_tabs {
  tab = open_first_release()
  expect tab.is_visible("560 kernels popped so far.")
  expect tab.texts(css(".rack span")) == [
    "Poppy × itself",
    "Sleeping Pearl × 3 plants",
    "Moonshine, open to the wind",
    "Gran’s last ear",
  ]
  take_down(tab, "Sleeping Pearl × 3 plants")
  expect tab.is_visible("Summer 1, 280 kernels, 3 saved")
  tab.click("Garden")
  expect tab.is_visible("Summer 3") and tab.texts(css(".saved b")) == ["Pip", "Barbara"]
  expect tab.texts(css(".plot h3")) == ["Pip", "Buttercup"]
  expect tab.texts(css(".pollen li")) == ["Buttercup", "Wind pollen"]
  tab.click("Ribbons")
  expect tab.count(css(".won")) == 5
}

// This was saved while every name was plain text, and should never be made afresh either.
const with_nicknames: [u8] = embed "golden/with-nicknames.json"

test "a garden with a book and nicknames opens as it was, and is saved again byte for byte" {
  text = with_nicknames.utf8_lossy()
  opened = json.decode<Garden>(text)
  expect json.encode(opened) == text.trim()
  expect opened.book.kernels.map(record => opened.nicknames.name_of(record.name))
    == ["\u{5e9}\u{5e8}\u{5d4} 2", "Barbara", "Poppy"]
}
