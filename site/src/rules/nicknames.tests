import json
import ../helpers/gardens {
  after_poppys_summer, pop_every_ear, with_four_saved, with_poppy, with_two_plain_saved,
  without_book,
}
import ./entries
import ./garden { Garden }

test "a name may have spaces, digits, punctuation and accents, and loses the spaces at its ends" {
  name = each(
    "x",
    "Zoë's 2nd",
    `No. 1 <"best"> \ & co`,
    "W".repeat(24),
    "é".repeat(24),
    "e\u{301}".repeat(24),
    "Moonshine Baby",
    "Moonshine 7",
    "Buttercup, summer love",
  )
  var garden = with_poppy(5)
  expect garden.rename("Poppy", " \u{a0}{name}  ")
  expect json.decode<Garden>(json.encode(garden)).nicknames.name_of("Poppy") == Name(name)
}

fn expect_refused(garden: Garden, given: GivenName, typed: Str, why: Refusal) {
  var tried = copy garden
  expect garden.refusal(given, typed) == why
  expect not tried.rename(given, typed) and tried == garden
}

test "a name that's blank or too long is refused" {
  garden = with_poppy(5)
  for blank in ["", "   ", "\u{a0}\t", "\u{200b} \u{200b}"] {
    expect_refused(garden, "Poppy", blank, :blank)
  }

  for long in ["a".repeat(25), "a{" ".repeat(23)}b", "a{"\u{301}".repeat(500)}"] {
    expect_refused(garden, "Poppy", long, :too_long)
  }
}

test "no kernel takes the name of a packet's plant or of its entry, and those can't be renamed" {
  var garden = with_poppy(5)
  packet = each(Packet.all)
  for _ in 0..6 { expect garden.sow_packet(packet) }
  garden.harvest()
  for entry in entries.all_of(garden.book)[..6] {
    expect not garden.rename(entry.name(), "Rosie")
    for name in [
      entry.id.title(garden.nicknames).as_typed(),
      "{entry.name()}",
      Str(entry.name()).upper_ascii().replace("’", "'"),
    ] {
      why: Refusal = if name.char_count() > 24 { :too_long } else { :like_a_packets_plant }
      expect_refused(garden, "Poppy", name, why)
    }
  }

  expect not garden.rename("Barbara", "Rosie")
}

test "a name is taken while any other kernel goes by it, even one that was grown or popped" {
  var garden = after_poppys_summer()
  garden.pop_saved("Barbara")
  expect_refused(garden, "Pip", "Poppy", :taken("Poppy"))
  expect_refused(garden, "Pip", "barbara", :taken("Barbara"))
  expect garden.rename("Poppy", "Zoë's 2nd")
  for alike in ["ZOË’S 2ND", "Zoe\u{308}'s  2nd", "Zo\u{200b}ë's 2nd"] {
    expect_refused(garden, "Pip", alike, :taken("Zoë's 2nd"))
  }

  // A kernel may keep its own name, and take one that another has given up.
  expect garden.rename("Pip", "Pip") and garden.rename("Pip", "PIP")
  expect garden.rename("Pip", "Poppy") and garden.rename("Barbara", "Pip")
  expect_refused(garden, "Poppy", "Poppy", :taken("Poppy"))
  expect ["Poppy", "Barbara", "Pip"].map(given => garden.nicknames.name_of(GivenName(given)))
    == ["Zoë's 2nd", "Pip", "Poppy"]
}

table Apostrophe | sign: Str {
  typewriter     | "\u{27}"
  opening        | "\u{2018}"
  closing        | "\u{2019}"
  modifier       | "\u{2bc}"
}

table Stretch | text: Str {
  nothing     | ""
  space       | " "
  letter      | "n"
  accented    | "Zoë"
  hebrew      | "ג"
}

test "no name differs from another kernel's only by its apostrophes" (
  parts: [(Stretch, Apostrophe, Apostrophe); 3],
  ending: Stretch,
) {
  one = parts.map(((before, mark, _)) => "{before.text}{mark.sign}").join("") + ending.text
  other = parts.map(((before, _, mark)) => "{before.text}{mark.sign}").join("") + ending.text
  var garden = with_two_plain_saved()
  expect garden.rename("Poppy", one)
  expect_refused(garden, "Barbara", other, :taken(Name(one.trim())))
  expect as_read(one) == as_read(other)
}

test "nor from that of a packet or its plants" (mark: Apostrophe) {
  name = "Miller{mark.sign}s Gold{each("", " 2", ", summer 3")}"
  expect_refused(with_two_plain_saved(), "Poppy", name, :like_a_packets_plant)
}

// Unicode's capitals for this one letter are an apostrophe and an N.
test "an apostrophe that's part of a letter counts too" (mark: Apostrophe) {
  expect key_of("\u{149}") == key_of("{mark.sign}N")
}

table Inkless        | sign: Str {
  space              | " "
  no_break_space     | "\u{a0}"
  zero_width_space   | "\u{200b}"
  empty_braille_cell | "\u{2800}"
}

test "a name that shows nothing is blank, however long, and one letter is enough" (
  unseen: List<Inkless>,
) {
  name = unseen.map(it => it.sign).join("")
  for times in [1, 30] {
    expect_refused(with_two_plain_saved(), "Poppy", name.repeat(times), :blank)
  }

  expect fault_of("{name}x") != :blank
}

test "a name is taken if only an older garden's pedigree or ribbon has it" {
  var garden = after_poppys_summer()
  for name in each(List<GivenName>(), ["Barbara", "Pip"]) { garden.pop_saved(name) }
  expect garden.pick(6, 0) == "Maisie"
  pop_every_ear(edit garden)
  older = json.decode<Garden>(without_book(garden))
  expect not older.book.kernels.any(record => record.name == "Poppy")
  expect_refused(older, "Maisie", "Poppy", :taken("Poppy"))
}

test "saving seed passes over the names that the gardener has used" {
  var garden = with_four_saved()
  expect garden.rename("Poppy", "Cobb") and garden.rename("Pip", "dot")
  expect garden.rename("Maisie", "Otto")
  expect garden.pick(6, 0) == "Juniper" and garden.pick(6, 1) == "Wren"
  expect garden.rename("Poppy", "Rosie") and garden.rename("Wren", "Cobb")
}

test "a saved garden in which two kernels go by one name, or a packet is renamed, isn't read" {
  var garden = with_four_saved()
  expect garden.rename("Poppy", "Rosie") and garden.rename("Pip", "Daisy")
  text = json.encode(garden)
  (right, wrong) = each(("Rosie", "Daisy"), ("Rosie", "Maisie"), (`"Pip":`, `"Moonshine":`))
  expect json.try_decode<Garden>(text) == garden
  expect json.try_decode<Garden>(text.replace(right, wrong)) is none
}

test "a garden that was saved before there were nicknames opens as it was" {
  garden = after_poppys_summer()
  (before, rest) = json.encode(garden).cut_text(`,"nicknames":`)
  expect rest is not none and json.decode<Garden>(before + "}") == garden
}
