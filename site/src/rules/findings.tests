import json
import ../helpers/gardens {
  after_test_cross, after_testing_both, first_release_text, pop_every_ear, with_four_saved,
  with_two_plain_saved,
}
import ./garden { Garden }

// Such as "CL", for one that carries the blocked gene and lacks the activator.
fn letters(shown: Findings, name: GivenName) -> Text {
  Gene.all
    .map(gene => {
      step = about(shown, subject_named(name), gene) else return "?"
      if step.shows.is_carried { "C" } else { "L" }
    })
    .join("")
}

// The four packets come first.
fn found_in(garden: Garden, kernels: [GivenName]) -> Text {
  shown = garden.book.findings()
  (Packet.all.map(packet => GivenName(packet.title)) + kernels)
    .map(name => letters(shown, name))
    .join(" ")
}

test "a new garden tells only what Gran did, whatever its luck" (luck: u32) {
  expect found_in(Garden(luck), []) == "CL L? L? L?"
}

test "the test cross gives the carrier away, and popping takes nothing back" {
  expect found_in(after_test_cross(5), []) == "CL LC LL LL"
  var garden = with_four_saved()
  if each(false, true) {
    pop_every_ear(edit garden)
    garden.pop_saved("Barbara")
  }

  expect found_in(garden, ["Poppy", "Barbara", "Pip", "Maisie"]) == "CL LC LL LL CC C? CL LL"
}

test "a grandchild's marks tell of a packet, and 280 plain kernels tell nothing" {
  expect found_in(with_two_plain_saved(), ["Poppy", "Barbara"]) == "CL L? L? L? L? L?"
  expect found_in(after_testing_both(), ["Poppy", "Barbara"]) == "CL LC LL LL L? LC"
}

test "the first release's garden has findings for a plant whose looks aren't recorded" {
  expect found_in(json.decode<Garden>(first_release_text()), ["Poppy", "Pip"])
    == "CL LL LL LC CC CC"
}

fn found_from(sightings: [(GivenName?, GivenName, GivenName, Pattern)], name: GivenName) -> Text {
  seen = sightings.map(((kernel, mother, father, pattern)) => {
    Sighting { name: kernel, mother, father, summer: 1, pattern }
  })

  letters(deduce(steps_for(seen)), name)
}

test "only a broad patch tells which of two unknown parents gave the activator" {
  expect found_from([(none, "Poppy", "Pip", :patched)], "Pip") == "?C"
  expect found_from([(none, "Poppy", "Pip", :patched)], "Poppy") == "??"
  expect found_from([(none, "Poppy", "Pip", :streaked)], "Pip") == "??"
  expect found_from([(none, "Poppy", "Pip", :freckled)], "Pip") == "??"
}

test "two plants of one packet count as one parent" {
  line: List<(GivenName?, GivenName, GivenName, Pattern)> = [
    ("Poppy", "Moonshine", "Moonshine 2", :plain),
    (none, "Poppy", "Sleeping Pearl", :streaked),
  ]
  expect found_from(line, "Moonshine 3") == "LC" and found_from(line, "Buttercup") == "LL"
}
