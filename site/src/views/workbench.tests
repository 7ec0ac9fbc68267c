// What the bench makes of a freckled kernel.
import test_tabs { BrowserTab, css }
import ../helpers/gardens { after_poppys_summer, after_test_cross }
import ../helpers/presses { open_garden, plant, rename, take_down, walk_to }
import ../rules/ear { Ear }
import ../rules/garden { Garden }

with test_tabs

const hint =
  "Only late jumps: a sign of three doses of the activator, and the thicker they lie, the surer."

const by_chance =
  "Only late jumps, by chance. The stud book shows that one parent lacks the activator."

// Fetches an ear afresh, and reads the hint for one of its freckled kernels.
fn inference(tab: BrowserTab, ear: Ear, title: Str, place: Int) -> Text {
  for label in ["Gran’s last ear", title] { take_down(tab, label) }
  first = if ear == keepsake.last_ear {
    13
  } else {
    ear.cross.kernels().first_where(it => it.pattern() != :plain)?.place else panic("one is marked")
  }

  walk_to(tab, place, from: first)
  expect tab.has_text(css(".kernel h2"), "freckles")
  tab.texts(css(".inference"))[0]
}

test "freckles are put down to chance if the book shows that their father lacks the activator" {
  set_time_limit(120s)
  tested = after_test_cross(5)
  tab = open_garden(tested)
  for place in [98, 246] {
    expect inference(tab, tested.rack[1], "Miller’s Gold, open to the wind", place) == by_chance
    expect tab.texts(css(".kernel hgroup :is(h2, b)"))
      == ["Purple freckles on butter", "Sleeping Pearl"]
  }
}

test "the same goes for their mother, but not for a selfed carrier or for Gran's ear" {
  set_time_limit(120s)
  selfed = after_poppys_summer()
  tab = open_garden(selfed)
  for place in [124, 125] {
    expect inference(tab, selfed.rack[1], "Moonshine × Poppy", place) == by_chance
  }

  expect inference(tab, selfed.rack[0], "Poppy × itself", 12) == hint
  expect inference(tab, keepsake.last_ear, "Gran’s last ear", 3) == hint
}

test "each kernel goes by its own father, whatever its mother is called" {
  set_time_limit(120s)
  var mixed = after_test_cross(5)
  expect mixed.pick(mixed.rack[0].id, 8) == "Poppy"
  expect mixed.sow_saved("Poppy") and mixed.sow_packet(:sleeping_pearl)
  mixed.bed.set_bagged(0, true)
  for from in 0..2 { mixed.bed.dust(from, 0) }
  mixed.harvest()
  tab = open_garden(mixed)
  for name in ["Poppy", "Tiger Lily"] {
    rename(tab, "Poppy", name)
    tab.click("Bench")
    expect inference(tab, mixed.rack[0], "{name} × 2 plants", 137) == by_chance
    expect tab.texts(css(".kernel hgroup b")) == ["Sleeping Pearl"]
    expect inference(tab, mixed.rack[0], "{name} × 2 plants", 133) == hint
    expect tab.texts(css(".kernel hgroup b")) == [name]
  }
}

test "the hint stays while the book doesn't know, even if the hidden genes would tell" {
  set_time_limit(120s)
  var sisters = after_test_cross(5)
  for place in [8, 5] { expect sisters.pick(sisters.rack[0].id, place) is not none }
  expect sisters.sow_saved("Poppy") and sisters.sow_saved("Barbara")
  for plot in 0..2 {
    sisters.bed.set_bagged(plot, true)
    sisters.bed.dust(1 - plot, plot)
  }

  sisters.harvest()
  expect sisters.rack[0].cross.kernels()[173].genes.activator_dose() == 2
  expect inference(open_garden(sisters), sisters.rack[0], "Poppy × Barbara", 173) == hint
}

test "the hint gives way as soon as a later harvest rules it out, with no reload" {
  set_time_limit(120s)
  var grown = Garden(5)
  expect grown.sow_packet(:sleeping_pearl) and grown.sow_packet(:moonshine)
  grown.bed.set_bagged(0, true)
  grown.bed.dust(1, 0)
  grown.harvest()
  expect grown.pick(grown.rack[0].id, 0) == "Poppy"
  expect grown.sow_packet(:millers_gold) and grown.sow_saved("Poppy")
  for plot in 0..2 {
    grown.bed.set_bagged(plot, true)
    grown.bed.dust(1, plot)
  }

  grown.harvest()
  tab = open_garden(grown)
  expect inference(tab, grown.rack[0], "Miller’s Gold × Poppy", 34) == hint
  expect tab.texts(css(".kernel h2")) == ["Red freckles on butter"]
  plant(tab, ["Sleeping Pearl", "Miller’s Gold"])
  tab.click("Ripen and harvest")
  expect inference(tab, grown.rack[0], "Miller’s Gold × Poppy", 34) == by_chance
}
