import test_tabs { BrowserTab, css }
import ../helpers/gardens { after_testing_both, with_four_saved }
import ../helpers/presses { open_book, open_entry, open_first_release, open_garden, rename }
import ../rules/garden { Garden }

with test_tabs

// The packets come first, and then the saved kernels, newest first.
fn in_the_tin(tab: BrowserTab) -> List<Text> {
  tab.click("Garden")
  tab.texts(css(".tin .verdict")).chunks(2).map(pair => pair.join(", "))
}

fn in_the_book(tab: BrowserTab, title: Str) -> List<Text> {
  open_entry(tab, title)
  tab.texts(css(".entry .findings dd"))
}

test "a new tin tells only what Gran did, wherever the activator is" {
  tab = open_garden(Garden(each(0, 1, 4)))
  expect in_the_tin(tab)
    == ["Carries, Lacks", "Lacks, Not known", "Lacks, Not known", "Lacks, Not known"]
  expect tab.texts(css(".tin dt"))[..2] == ["Blocked gene", "Activator"]
}

test "the tin and the book agree about the test cross, and the book says why" {
  tab = open_garden(with_four_saved())
  expect in_the_tin(tab) == [
    "Carries, Lacks", "Lacks, Carries", "Lacks, Lacks", "Lacks, Lacks",
    "Lacks, Lacks", "Carries, Lacks", "Carries, Not known", "Carries, Carries",
  ]
  tab.click("Stud book")
  marked = "It’s marked, and a mark takes both genes."
  expect in_the_book(tab, "Poppy") == ["Carries", marked, "Carries", marked]
  expect in_the_book(tab, "Barbara") == [
    "Carries",
    "Sleeping Pearl is one of its parents, and gives it to every child.",
    "Not known",
  ]
  expect in_the_book(tab, "Pip")[2..] == [
    "Lacks",
    "Its mother, Sleeping Pearl, summer 1, lacks it, and so does its father, Moonshine, summer 1.",
  ]
  expect in_the_book(tab, "Miller’s Gold, summer 1") == [
    "Lacks",
    "Of Gran’s four packets, just Sleeping Pearl has it.",
    "Carries",
    "Poppy has a broad patch, which only comes of an activator in the pollen. Its father is Miller’s Gold, summer 1. A packet’s plants are all alike.",
  ]
  expect in_the_book(tab, "Buttercup, summer 1")[2..]
    == ["Lacks", "Only one packet has the activator, and Miller’s Gold has been shown to carry it."]
}

test "an ear's marks tell of its mother, and through her of a packet" {
  tab = open_book(after_testing_both())
  expect in_the_book(tab, "Poppy") == [
    "Lacks",
    "It has Miller’s Gold, summer 1 on both sides, and that plant lacks it.",
    "Not known",
  ]
  expect tab.texts(css(".its-ear tbody tr")) == ["Sleeping Pearl 280 280 0 0 0"]
  expect in_the_book(tab, "Barbara")[2..] == [
    "Carries",
    "A kernel on the ear of Barbara is marked and so carries it, but its father, Sleeping Pearl, summer 2, lacks it. So it came from its mother, Barbara.",
  ]
  expect in_the_book(tab, "Miller’s Gold, summer 1")[2..] == [
    "Carries",
    "Barbara has been shown to carry it, and has Miller’s Gold, summer 1 on both sides. A packet’s plants are all alike.",
  ]
  expect in_the_book(tab, "Sleeping Pearl, summer 2")[0] == "Carries"
  expect tab.texts(css(".its-ear p"))[0] == "Sleeping Pearl, bare"
  expect tab.has_text(css(".its-ear"), "A bare cob.")
  expect in_the_tin(tab) == ["Carries, Lacks", "Lacks, Carries", "Lacks, Lacks", "Lacks, Lacks"]
}

test "the first release's garden has its findings" {
  tab = open_first_release()
  tab.click("Stud book")
  reason = "A kernel on the ear of Poppy is marked and so carries it, and has Poppy on both sides."
  expect in_the_book(tab, "Poppy")[..3] == ["Carries", reason, "Carries"]
  _ = in_the_book(tab, "Buttercup, summer 1")
  expect tab.texts(css(".entry .verdict")) == ["Lacks", "Carries"]
}

test "a broad patch on another plant's ear tells of its father, by the father's new name" {
  var garden = Garden(5)
  expect garden.sow_packet(:millers_gold)
  garden.harvest()
  expect garden.pick(garden.rack[0].id, 13) == "Poppy"
  expect garden.sow_packet(:sleeping_pearl) and garden.sow_saved("Poppy")
  for plot in 0..2 {
    garden.bed.set_bagged(plot, true)
    garden.bed.dust(1, plot)
  }

  garden.harvest()
  tab = open_garden(garden)
  rename(tab, "Poppy", "Rosie")
  expect in_the_book(tab, "Rosie")[2..] == [
    "Carries",
    "A kernel on the ear of Sleeping Pearl, summer 2 has a broad patch, which only comes of an activator in the pollen. Its father is Rosie.",
  ]
}
