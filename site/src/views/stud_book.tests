import test_tabs { BrowserTab, css, wait }
import ../helpers/gardens {
  after_fifty_summers, after_poppys_summer, after_test_cross, with_four_saved,
}
import ../helpers/pixels { expect_portrait }
import ../helpers/presses {
  carry_pollen, open_book, open_entry, open_first_release, open_garden, plant,
}
import ../rules/garden { Garden }

with test_tabs

fn listed(tab: BrowserTab) -> List<Text> { tab.texts(css(".entry-row b")) }

fn row_of(tab: BrowserTab, title: Str) -> List<Text> {
  tab.type("Search by name", title)
  expect listed(tab) == [title]
  tab.texts(css(".entry-row small"))
}

const first_summer: List<Text> = [
  "Sleeping Pearl, summer 1",
  "Miller’s Gold, summer 1",
  "Moonshine, summer 1",
  "Buttercup, summer 1",
]

fn says_empty(tab: BrowserTab) -> Bool {
  tab.is_visible("The book is empty. Harvest a plant or save a kernel, and it gets an entry here.")
}

test "a new garden's book is empty, and a plant that's pulled up makes no entry" {
  tab = open_book(Garden(5))
  expect says_empty(tab)
  plant(tab, ["Moonshine"])
  tab.click("Pull up Moonshine")
  tab.click("Stud book")
  expect says_empty(tab) and listed(tab).is_empty()
}

test "a harvest's plants and the kernels that are saved are listed, newest first" {
  tab = open_book(after_test_cross(5))
  expect listed(tab) == first_summer and tab.is_visible("4 entries, newest first")
  tab.click("Bench")
  tab.click("Save seed")
  tab.click("Stud book")
  expect listed(tab) == ["Poppy"] + first_summer
  expect listed(open_book(after_poppys_summer()))
    == ["Pip", "Barbara", "Moonshine, summer 2", "Poppy"] + first_summer
}

test "a kernel's row has its portrait, looks and parents, and says what became of it" {
  set_time_limit(120s)
  garden = with_four_saved()
  tab = open_book(garden)
  expect row_of(tab, "Poppy") == [
    "Purple patches on cream",
    "Sleeping Pearl, summer 1 × Miller’s Gold, summer 1",
    "In the tin",
  ]
  expect expect_portrait(tab, ".entry-row canvas", garden.tin[3].kernel) > 0
  expect row_of(tab, "Maisie")[1] == "Moonshine, summer 1 × Buttercup, summer 1"
  expect expect_portrait(tab, ".entry-row canvas", garden.tin[0].kernel) == 0

  plant(tab, ["Poppy"])
  tab.click("Pop Barbara")
  tab.click("Pop it")
  tab.click("Stud book")
  expect row_of(tab, "Poppy")[2] == "Growing" and row_of(tab, "Barbara")[2] == "Popped"
  tab.click("Garden")
  tab.click("Ripen and harvest")
  tab.click("Stud book")
  expect row_of(tab, "Poppy")[2] == "Grown in summer 2" and row_of(tab, "Pip")[2] == "In the tin"
}

test "the search goes by an entry's own name, however it's typed" {
  tab = open_book(after_poppys_summer())
  tab.type("Search by name", "moon")
  expect listed(tab) == ["Moonshine, summer 2", "Moonshine, summer 1"]
  expect tab.is_visible("2 of 8 entries")
  tab.type("Search by name", " miller's ")
  expect listed(tab) == ["Miller’s Gold, summer 1"]
  tab.type("Search by name", "Harlequin")
  expect listed(tab).is_empty() and tab.is_visible("No entry has that name.")
}

test "the search finds a kernel by its nickname, with either apostrophe, and not by its old name" {
  var garden = after_poppys_summer()
  expect garden.rename("Barbara", "Zoë's  2nd") and garden.rename("Pip", "Gran’s pick")
  tab = open_book(garden)
  for (typed, found) in [
    ("Zoë's 2", "Zoë's 2nd"), ("zoe’s", "Zoë's 2nd"), ("gran's", "Gran’s pick"),
  ] {
    tab.type("Search by name", typed)
    expect listed(tab) == [found]
  }

  tab.type("Search by name", "Barbara")
  expect listed(tab).is_empty()
}

test "starting over warns that it empties the book, and does" {
  tab = open_book(with_four_saved())
  open_entry(tab, "Moonshine, summer 1")
  tab.type("Search by name", "Poppy")
  tab.click("Notebook")
  tab.click("Start a new garden")
  expect tab.has_text(css("dialog"), "the stud book will be emptied")
  tab.click("Start over")
  tab.click("Stud book")
  expect says_empty(tab)
  plant(tab, ["Moonshine"])
  tab.click("Ripen and harvest")
  tab.click("Stud book")
  expect listed(tab) == ["Moonshine, summer 1"] and tab.count(css("#entry")) == 0
}

test "the first release's garden has seven entries" {
  tab = open_first_release()
  tab.click("Stud book")
  expect listed(tab)[..3] == ["Pip", "Barbara", "Poppy"]
  expect listed(tab)[3..].sorted() == first_summer.sorted()
  expect row_of(tab, "Poppy")
    == ["Looks: Not recorded", "Parents: Not recorded", "Grown in summer 2"]
  expect row_of(tab, "Pip")[1..] == ["Sleeping Pearl, summer 1 × Buttercup, summer 1", "Growing"]
}

// A test's clock can't time the page, so this checks that the long lists only draw what's in view.
test "a garden of fifty summers is saved, opens again, and can be read to its first entry" {
  set_time_limit(180s)
  is_replanted = each(true, false)
  tab = open_garden(after_fifty_summers(is_replanted))
  tab.click("Save seed")
  plant(tab, ["Moonshine", "Wren 9"])
  carry_pollen(tab, "Moonshine", "Wren 9")
  expect tab.count(css(".saved")) < 40
  expect (tab.stored(:local, "garden") else panic("it was saved")).size < 400_000

  tab.reload()
  tab.click("Stud book")
  expect tab.is_visible("{if is_replanted { 305 } else { 501 }} entries, newest first")
  expect listed(tab).size < 40 and listed(tab)[0] == "Wren 9"
  tab.scroll_by(css("#entries"), 0.0, 100_000.0)
  wait(1s)
  tab.click(css(".entry-row b", text: "Sleeping Pearl, summer 1"))
  expect tab.count(css(".its-ear tbody tr")) == 6

  // On a phone the list is hidden meanwhile, and has to find its place again.
  tab.resize(390, 800)
  tab.click("All entries")
  wait(1s)
  expect tab.is_focused(css("#entry-{if is_replanted { 299 } else { 495 }}"))
  expect row_of(tab, "Wren 9")[2] == "Growing"
}
