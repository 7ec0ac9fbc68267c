import test_tabs { BrowserTab, css, wait }
import ../helpers/gardens { after_poppys_summer, pop_every_ear, with_four_saved }
import ../helpers/pixels { tint_at, tint_by_descent, under_lens }
import ../helpers/presses { ear_of, open_book, open_entry, open_first_release, progress }

with test_tabs

const test_cross_ear: List<Text> = [
  "Sleeping Pearl × 3 plants",
  "Miller’s Gold 95 40 0 21 34",
  "Moonshine 81 81 0 0 0",
  "Buttercup 104 104 0 0 0",
]

// Pops the ear that's on the bench, until there's none but Gran's.
fn pop_the_rack(tab: BrowserTab, ear_count: Int) {
  for _ in 0..ear_count {
    for label in ["Pop the leftovers", "Light the stove", "Done"] { tab.click(label) }
  }

  expect tab.texts(css(".ear h2")) == ["Gran’s last ear"]
}

test "popping every ear and a kernel loses nothing from the book" {
  set_time_limit(120s)
  tab = open_book(with_four_saved())
  expect ear_of(tab, "Sleeping Pearl, summer 1") == test_cross_ear
  tab.click("Bench")
  pop_the_rack(tab, 4)
  for label in ["Garden", "Pop Barbara", "Pop it"] { tab.click(label) }
  tab.reload()
  tab.click("Stud book")
  expect tab.is_visible("8 entries, newest first")
  expect ear_of(tab, "Sleeping Pearl, summer 1") == test_cross_ear
  expect ear_of(tab, "Barbara").is_empty() and tab.texts(css(".entry .fate")) == ["Popped"]
  expect tab.texts(css(".verdict")) == ["Carries", "Not known"]
  expect progress(tab) == "Ripe: 1,024 cells, 0 colored"
}

fn fits_its_sheet(tab: BrowserTab) -> Bool {
  sheet = tab.bounding_box(css(".its-ear"))
  tab.bounding_boxes(css(".tally td")).all(cell => cell.x + cell.width < sheet.x + sheet.width)
}

test "a kernel that was grown has its ear's tally, which fits a phone and leads to each father" {
  tab = open_book(after_poppys_summer())
  tab.resize(each(390, 1250), 800)
  expect ear_of(tab, "Poppy") == ["Poppy × itself", "Poppy 280 131 46 76 27"]
  expect fits_its_sheet(tab)
  expect ear_of(tab, "Moonshine, summer 1")[0] == "Moonshine, open to the wind"
  expect fits_its_sheet(tab) and not tab.overflows_horizontally(css("html"))
  tab.click(css(".tally button", text: "Buttercup"))
  expect tab.texts(css("#entry")) == ["Buttercup, summer 1"]
}

test "a tally sorts by the fathers' nicknames, and each still leads to its own entry" {
  var garden = with_four_saved()
  expect garden.sow_saved("Poppy") and garden.sow_saved("Barbara")
  garden.harvest()
  expect garden.rename("Barbara", "Zinnia") and garden.rename("Poppy", "Barbara")
  tab = open_book(garden)
  open_entry(tab, "Zinnia")
  for order in [["Barbara", "Zinnia"], ["Zinnia", "Barbara"]] {
    tab.click(css(".tally th:first-child button"))
    expect tab.texts(css(".tally tbody button")) == order.map(name => "{name}")
  }

  tab.click(css(".tally button", text: "Barbara"))
  expect tab.texts(css("#entry")) == ["Barbara"]
}

test "a grown kernel is still under the lens, with its replay and its quiz, and nothing is saved" {
  set_time_limit(120s)
  var garden = after_poppys_summer()
  pop_every_ear(edit garden)
  tab = open_book(garden)
  tab.set_frame_rate(4)
  saved = tab.stored(:local, "garden")
  open_entry(tab, "Poppy")
  expect tab.has_text(css(".about"), "Purple patches on cream")
  expect progress(tab) == "Ripe: 1,024 cells, 547 colored"
  expect tab.texts(css(".story"))[0].starts_with("14 jumps left")

  poppy = specimen.of((garden.book.kernels[0].birth else panic("it's recorded")).kernel)
  layout = specimen.layouts()[poppy.layout()]
  for cell in [1100, 1300, 1600, 1700] {
    at = under_lens(layout.center(cell))
    expect tint_at(tab, "#lens", 400.0, at) == tint_by_descent(cell, poppy.skin.jumps)
  }

  tab.type("Growth", "30")
  expect progress(tab) == "Round 3: 8 cells, 3 colored"
  tab.click("Play")
  wait(2s)
  expect progress(tab).starts_with("Round 5")
  tab.click("Test my eye")
  tab.click("Round 4")
  expect tab.is_visible(css("#close-up")) and tab.has_text(css(".story"), "The blocker left a cell")

  // Another entry has a lens of its own.
  tab.type("Growth", "30")
  tab.click(css(".children b", text: "Pip"))
  expect progress(tab).starts_with("Ripe") and not tab.is_visible(css("#close-up"))
  expect tab.stored(:local, "garden") == saved
}

test "the first release's tallies are kept, even if its ears are popped before anything else" {
  set_time_limit(120s)
  tab = open_first_release()
  saved = tab.stored(:local, "garden")
  is_popped = each(false, true)
  if is_popped {
    pop_the_rack(tab, 3)
    tab.reload()
  }

  tab.click("Stud book")
  expect tab.is_visible("7 entries, newest first")
  expect ear_of(tab, "Poppy") == ["Poppy × itself", "Poppy 280 116 63 63 38"]
  expect tab.has_text(css(".about"), "Looks: Not recorded") and not tab.is_visible(css("#lens"))
  for name in ["Miller’s Gold", "Buttercup"] {
    expect ear_of(tab, "{name}, summer 1") == ["Not recorded"]
  }

  expect tab.texts(css(".children b")) == ["Pip", "Barbara"]
  expect is_popped or tab.stored(:local, "garden") == saved
}
