// How a page test opens a garden, presses the controls and reads the words.
import json
import test_tabs { BrowserTab, css, open_blank_tab }
import ./gardens { first_release_text }
import ../rules/ear { Place, row_count, row_length }
import ../rules/garden { Garden }

// Opens a garden that has been saved, so that a test knows its luck and its history.
pub fn open_garden(garden: Garden, has_touch: Bool = false) -> BrowserTab {
  tab = open_blank_tab()
  if has_touch { tab.add_touch_screen() }
  tab.set_reduced_motion(true)
  tab.store(:local, "garden", json.encode(garden))
  tab.visit("/")
  tab
}

pub fn open_first_release() -> BrowserTab {
  tab = open_blank_tab()
  tab.set_reduced_motion(true)
  tab.store(:local, "garden", first_release_text())
  tab.visit("/")
  tab
}

pub fn open_book(garden: Garden) -> BrowserTab {
  tab = open_garden(garden)
  tab.click("Stud book")
  tab
}

pub fn saved_garden(tab: BrowserTab) -> Garden {
  json.decode<Garden>(tab.stored(:local, "garden") else panic("it was saved"))
}

pub fn plant(tab: BrowserTab, names: [Str]) {
  tab.click("Garden")
  for name in names { tab.click("Plant {name}") }
}

pub fn carry_pollen(tab: BrowserTab, from: Str, to: Str) {
  tab.click("Take pollen from {from}")
  tab.click("Dust the silks of {to}")
}

// Brings the ear that has this title from the rack to the bench.
pub fn take_down(tab: BrowserTab, title: Str) { tab.click(css(".rack span", text: title)) }

// Goes to a kernel by the arrow keys. That's by way of the butt, so if the chosen kernel is
// anywhere in the first row, `from` can be left out.
pub fn walk_to(tab: BrowserTab, place: Place, from: Place = row_length - 1) {
  tab.focus(css("#ear"))
  for _ in 0..from % row_length { tab.press("left") }
  for _ in 0..place % row_length { tab.press("right") }
  for _ in 0..(place / row_length - from / row_length).floor_mod(row_count) { tab.press("down") }
}

// Moves the replay to the end of a round, and then on by some cells.
pub fn go_to(tab: BrowserTab, round: Int, steps: Int = 0) {
  tab.type("Growth", "{10 * round}")
  for _ in 0..steps { tab.click("One cell on") }
}

pub fn progress(tab: BrowserTab) -> Text { tab.texts(css(".progress"))[0] }

pub fn open_entry(tab: BrowserTab, title: Str) {
  if tab.is_visible("All entries") { tab.click("All entries") }
  tab.type("Search by name", title)
  tab.click(css(".entry-row b", text: title))
  expect tab.texts(css("#entry")) == [title]
}

// The title and the tally of the ear that's in this entry.
pub fn ear_of(tab: BrowserTab, title: Str) -> List<Text> {
  open_entry(tab, title)
  tab.texts(css(".its-ear p, .its-ear tbody tr"))
}

pub fn rename(tab: BrowserTab, title: Str, typed: Str) {
  tab.click("Stud book")
  open_entry(tab, title)
  tab.click("Rename")
  tab.type("New name", typed)
  tab.press("enter")
  expect tab.texts(css("#entry")) == [typed.trim()] and not tab.is_visible(css("dialog"))
}
