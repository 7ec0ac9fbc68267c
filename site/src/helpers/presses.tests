// How a page test opens a garden, presses the controls and reads the words.
import json
import test_tabs { BrowserTab, css, open_blank_tab }
import ./gardens { first_release_text }
import ../rules/garden { Garden }

// Opens a garden that has been saved, so that a test knows its luck and its history.
pub fn open_garden(garden: Garden, has_touch: Bool = false) -> BrowserTab {
  tab = open_blank_tab()
  if has_touch { tab.add_touch_screen() }
  tab.set_reduced_motion(true)
  tab.store(:local, "garden", json.encode(garden))
  tab.visit("/")
  tab
}

pub fn open_first_release() -> BrowserTab {
  tab = open_blank_tab()
  tab.set_reduced_motion(true)
  tab.store(:local, "garden", first_release_text())
  tab.visit("/")
  tab
}

pub fn open_book(garden: Garden) -> BrowserTab {
  tab = open_garden(garden)
  tab.click("Stud book")
  tab
}

pub fn plant(tab: BrowserTab, names: [Str]) {
  tab.click("Garden")
  for name in names { tab.click("Plant {name}") }
}

pub fn carry_pollen(tab: BrowserTab, from: Str, to: Str) {
  tab.click("Take pollen from {from}")
  tab.click("Dust the silks of {to}")
}

pub fn progress(tab: BrowserTab) -> Text { tab.texts(css(".progress"))[0] }

pub fn open_entry(tab: BrowserTab, title: Str) {
  if tab.is_visible("All entries") { tab.click("All entries") }
  tab.type("Search by name", title)
  tab.click(css(".entry-row b", text: title))
  expect tab.texts(css("#entry")) == [title]
}

pub fn rename(tab: BrowserTab, title: Str, typed: Str) {
  tab.click("Stud book")
  open_entry(tab, title)
  tab.click("Rename")
  tab.type("New name", typed)
  tab.press("enter")
  expect tab.texts(css("#entry")) == [typed.trim()] and not tab.is_visible(css("dialog"))
}
