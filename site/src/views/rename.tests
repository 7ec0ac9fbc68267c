import json
import test_tabs { BrowserTab, css, open_tab, role, wait }
import ../helpers/gardens { after_poppys_summer, after_test_cross, with_four_saved }
import ../helpers/presses {
  carry_pollen, ear_of, open_book, open_entry, open_first_release, open_garden, plant, rename,
  saved_garden, take_down, walk_to,
}
import ../rules/bed
import ../rules/garden { Garden }
import ../rules/nicknames { Nicknames }
import ../words/records
import ../words/titles

with test_tabs

fn found(tab: BrowserTab, typed: Str) -> List<Text> {
  tab.type("Search by name", typed)
  tab.texts(css(".entry-row b"))
}

// Saves a kernel from the first row of the ear that's on the bench.
fn save_seed(tab: BrowserTab, place: Int, name: Str) {
  walk_to(tab, place)
  tab.click("Save seed")
  expect tab.is_visible("This kernel is in the seed tin as {name}.")
}

fn with_tiger_lily() -> Garden {
  var garden = after_test_cross(5)
  expect garden.pick(garden.rack[0].id, 8) == "Poppy" and garden.rename("Poppy", "Tiger Lily")
  garden
}

fn with_renamed_poppy(name: Str) -> Garden {
  var garden = after_poppys_summer()
  expect garden.rename("Poppy", name)
  garden
}

test "a new name is saved, and is the one that the tin and the search know" {
  set_time_limit(120s)
  tab = open_garden(after_test_cross(5))
  save_seed(tab, 8, "Poppy")
  rename(tab, "Poppy", "Tiger Lily")
  expect saved_garden(tab) == with_tiger_lily()
  tab.reload()
  tab.click("Garden")
  expect tab.texts(css(".saved b, .saved small"))[..2] == ["Tiger Lily", "Purple patches on cream"]
  tab.click("Stud book")
  expect found(tab, "tiger") == ["Tiger Lily"] and found(tab, "poppy").is_empty()
  open_entry(tab, "Moonshine, summer 1")
  expect not tab.is_visible(role(:button, "Rename"))
  open_entry(tab, "Tiger Lily")
  expect tab.is_visible(role(:button, "Rename"))
}

test "a growing kernel is renamed with its bag and its pollen, and grows the same" {
  set_time_limit(120s)
  tab = open_garden(with_tiger_lily())
  plant(tab, ["Tiger Lily", "Moonshine"])
  for name in ["Tiger Lily", "Moonshine"] {
    tab.click("Bag the ear of {name}")
    carry_pollen(tab, "Tiger Lily", name)
  }

  rename(tab, "Tiger Lily", "Old Stripy")
  tab.click("Garden")
  expect tab.texts(css(".plot h3")) == ["Old Stripy", "Moonshine"]
  expect tab.texts(css(".pollen li")) == ["Its own pollen", "Old Stripy"]
  expect tab.is_checked("Bag the ear of Old Stripy") and tab.is_checked("Bag the ear of Moonshine")
  tab.click("Ripen and harvest")
  expect tab.texts(css(".rack span"))[..2] == ["Old Stripy × itself", "Moonshine × Old Stripy"]
  expect tab.texts(css(".tally tbody tr")) == ["Old Stripy 280 131 46 76 27"]
  save_seed(tab, 0, "Barbara")
  take_down(tab, "Moonshine × Old Stripy")
  expect tab.texts(css(".tally tbody tr")) == ["Old Stripy 280 213 2 39 26"]
  save_seed(tab, 0, "Pip")
  expect saved_garden(tab) == with_renamed_poppy("Old Stripy")
}

fn expect_no_old_name(tab: BrowserTab) {
  for name in ["Poppy", "Tiger Lily", "Old Stripy"] { expect not tab.screen().contains(name) }
}

test "a grown kernel is renamed on its ears, its children, its ribbons and in reasons" {
  set_time_limit(120s)
  tab = open_garden(with_renamed_poppy("Old Stripy"))
  rename(tab, "Old Stripy", "Queen Bee")
  tab.click("Bench")
  expect tab.texts(css(".rack span"))[0] == "Queen Bee × itself"
  expect tab.texts(css(".kernel hgroup b")) == ["Queen Bee"]
  tab.click("Garden")
  expect tab.texts(css(".saved .muted")) == ["Moonshine × Queen Bee", "Queen Bee × Queen Bee"]
  tab.click("Ribbons")
  expect tab.texts(css(".rubies small, .stardust small"))
    == ["Won by Queen Bee in summer 2", "Won by Queen Bee in summer 2"]
  tab.click("Stud book")
  open_entry(tab, "Barbara")
  expect tab.texts(css(".depth-1 > li > .relative b")) == ["Queen Bee", "Queen Bee"]
  open_entry(tab, "Miller’s Gold, summer 1")
  expect tab.texts(css(".reason"))[1].starts_with("Queen Bee has a broad patch")

  for row in 0..found(tab, "").size {
    tab.click(css("#entry-{row}"))
    expect_no_old_name(tab)
  }

  for screen in ["Bench", "Garden", "Ribbons", "Notebook"] {
    tab.click(screen)
    expect_no_old_name(tab)
  }
}

test "a popped kernel is renamed, less the spaces at either end" {
  tab = open_garden(with_renamed_poppy("Queen Bee"))
  for label in ["Garden", "Pop Barbara", "Pop it"] { tab.click(label) }
  rename(tab, "Barbara", " Zoë's 2nd ")
  expect tab.texts(css("#entry, .entry .fate")) == ["Zoë's 2nd", "Popped"]
  open_entry(tab, "Queen Bee")
  expect tab.texts(css(".children b")) == ["Pip", "Zoë's 2nd"]
  expect found(tab, "Zoë's") == ["Zoë's 2nd"]
}

test "a refusal says why, and neither that, Escape nor Cancel changes anything" {
  set_time_limit(120s)
  tab = open_book(with_tiger_lily())
  saved = tab.stored(:local, "garden")
  open_entry(tab, "Tiger Lily")
  tab.click("Rename")
  for (typed, why) in [
    ("", "A name needs at least one character that isn’t a space."),
    ("abcdefghijklmnopqrstuvwxy", "That’s too long. A name can have up to 24 characters."),
    ("   ", "A name needs at least one character that isn’t a space."),
    ("Moonshine 2", "That name is kept for one of Gran’s packets and its plants."),
  ] {
    tab.type("New name", typed)
    tab.press("enter")
    expect tab.texts(css("#refusal")) == [why] and tab.value("New name") == typed
  }

  tab.type("New name", "Rosie")
  if each(true, false) { tab.press("escape") } else { tab.click("Cancel") }
  expect tab.texts(css("#entry")) == ["Tiger Lily"] and tab.stored(:local, "garden") == saved
  tab.click("Rename")
  expect tab.value("New name") == "Tiger Lily" and not tab.has_text(css("dialog"), "That name")
}

test "a kernel is renamed by the keyboard alone" {
  tab = open_book(with_tiger_lily())
  tab.press_in(css("#entry-0"), "enter")
  for _ in 0..2 { tab.press("tab") }
  tab.press("enter")
  for _ in 0..24 { tab.press("W") }
  tab.press("enter")
  expect tab.texts(css("#entry")) == ["W".repeat(24)] and tab.is_focused("Rename")
}

// Text that's wider than its box would run over whatever is beside it.
fn expect_all_fits(tab: BrowserTab) {
  boxes =
    ".sheet:not(.tally), .saved, .seed, .tag, .carried, .entry-row button, .relative, .rack li"
  texts = "main :is(h2, h3, p, dd, b, small), .carried span, .rack span, .tally tbody button"
  for selector in ["html", boxes, texts] {
    expect tab.count(css(selector)) > 0 and not tab.overflows_horizontally(css(selector))
  }

  // A table's frame overhangs its sheet whatever is in it, so the tally goes by its cells.
  if tab.count(css(".tally")) == 0 { return }
  sheet = tab.bounding_box(css(".sheet.tally, .its-ear"))
  expect tab.bounding_boxes(css(".tally td")).all(it => it.x + it.width < sheet.x + sheet.width)
}

test "the widest name runs over nothing, and no screen scrolls sideways" {
  set_time_limit(120s)
  name = "W".repeat(24)
  var garden = with_tiger_lily()
  expect garden.rename("Poppy", name)
  tab = open_garden(garden)
  tab.resize(each(390, 560, 610, 970), 800)
  tab.click("Garden")
  expect_all_fits(tab)
  plant(tab, [name, "Moonshine"])
  carry_pollen(tab, name, "Moonshine")
  tab.click("Take pollen from {name}")
  expect_all_fits(tab)
  for label in ["Ripen and harvest", "Save seed", "Garden", "Ribbons", "Stud book"] {
    tab.click(label)
    expect_all_fits(tab)
  }

  for title in ["Barbara", "Miller’s Gold, summer 1", name] {
    open_entry(tab, title)
    expect_all_fits(tab)
  }

  tab.click("Rename")
  expect not tab.overflows_horizontally(css("html, dialog"))
}

test "a kernel of the first release is renamed, though its looks aren't recorded" {
  tab = open_first_release()
  rename(tab, "Poppy", "Founder")
  tab.reload()
  expect tab.texts(css(".rack span"))[0] == "Founder × itself"
  tab.click("Stud book")
  expect ear_of(tab, "Founder") == ["Founder × itself", "Founder 280 116 63 63 38"]
  expect tab.has_text(css(".about"), "Looks: Not recorded")
  expect tab.texts(css(".pedigree")) == ["Parents: Not recorded"]
}

test "another kernel's name is refused, and the next try keeps the entry's place and its lens" {
  tab = open_book(with_four_saved())
  listed = found(tab, "")
  tab.click(css(".entry-row b", text: "Barbara"))
  tab.type("Growth", "30")
  tab.click("Rename")
  tab.type("New name", "pip")
  tab.click("Save name")
  expect tab.is_visible("Another kernel is already called Pip.") and tab.is_focused("New name")
  tab.type("New name", "Aster")
  tab.click("Save name")
  expect tab.texts(css(".entry-row b")) == listed.map(title => title.replace("Barbara", "Aster"))
  expect tab.texts(css("#entry, [aria-current=true] b")) == ["Aster", "Aster"]
  expect tab.value("Growth") == "30"
  tab.click("All entries")
  expect tab.is_focused(css("#entry-2"))
}

test "a search is dropped only if the new name would take the entry out of the list" {
  tab = open_book(with_four_saved())
  rename(tab, "Barbara", "Barbara the Great")
  expect tab.texts(css(".entry-row b")) == ["Barbara the Great"]
  rename(tab, "Barbara the Great", "Aster")
  expect tab.value("Search by name").is_empty()
  expect tab.texts(css(".entry-row b"))[..4] == ["Maisie", "Pip", "Aster", "Poppy"]
}

test "the message that a kernel was saved doesn't go on showing its old name" {
  set_time_limit(120s)
  tab = open_garden(after_test_cross(5))
  for place, name in ["Poppy", "Barbara", "Pip"] { save_seed(tab, place, name) }
  tab.click("Stud book")
  open_entry(tab, "Barbara")
  tab.click("Rename")
  tab.type("New name", "Rosie")
  expect tab.count(css(".toast")) == 3
  tab.press("enter")
  expect tab.count(css(".toast")) == 2 and not tab.screen().contains("Barbara")
  expect tab.is_focused("Rename")
}

test "two tabs can't give one name to two kernels, and each shows what the other chose" {
  first = open_book(with_four_saved())
  second = open_tab("/")
  open_entry(first, "Poppy")
  first.click("Rename")
  first.type("New name", "Rosie")
  rename(second, "Pip", "Rosie")
  wait(100ms)
  first.press("enter")
  expect first.has_text(css(".toast"), "Your garden has changed in another tab")
  expect found(first, "")[..4] == ["Maisie", "Rosie", "Barbara", "Poppy"]
  expect saved_garden(first).nicknames.chosen.keys() == ["Pip"]
}

test "a name doesn't go to a garden that this tab hasn't shown" {
  tab = open_book(with_tiger_lily())
  open_entry(tab, "Tiger Lily")
  tab.click("Rename")
  tab.type("New name", "Rosie")
  tab.store(:local, "garden", json.encode(with_four_saved()), is_heard: false)
  tab.press("enter")
  expect tab.has_text(css(".toast"), "Your garden has changed in another tab")
  expect saved_garden(tab) == with_four_saved()
}

const pages_own = "The page uses those words itself, so they can’t be a kernel’s name."

test "a name that could be mistaken is refused with its reason, and one that's longer is taken" {
  set_time_limit(120s)
  tab = open_book(with_four_saved())
  rename(tab, "Poppy", "Rock 'n' Roll")
  expect found(tab, "Rock ‘n’ Roll") == ["Rock 'n' Roll"]
  open_entry(tab, "Barbara")
  tab.click("Rename")
  packets = "That name is kept for one of Gran’s packets and its plants."
  for (typed, why) in [
    ("Rock ‘n’ Roll", "Another kernel is already called Rock 'n' Roll."),
    ("Millerʼs Gold", packets),
    ("Miller‘s Gold", packets),
    ("Itself", pages_own),
    ("3 plants", pages_own),
    ("EMBER", pages_own),
    ("Gran's last ear", pages_own),
    ("\u{2800}", "A name needs at least one character that isn’t a space."),
  ] {
    tab.type("New name", typed)
    tab.press("enter")
    expect tab.texts(css("#refusal")) == [why]
  }

  tab.click("Cancel")
  rename(tab, "Barbara", "Ember Queen")
  rename(tab, "Ember Queen", "7 plants")
}

test "a garden that already has such names keeps them, and its kernels are planted and renamed" {
  set_time_limit(120s)
  names: List<Str> = ["Rock 'n' Roll", "Rock ‘n’ Roll", "itself", "\u{2800}"]
  var chosen = Map<Text, Text>()
  for i, given in ["Poppy", "Barbara", "Pip", "Maisie"] { chosen[given] = names[i] }
  tab = open_garden(Garden(0))
  text = json.encode(with_four_saved()).replace(`"chosen":{}`, `"chosen":` + json.encode(chosen))
  tab.store(:local, "garden", text)
  tab.reload()
  plant(tab, names)
  expect tab.texts(css(".plot h3")) == chosen.values()
  rename(tab, "itself", "Solo")
  rename(tab, "Rock ‘n’ Roll", "Skiffle")
  rename(tab, "\u{2800}", "Dots")
  tab.click("Garden")
  expect tab.texts(css(".plot h3")) == ["Rock 'n' Roll", "Skiffle", "Solo", "Dots"]
}

// These are read off the page, so the test follows any change to their wording.
test "no kernel can take the words that the page puts where a name could be" {
  set_time_limit(120s)
  tab = open_garden(Garden(5))
  var phrases = tab.texts(css(".ear h2, .tally tbody button"))
  plant(tab, ["Moonshine"])
  carry_pollen(tab, "Moonshine", "Moonshine")
  phrases.extend(tab.texts(css(".pollen li, .plot:last-child .tag")))
  phrases.push(records.not_recorded)
  for count in 1..=bed.plot_count {
    title = titles.of_cross("Pip", List.filled(count, "Pip"), true, Nicknames())
    phrases.push(title.strip_prefix("Pip × ") else panic("it's a cross"))
  }

  expect Set.of(phrases).size == 13
  tab.click("Ripen and harvest")
  for label in ["Save seed", "Stud book", css("#entry-0"), "Rename"] { tab.click(label) }
  for phrase in phrases {
    for typed in [phrase, " {phrase.upper_ascii().replace(" ", "  ").replace("’", "ʼ")}\u{200b}"] {
      tab.type("New name", typed)
      tab.press("enter")
      expect tab.texts(css("#refusal")) == [pages_own]
    }

    expect nicknames.fault_of("{phrase} Jr") is none and nicknames.fault_of("My {phrase}") is none
  }
}

test "a right-to-left name is saved as typed, and is found as typed or as copied from the page" {
  name = "\u{5e9}\u{5e8}\u{5d4} 2"
  tab = open_book(with_four_saved())
  for label in [css("#entry-0"), "Rename"] { tab.click(label) }
  tab.type("New name", name)
  tab.press("enter")
  expect saved_garden(tab).nicknames.chosen.values().map(it => it.as_typed()) == [name]
  [title] = tab.texts(css("#entry")) else panic("its entry is open")
  for typed in [name, title, "\u{5d4} 2"] { expect found(tab, typed) == [title] }
  tab.click("Rename")
  expect tab.value("New name") == name and tab.count(css("input:dir(rtl)")) == 2
}

test "once two kernels have swapped names, Pop asks about and pops the one that it's beside" {
  set_time_limit(120s)
  tab = open_garden(after_test_cross(5))
  save_seed(tab, 8, "Poppy")
  save_seed(tab, 5, "Barbara")
  for (title, typed) in [("Poppy", "Rosie"), ("Barbara", "Poppy"), ("Rosie", "Barbara")] {
    rename(tab, title, typed)
  }

  for label in ["Garden", "Pop Poppy"] { tab.click(label) }
  expect tab.is_visible("Pop Poppy?")
  tab.click("Pop it")
  expect tab.texts(css(".saved b, .saved small:not(.muted)"))
    == ["Barbara", "Purple patches on cream"]
  tab.click("Stud book")
  open_entry(tab, "Poppy")
  expect tab.texts(css(".about hgroup p")) == ["Plain cream", "Popped"]
}

test "a kernel's message also goes when it's renamed in another tab, and the next one's stays" {
  set_time_limit(120s)
  first = open_garden(after_test_cross(5))
  second = open_tab("/")
  for place, name in ["Poppy", "Barbara"] { save_seed(first, place, name) }
  expect first.count(css(".toast")) == 2
  rename(second, "Poppy", "Rosie")
  wait(100ms)
  expect first.texts(css(".toast")) == ["This kernel is in the seed tin as Barbara. ×"]
}
