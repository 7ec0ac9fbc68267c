import test_tabs { BrowserTab, css }
import ../helpers/gardens { after_poppys_summer, with_four_saved, without_book }
import ../helpers/pixels { expect_portrait }
import ../helpers/presses { open_book, open_entry, open_first_release, open_garden }
import ../rules/garden { Garden }
import ../rules/names { GivenName }

with test_tabs

fn generation(tab: BrowserTab, depth: Int) -> List<Text> {
  tab.texts(css(".depth-{depth} > li > .relative b"))
}

fn children(tab: BrowserTab) -> List<Text> { tab.texts(css(".children b")) }

fn heading(tab: BrowserTab) -> Text { tab.texts(css("#entry"))[0] }

const poppys_parents: List<Text> = ["Sleeping Pearl, summer 1", "Miller’s Gold, summer 1"]

test "a plant lists the kernels that it mothered and those that it fathered" {
  tab = open_book(with_four_saved())
  open_entry(tab, "Moonshine, summer 1")
  expect children(tab) == ["Maisie", "Pip"] and tab.has_text(css(".pedigree"), "Moonshine packet")
  tab.click(css(".children b", text: "Pip"))
  expect heading(tab) == "Pip" and children(tab).is_empty()
  expect generation(tab, 1) == ["Sleeping Pearl, summer 1", "Moonshine, summer 1"]
}

test "a pedigree names the very plants, though two of them are called Moonshine" {
  tab = open_book(after_poppys_summer())
  open_entry(tab, "Pip")
  expect generation(tab, 1) == ["Moonshine, summer 2", "Poppy"]
  expect tab.texts(css(".depth-1 > li > .relative small")) == ["Mother", "Father"]
  expect generation(tab, 2) == poppys_parents
  tab.click(css(".pedigree b", text: "Moonshine, summer 2"))
  expect heading(tab) == "Moonshine, summer 2" and children(tab) == ["Pip"]
  open_entry(tab, "Moonshine, summer 1")
  expect children(tab).is_empty()
  open_entry(tab, "Barbara")
  expect generation(tab, 1) == ["Poppy", "Poppy"]
  expect generation(tab, 2) == poppys_parents + poppys_parents
  open_entry(tab, "Poppy")
  expect tab.texts(css(".entry .fate")) == ["Grown in summer 2"]
  expect children(tab) == ["Pip", "Barbara"]
}

// Barbara's line goes on by itself for two more summers, to Maisie and then Cobb.
fn long_line() -> Garden {
  var garden = after_poppys_summer()
  for name in [GivenName("Barbara"), "Maisie"] {
    expect garden.sow_saved(name)
    garden.harvest()
    speckled = garden.rack[0].leftovers().first_where(it => it.pattern() != :plain)
    expect garden.pick(garden.rack[0].id, speckled?.place else 0) is not none
  }

  garden
}

test "a pedigree goes back to the great-grandparents, with portraits, and fits a phone" {
  set_time_limit(120s)
  garden = long_line()
  tab = open_book(garden)
  tab.resize(390, 800)
  open_entry(tab, "Cobb")
  expect generation(tab, 1) == ["Maisie"; 2] and generation(tab, 2) == ["Barbara"; 4]
  expect generation(tab, 3) == ["Poppy"; 8] and generation(tab, 4).is_empty()
  expect not tab.overflows_horizontally(css("html, .pedigree, .relative"))

  poppy = garden.book.kernels[0].birth else panic("it's recorded")
  eldest = ".depth-1 > :last-child .depth-2 > :last-child .depth-3 > :last-child"
  expect expect_portrait(tab, "{eldest} canvas", poppy.kernel) > 0
  tab.click(css("{eldest} button"))
  expect heading(tab) == "Poppy" and generation(tab, 1) == poppys_parents
}

test "pressing a kernel in the tin opens its entry" {
  tab = open_garden(with_four_saved())
  tab.click("Garden")
  tab.click(css(".saved b", text: "Barbara"))
  expect heading(tab) == "Barbara" and tab.is_focused(css("#entry"))
  expect generation(tab, 1) == poppys_parents
}

// Presses Tab until the target has the focus, and then presses Enter.
fn reach(tab: BrowserTab, target: Str) {
  for _ in 0..30 {
    if tab.is_focused(target) { break }
    tab.press("tab")
  }

  box = tab.bounding_box(target)
  expect tab.is_focused(target) and box.y >= 0.0 and box.y < 800.0 and box.x + box.width <= 390.0
  tab.press("enter")
}

test "a line can be traced on a phone, and by the keyboard" {
  set_time_limit(120s)
  tab = open_garden(after_poppys_summer())
  tab.resize(390, 800)
  expect not tab.overflows_horizontally(css("#screens"))
  tab.press_in("Bench", "end")
  tab.press("enter")
  reach(tab, css(".entry-row button", showing: "Moonshine, summer 2 × Poppy"))
  expect heading(tab) == "Pip" and not tab.is_visible("Search by name")
  reach(tab, css(".pedigree button", showing: "Poppy"))
  expect heading(tab) == "Poppy" and tab.bounding_box(css("#entry")).y >= 0.0
  reach(tab, css(".children button", showing: "Barbara"))
  expect heading(tab) == "Barbara" and not tab.overflows_horizontally(css("html"))
  reach(tab, "All entries")
  expect tab.is_focused(css(".entry-row button", showing: "Barbara"))
}

test "the first release's kernels link to their parents, but Poppy's aren't recorded" {
  tab = open_first_release()
  tab.click("Stud book")
  open_entry(tab, each("Pip", "Barbara"))
  expect generation(tab, 1) == ["Sleeping Pearl, summer 1", "Buttercup, summer 1"]
  tab.click(css(".pedigree b", text: "Buttercup, summer 1"))
  expect children(tab) == ["Pip", "Barbara"]
  open_entry(tab, "Poppy")
  expect tab.texts(css(".pedigree")) == ["Parents: Not recorded"]
}

test "an older kernel whose ear has gone keeps its parents' names, unlinked" {
  var garden = after_poppys_summer()
  garden.pop_ear(garden.rack[0].id)
  tab = open_book(Garden(0))
  tab.store(:local, "garden", without_book(garden))
  tab.reload()
  tab.click("Stud book")
  open_entry(tab, "Barbara")
  expect generation(tab, 1) == ["Poppy", "Poppy"] and tab.count(css(".pedigree button")) == 0
  open_entry(tab, "Pip")
  expect tab.texts(css(".depth-2")) == ["Not recorded"]
  tab.click(css(".pedigree b", text: "Poppy"))
  expect children(tab) == ["Pip"]
}
