import test_tabs { BrowserTab, css }
import ../helpers/gardens { after_test_cross }
import ../helpers/pixels { resting_camera, tint_at }
import ../helpers/presses { open_garden, take_down }
import ../rules/ear { Cross }
import ../rules/garden { Garden }
import ../rules/keepsake
import ../shapes/cob

with test_tabs

// Counts the kernels straight from the numbers of the first cells to jump.
fn expected_cells(cross: Cross) -> List<Text> {
  var texts = List<Text>()
  for father, pollen in cross.pollen {
    own = cross.kernels().filter(kernel => kernel.father == father)
    firsts = own.map(kernel => kernel.skin().jumps.min() else 0)
    counts = [(0, 2048), (0, 1), (128, 2048), (16, 128), (1, 16)].map(
      ((from, to)) => firsts.count(first => from <= first < to)
    )
    texts.push(Text(pollen.father.name))
    for count in counts { texts.push("{count}") }
  }

  texts
}

test "the table counts each father's kernels, and follows the ear on the bench" {
  garden = after_test_cross(0)
  tab = open_garden(garden)
  take_down(tab, "Gran’s last ear")
  expect tab.texts(css(".tally th"))
    == ["Pollen parent", "Kernels", "Plain", "Freckled", "Streaked", "Patched"]
  expect tab.texts(css(".tally td")) == expected_cells(keepsake.cross)
  take_down(tab, "Sleeping Pearl × 3 plants")
  expect tab.texts(css(".tally td")) == expected_cells(garden.rack[0].cross)
}

// Kernel 7 of Gran's ear is Harlequin's, and its neighbor, kernel 8, is Ember's.
fn lit_kernels(tab: BrowserTab) -> List<Int> {
  [7, 8].filter(place => {
    tint_at(tab, "#ear", cob.stage_width, resting_camera(13).spot_of(place).at) != :other
  })
}

test "a father's name lights up his kernels, and shades their neighbors" {
  tab = open_garden(Garden(0))
  tab.click("Harlequin")
  expect lit_kernels(tab) == [7]
  tab.click("Ember")
  expect lit_kernels(tab) == [8]
  tab.click("Ember")
  expect lit_kernels(tab) == [7, 8]
}

test "the tally keeps clear of its edges" {
  tab = open_garden(Garden(0))
  tab.set_dark_mode(true)
  table = tab.bounding_box(css(".tally table"))
  for name in tab.bounding_boxes(css(".tally td button")) { expect name.x >= table.x + 8.0 }
  last = tab.bounding_box(css(".tally th:last-child button"))
  expect last.x + last.width < table.x + table.width
}
