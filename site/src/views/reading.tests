// The quiz, taken by looking at the page and counting.
import test_tabs { BrowserTab, TestColor, css }
import ../helpers { open_garden, tint_of }
import ../rules/garden { Garden }

with test_tabs

fn is_full_color(color: TestColor) -> Bool { tint_of(color) is :purple | :red and color.g < 70 }

// Counts the blots of full color in the enlarged mark, as an eye would. The picture is read at
// every other pixel, so a thinner wall than that doesn't part two cells, and a blot of under 40
// pixels is overlooked.
fn count_cells(tab: BrowserTab) -> Int {
  box = tab.bounding_box(css("#close-up"))
  (columns, rows) = ((box.width / 2.0).to_int_clamped(), (box.height / 2.0).to_int_clamped())
  var seen = Set<(Int, Int)>(), count = 0
  for row in 0..rows by 3 {
    for column in 0..columns by 3 {
      var to_see: List<(Int, Int)> = [(column, row)], size = 0
      while to_see.pop() is some((x, y)) {
        if seen.has((x, y)) or not (0 <= x < columns and 0 <= y < rows) { continue }
        seen.add((x, y))
        if is_full_color(tab.color_at(css("#close-up"), 2.0 * F64(x), 2.0 * F64(y))) {
          size += 1
          to_see.extend([(x - 1, y), (x + 1, y), (x, y - 1), (x, y + 1)])
        }
      }

      if size >= 10 { count += 1 }
    }
  }

  count
}

// Enough of the enlarged mark to tell it from another.
fn glimpse(tab: BrowserTab) -> List<Int> {
  List.filled_by(
    24,
    i => tab.color_at(css("#close-up"), 8.0 + 7.0 * F64(i), 120.0 + 4.0 * F64(i)).g,
  )
}

// The round that the page gives for the mark, once the question has been answered.
fn true_round(tab: BrowserTab) -> Int {
  story = tab.texts(css(".story"))[0]
  List
      .filled_by(11, round => round)
      .last_where(round => story.contains("left a cell in round {round}"))
    else panic("it names a round")
}

test "each small mark of Gran's first kernel shows as many cells as its round says" {
  set_time_limit(300s)
  tab = open_garden(Garden(0))
  tab.resize(each(1280, 390), 800)
  var glimpses = List<List<Int>>(), marks = List<(Int, Int?)>()
  for _ in 0..200 {
    tab.click("Test my eye")
    expect not tab.is_visible(css("#tree"))
    asked = glimpse(tab)
    tab.click("Round 0")
    expect tab.is_visible(css("#tree"))
    if glimpses.has(asked) { continue }
    expect glimpse(tab) == asked
    glimpses.push(asked)
    round = true_round(tab)
    marks.push((round, if round >= 6 { count_cells(tab) } else { none }))
    if marks.size == 15 { break }
  }

  expect marks.map(mark => mark.0).sorted() == [3, 5, 6, 6, 7, 7, 7, 8, 9, 9, 9, 9, 10, 10, 10]
  expect marks.filter_map(mark => mark.1).sorted() == [1, 1, 1, 2, 2, 2, 2, 4, 8, 8, 8, 16, 16]
}
