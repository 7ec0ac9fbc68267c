// The quiz, taken by looking at the page and counting.
import test_tabs { BoundingBox, BrowserTab, TestColor, css, wait }
import ../helpers/gardens { with_poppy }
import ../helpers/pixels {
  click_at, in_the_broad_patch, resting_camera, tint_by_descent, tint_of, under_lens,
}
import ../helpers/presses { open_garden, progress }
import ../rules/garden { Garden }
import ../rules/keepsake
import ../shapes/close_up
import ../shapes/cob
import ../specimen

with test_tabs

fn is_full_color(color: TestColor) -> Bool { tint_of(color) is :purple | :red and color.g < 70 }

// Counts the blots of full color in the enlarged mark, as an eye would. The picture is read at
// every other pixel, so a thinner wall than that doesn't part two cells, and a blot of under 40
// pixels is overlooked.
fn count_cells(tab: BrowserTab) -> Int {
  box = tab.bounding_box(css("#close-up"))
  (columns, rows) = ((box.width / 2.0).to_int_clamped(), (box.height / 2.0).to_int_clamped())
  var seen = Set<(Int, Int)>(), count = 0
  for row in 0..rows by 3 {
    for column in 0..columns by 3 {
      var to_see: List<(Int, Int)> = [(column, row)], size = 0
      while to_see.pop() is some((x, y)) {
        if seen.has((x, y)) or not (0 <= x < columns and 0 <= y < rows) { continue }
        seen.add((x, y))
        if is_full_color(tab.color_at(css("#close-up"), 2.0 * F64(x), 2.0 * F64(y))) {
          size += 1
          to_see.extend([(x - 1, y), (x + 1, y), (x, y - 1), (x, y + 1)])
        }
      }

      if size >= 10 { count += 1 }
    }
  }

  count
}

// Enough of the enlarged mark to tell it from another.
fn glimpse(tab: BrowserTab) -> List<Int> {
  List.filled_by(
    24,
    i => tab.color_at(css("#close-up"), 8.0 + 7.0 * F64(i), 120.0 + 4.0 * F64(i)).g,
  )
}

// The round that the page gives for the mark, once the question has been answered.
fn true_round(tab: BrowserTab) -> Int {
  story = tab.texts(css(".story"))[0]
  List
      .filled_by(11, round => round)
      .last_where(round => story.contains("left a cell in round {round}"))
    else panic("it names a round")
}

test "each small mark of Gran's first kernel shows as many cells as its round says" {
  set_time_limit(300s)
  tab = open_garden(Garden(0))
  (width, height) = each((1280, 800), (390, 800), (667, 375))
  tab.resize(width, height)
  var glimpses = List<List<Int>>(), marks = List<(Int, Int?)>()
  for _ in 0..200 {
    tab.click("Test my eye")
    expect not tab.is_visible(css("#tree"))
    asked = glimpse(tab)
    tab.click("Round 0")
    expect tab.is_visible(css("#tree"))
    if glimpses.has(asked) { continue }
    expect glimpse(tab) == asked
    glimpses.push(asked)
    round = true_round(tab)
    marks.push((round, if round >= 6 { count_cells(tab) } else { none }))
    if marks.size == 15 { break }
  }

  expect marks.map(mark => mark.0).sorted() == [3, 5, 6, 6, 7, 7, 7, 8, 9, 9, 9, 9, 10, 10, 10]
  expect marks.filter_map(mark => mark.1).sorted() == [1, 1, 1, 2, 2, 2, 2, 4, 8, 8, 8, 16, 16]
}

// Each layout puts the cells in other places. These kernels are thick with marks, purple or red.
test "on a phone, counting cells gives the round of a small mark on any kernel" {
  set_time_limit(300s)
  layout = each(0..specimen.layouts().size)
  near_side = specimen.all_of(keepsake.cross).filter(it => {
    it.layout() == layout and resting_camera(13).spot_of(it.kernel.place).facing > 0.5
  })

  thickest = near_side.max_by(it => it.skin.jumps.size) else panic("each layout is in sight")
  tab = open_garden(Garden(0))
  click_at(tab, "#ear", cob.stage_width, resting_camera(13).spot_of(thickest.kernel.place).at)
  expect tab.has_text(css(".story"), "{thickest.skin.jumps.size} jumps left")
  tab.resize(390, 800)
  var counted = Set<Int>()
  while counted.size < 3 {
    tab.click("Test my eye")
    tab.click("Round 0")
    round = true_round(tab)
    if round < 6 or counted.has(round) { continue }
    expect count_cells(tab) == 1 << (10 - round)
    counted.add(round)
  }
}

test "the question says to count, with the whole kernel and the enlarged mark in view beside it" {
  set_time_limit(120s)
  tab = open_garden(Garden(0))
  (width, height) = each((1280, 720), (390, 660), (320, 568))
  tab.resize(width, height)
  tab.click("Test my eye")
  wait(100ms)
  expect tab.has_text(
    css(".story"),
    "Its cells are what count: one for round 10, and twice as many for each round earlier.",
  )

  // A ripe kernel takes up the middle 63% of the lens.
  lens = tab.bounding_box(css("#lens"))
  kernel = BoundingBox { ..lens, x: lens.x + 0.185 * lens.width, width: 0.63 * lens.width }
  (glass, mark) = (tab.bounding_box(css(".glass")), tab.bounding_box(css("#close-up")))
  expect not kernel.overlaps(mark)
  for box in [kernel, mark, tab.bounding_box(css(".story")), tab.bounding_box("Round 10")] {
    expect glass.x <= box.x and box.x + box.width <= glass.x + glass.width <= F64(width)
    expect 0.0 <= box.y and box.y + box.height <= F64(height)
  }
}

// Each of these has to be wholly inside both the window and the glass, and clear of the others.
fn expect_in_view(tab: BrowserTab, parts: Str, count: Int, width: Int, height: Int) {
  wait(100ms)
  (glass, boxes) = (tab.bounding_box(css(".glass")), tab.bounding_boxes(css(parts)))
  expect boxes.size == count and not tab.overflows_horizontally(css("html"))
  for i, box in boxes {
    expect 0.0 <= glass.x <= box.x and box.x + box.width <= glass.x + glass.width <= F64(width)
    expect 0.0 <= box.y and box.y + box.height <= F64(height)
    expect not boxes[..i].any(other => other.overlaps(box))
  }
}

fn expect_question_in_view(tab: BrowserTab, width: Int, height: Int) {
  expect_in_view(tab, "#close-up, .story, .choices button", 13, width, height)
}

fn expect_feedback_in_view(tab: BrowserTab, width: Int, height: Int) {
  expect_in_view(tab, "#close-up, .story:has(b), .choices button", 4, width, height)
}

test "on a phone that's on its side, the mark is in view with the question, and then the feedback" {
  set_time_limit(120s)
  tab = open_garden(Garden(0))
  (width, height) = each((667, 375), (844, 390))
  tab.resize(width, height)
  tab.click("Test my eye")
  expect_question_in_view(tab, width, height)
  tab.click("Round 0")
  expect_feedback_in_view(tab, width, height)
}

// From the smallest phone to one that's wide enough for two columns. The browser's own bars take
// some of the height of the second and the third.
const phones_on_their_sides = [
  (568, 320), (667, 331), (750, 292), (740, 360), (932, 430), (1096, 411),
]

// A touch screen gets larger text and buttons.
test "any phone has the quiz in view, on the bench or in an entry, and as it's turned" {
  set_time_limit(180s)
  tab = open_garden(with_poppy(5), has_touch: each(true, false))
  if each(false, true) {
    for target in ["Stud book", css("#entry-0")] { tab.click(target) }
  }

  for (width, height) in phones_on_their_sides {
    tab.resize(width, height)
    tab.click("Test my eye")
    expect_question_in_view(tab, width, height)
    tab.resize(390, 660)
    expect_question_in_view(tab, 390, 660)
    tab.resize(width, height)
    expect_question_in_view(tab, width, height)
    tab.click("Round 10")
    expect_feedback_in_view(tab, width, height)
    expect tab.bounding_box("Growth").width > 100.0
  }
}

test "where marks touch, only the asked one's cells have full color, even in a rewound replay" {
  set_time_limit(300s)
  tab = open_garden(Garden(0))
  tab.press_in(css("#ear"), "left")
  chosen = specimen.all_of(keepsake.cross)[12]
  layout = specimen.layouts()[chosen.layout()]
  var others_seen = 0
  for _ in 0..6 {
    for label in ["Test my eye", "Round 0", "Rewind to that jump"] { tab.click(label) }

    // Rewinding stops just after the jump's mother has divided. No two jumps here are sisters.
    [jump] = chosen.skin.jumps.filter(it => progress(tab).contains(": {it / 2 + 1} cells,"))
      else panic("one jump has just happened")
    frame = close_up.frame_of(layout, jump)
    scale = tab.bounding_box(css("#close-up")).width / close_up.width
    for cell in 1024..2048 {
      at = frame.place(layout.center(cell))
      if not (0.0 < at.x < close_up.width and 0.0 < at.y < close_up.height) { continue }
      is_own = tint_by_descent(cell, [jump]) == :purple
      expect is_full_color(tab.color_at(css("#close-up"), at.x * scale, at.y * scale)) == is_own
      if not is_own and chosen.skin.is_colored(cell) { others_seen += 1 }
    }
  }

  expect others_seen > 0
}

test "choosing a mark on the kernel beside the enlarged one ends the quiz" {
  set_time_limit(120s)
  tab = open_garden(Garden(0))
  expect not tab.is_visible(css("#close-up"))
  tab.click("Test my eye")
  expect tab.is_visible(css("#close-up"))
  click_at(tab, "#lens", 400.0, under_lens(in_the_broad_patch))
  expect tab.has_text(css(".story"), "This broad patch") and not tab.is_visible(css("#close-up"))
}
