import test_tabs { BrowserTab, css, open_tab, wait }
import ../helpers/gardens { after_test_cross }
import ../helpers/pixels {
  Tint, click_at, in_the_broad_patch, resting_camera, telling_cells, tint_at, tint_by_descent,
  tint_of, under_lens,
}
import ../helpers/presses { go_to, open_garden, progress, take_down }
import ../rules/garden { Garden }
import ../rules/keepsake
import ../shapes/cob
import ../shapes/polygon { Point }
import ../shapes/tissue { Tissue }

with test_tabs

// The page opens on a kernel whose blocker left these cells. The figures below are worked out by
// hand from this list.
const jumps: List<Cell> = [
  12, 41, 78, 127, 138, 210, 247, 442, 605, 673, 685, 877, 1131, 1166, 1752,
]

// Where a cell of that kernel is under the lens.
fn middle_of(cell: Cell) -> Point {
  opening = specimen.all_of(keepsake.cross)[13]
  under_lens(specimen.layouts()[opening.layout()].center(cell))
}

fn story(tab: BrowserTab) -> Text { tab.texts(css(".story"))[0] }

test "a saved seed still grows the kernel that it grew before" {
  expect specimen.all_of(keepsake.cross)[13].skin.jumps == jumps
}

test "the lens counts a kernel's marks" {
  tab = open_tab("/")
  expect tab.texts(css(".kernel h2")) == ["Purple patches on pearl"]
  expect progress(tab) == "Ripe: 1,024 cells, 231 colored"
  expect story(tab).starts_with("15 jumps left 1 broad patch, 3 streaks, 4 freckles and 7 specks.")
}

test "the lens colors the descendants of the jumps, and no other cells" {
  set_time_limit(120s)
  tab = open_tab("/")
  tab.resize(1280, 900, pixel_ratio: 2.0)
  opening = specimen.all_of(keepsake.cross)[13]
  layout = specimen.layouts()[opening.layout()]
  for cell in telling_cells(jumps) {
    middle = layout.center(cell)
    if middle.x.hypot(middle.y) > 0.9 { continue }  // The rim is too deep in shade to judge.
    expect tint_at(tab, "#lens", 400.0, under_lens(middle)) == tint_by_descent(cell, jumps)
  }
}

test "choosing a mark tells when its blocker left, and rewinds to that very division" {
  tab = open_tab("/")
  click_at(tab, "#lens", 400.0, middle_of(12 * 128 + 40))
  expect story(tab).starts_with(
    "The blocker left a cell in round 3. This broad patch is that cell’s 128 descendants."
  )
  tab.click("Rewind to that jump")
  expect progress(tab) == "Round 3: 7 cells, 1 colored"
  tab.click("One cell back")
  expect progress(tab) == "Round 3: 6 cells, 0 colored"
}

test "a click on a wall between two cells of a patch reads that patch" {
  tab = open_tab("/")
  click_at(tab, "#lens", 400.0, under_lens(in_the_broad_patch))
  expect story(tab).contains("This broad patch is that cell’s 128 descendants.")
}

test "the keys go from mark to mark, and a plain cell clears the choice" {
  tab = open_tab("/")
  tab.press_in(css("#lens"), "right")
  tab.press("right")
  expect story(tab).contains("round 5. This streak is that cell’s 32 descendants.")
  tab.press("left")
  tab.press("left")
  expect story(tab).contains("round 10, the last one.")
  click_at(tab, "#lens", 400.0, middle_of(13))
  expect story(tab).starts_with("15 jumps")
}

test "a replay starts from one cell, can be paused and scrubbed, and stops when it's ripe" {
  tab = open_tab("/")
  tab.set_frame_rate(5)
  tab.click("Replay")
  expect progress(tab) == "Round 0: 1 cell, 0 colored"
  wait(2.2s)
  tab.click("Pause")
  wait(5s)
  expect progress(tab) == "Round 2: 3 cells, 0 colored"
  tab.type("Growth", "50")
  expect progress(tab) == "Round 5: 32 cells, 5 colored"
  tab.click("One cell on")
  expect progress(tab) == "Round 6: 33 cells, 5 colored"
  tab.click("Play")
  wait(7s)
  expect progress(tab) == "Ripe: 1,024 cells, 231 colored" and tab.is_visible("Replay")
}

test "choosing another kernel keeps the replay playing, and names that kernel's own father" {
  tab = open_tab("/")
  tab.set_frame_rate(5)
  wait(2s)  // The ear rolls in first.
  expect tab.is_visible("Pollen parent: Harlequin")
  tab.click("Replay")
  click_at(tab, "#ear", cob.stage_width, resting_camera(13).spot_of(11).at)
  expect tab.texts(css(".kernel h2")) == ["Red freckles on pearl"]
  expect tab.is_visible("Pollen parent: Ember") and tab.is_visible("Pause")
  tab.press_in(css("#ear"), "left")
  expect tab.texts(css(".kernel h2")) == ["Plain butter"]
  wait(13s)
  expect progress(tab) == "Ripe: 1,024 cells, 0 colored"
}

test "the family tree hangs a patch from its founder, and grows with the replay" {
  tab = open_tab("/")

  // Cell 12 is the fifth of round 3's eight cells, so its bar runs from 210 to 254.5.
  (mother, founder, ripe) =
    (Point { x: 230.0, y: 28.0 }, Point { x: 230.0, y: 39.0 }, Point { x: 230.0, y: 112.0 })
  expect [mother, founder, ripe].map(point => tint_at(tab, "#tree", 400.0, point))
    == [Tint.starch, Tint.purple, Tint.purple]
  expect tint_at(tab, "#tree", 400.0, Point { x: 275.0, y: 39.0 }) == :starch
  click_at(tab, "#tree", 400.0, ripe)
  expect story(tab).contains("round 3. This broad patch")
  tab.click("Rewind to that jump")
  expect tint_at(tab, "#tree", 400.0, founder) == :purple
  expect tint_at(tab, "#tree", 400.0, ripe) == :other
}

test "the quiz covers the tree, and then says how far off the guess was" {
  set_time_limit(120s)
  tab = open_tab("/")
  tab.set_frame_rate(5)

  guess = each(3, 7, 10)
  tab.type("Growth", "10")
  tab.click("Test my eye")
  expect progress(tab).starts_with("Ripe") and not tab.is_visible(css("#tree"))
  tab.click("Round {guess}")
  expect tab.is_visible(css("#tree"))
  feedback = tab.texts(css(".story b"))[0]
  tab.click("Rewind to that jump")
  round = progress(tab).cut(':').0.strip_prefix("Round ")?.to_int() else panic("it names a round")
  expect [3, 5, 6, 7, 8, 9, 10].has(round)
  expect (feedback == "Just right!") == (guess == round)
  expect feedback.ends_with("too early.") == (guess < round)
  expect guess == round or feedback.starts_with("{(guess - round).abs()} round")
}

test "the lens says what each pattern shows about the activator" {
  tab = open_tab("/")
  tab.set_frame_rate(5)
  expect tab.has_text(css(".inference"), "a single dose of the activator, which came in the pollen")
  tab.focus(css("#ear"))
  for phrase in ["it came from just one parent", "a sign of three doses", "almost surely lacks"] {
    tab.press("left")
    expect tab.has_text(css(".inference"), phrase)
  }
}

// A cell's own middle has its nucleus, so this looks in the middles of its four granddaughters.
fn purple_quarters(tab: BrowserTab, layout: Tissue, cell: Cell, scale: F64) -> Int {
  List.filled_by(4, i => layout.center(4 * cell + i)).count(middle => {
    tint_at(tab, "#lens", 400.0, under_lens(middle, scale: scale)) == :purple
  })
}

test "in a replay, no cell has color until the blocker has left it or an ancestor" {
  set_time_limit(120s)
  tab = open_garden(Garden(0))
  layout = specimen.layouts()[specimen.all_of(keepsake.cross)[13].layout()]

  // These are the first cell, each side of the births of cells 12 and 41, and the end of round 6.
  for (round, steps) in [(0, 0), (2, 2), (2, 3), (4, 4), (4, 5), (6, 0)] {
    go_to(tab, round, steps: steps)
    count = (1 << round) + steps
    for cell in count..2 * count {
      quarters = purple_quarters(tab, layout, cell, 72.0 + 7.4 * F64(count).log2())

      // A jump's spark may cover part of its cell.
      expect if tint_by_descent(cell, jumps) == :purple { quarters >= 2 } else { quarters == 0 }
    }
  }
}

// Checks the middle of every bar down to round 7, below which they're too thin to tell apart.
fn expect_family_tree(tab: BrowserTab, founders: [Cell]) {
  scale = tab.bounding_box(css("#tree")).width / 400.0
  for round in 0..=7 {
    count = 1 << round
    for i in 0..count {
      (x, y) = (32.0 + 356.0 * (F64(i) + 0.5) / F64(count), 8.0 + 10.5 * F64(round))
      color = tab.color_at(css("#tree"), x * scale, y * scale)
      expect tint_of(color) == tint_by_descent(count + i, founders)
    }
  }
}

test "the lens starts afresh for the same place on another ear" {
  set_time_limit(120s)
  tab = open_garden(after_test_cross(0))
  take_down(tab, "Gran’s last ear")
  expect_family_tree(tab, jumps)
  in_patch = middle_of(12 * 128 + 40)
  click_at(tab, "#lens", 400.0, in_patch)
  if each(false, true) { tab.click("Rewind to that jump") }

  // This ear has no speckled kernel, so it also opens on kernel 13.
  take_down(tab, "Moonshine, open to the wind")
  expect progress(tab) == "Ripe: 1,024 cells, 0 colored"
  expect story(tab) == "The blocker never jumped, or there was none to jump."
  expect tint_at(tab, "#lens", 400.0, in_patch) == :starch
  expect_family_tree(tab, [])
}

test "along a row of an ear with three fathers, the lens names each kernel's own" {
  set_time_limit(120s)
  garden = after_test_cross(0)
  cross = garden.rack[0].cross

  // The ear comes to the bench facing the row of its first speckled kernel.
  first = cross.kernels().find_where(it => not it.skin().jumps.is_empty()) else panic("it has one")
  start = first / 20 * 20
  tab = open_garden(garden)
  take_down(tab, "Sleeping Pearl × 3 plants")
  click_at(tab, "#ear", cob.stage_width, resting_camera(first).spot_of(start).at)
  row = cross.kernels()[start..start + 8]
  expect Set.of(row.map(it => it.father)).size == 3
  for chosen in row {
    expect tab.texts(css(".kernel hgroup b")) == [Text(cross.pollen[chosen.father].father.name)]
    tab.press_in(css("#ear"), "right")
  }
}

test "a red kernel is red under the lens and in its family tree" {
  set_time_limit(120s)
  tab = open_garden(Garden(0))
  click_at(tab, "#ear", cob.stage_width, resting_camera(13).spot_of(11).at)
  red = specimen.all_of(keepsake.cross)[11]
  jump = red.skin.jumps[0]
  expect cells.round_of(jump) == 7
  middle = specimen.layouts()[red.layout()].center(8 * jump)
  in_lens = under_lens(middle)
  in_tree = Point { x: 32.0 + 356.0 * (F64(jump - 128) + 0.5) / 128.0, y: 81.5 }
  expect tint_at(tab, "#lens", 400.0, in_lens) == :red
  expect tint_at(tab, "#tree", 400.0, in_tree) == :red
}

test "the outline of a chosen mark goes round that mark" {
  set_time_limit(120s)
  tab = open_garden(Garden(0))
  corners = specimen.layouts()[specimen.all_of(keepsake.cross)[13].layout()].outline(12)
  click_at(tab, "#lens", 400.0, middle_of(12 * 128 + 40))
  for i in 1..corners.size by 3 {
    side = corners[i - 1].toward(corners[i], 0.5)
    expect tint_at(tab, "#lens", 400.0, under_lens(side)) == :highlight
  }
}
