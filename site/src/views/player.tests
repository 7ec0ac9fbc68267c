// The replay, as the ear and the lens share it.
import json
import test_tabs { BrowserTab, css, open_tab, wait }
import ../helpers/gardens { after_test_cross }
import ../helpers/pixels {
  click_at, expect_ear, expect_marks, expect_portrait, in_the_broad_patch, jumps_by, resting_camera,
  tint_at, under_lens, zoom_right_in,
}
import ../helpers/presses { go_to, open_garden, progress, take_down }
import ../rules/garden { Garden }
import ../rules/keepsake
import ../shapes/cob { Camera }

with test_tabs

// How many cells the lens says that there are.
fn cell_count(tab: BrowserTab) -> Int {
  progress(tab).cut(':').1?.words().list()[0].replace(",", "").to_int() else panic("it counts them")
}

fn expect_count(tab: BrowserTab, colored: Int, kernels: Int = 280) {
  expect tab.texts(css(".color-count")) == ["{colored} of {kernels} kernels show color"]
}

// Checks the near side of Gran's ear, and returns how many colored cells it saw.
fn expect_grans_ear(tab: BrowserTab, cell_count: Int, camera: Camera = resting_camera(13)) -> Int {
  expect_ear(tab, "#ear", keepsake.cross, camera, round: 5, cell_count: cell_count)
}

test "the ear has just the color of the jumps so far, whichever way the replay is moved" {
  set_time_limit(120s)
  tab = open_garden(Garden(0))
  seen = [(0, 0), (2, 1), (5, 3), (3, 0), (10, 0)].map(((round, steps)) => {
    go_to(tab, round, steps: steps)
    expect_grans_ear(tab, (1 << round) + steps)
  })

  expect 0 == seen[0] < seen[1] < seen[3] < seen[2] == seen[4]
}

test "the far side of the ear is at the same moment when it's turned into view" {
  set_time_limit(120s)
  tab = open_garden(Garden(0))
  go_to(tab, 4)
  var camera = resting_camera(13)
  for _ in 0..4 {
    tab.click("Turn down")
    camera.roll(2.0 * cob.row_angle)
  }

  expect expect_grans_ear(tab, 16, camera: camera) > 0
}

test "a playing replay grows the ear, and Pause stops it with the lens" {
  set_time_limit(120s)
  tab = open_garden(Garden(0))
  tab.set_frame_rate(5)
  tab.click("Replay")
  wait(4s)
  tab.click("Pause")
  wait(2s)
  expect cell_count(tab) == 10 and expect_grans_ear(tab, 10) > 0
}

test "rewinding to a jump leaves that one band on the ringed kernel, and the quiz ripens it" {
  set_time_limit(120s)
  tab = open_garden(Garden(0))
  camera = zoom_right_in(tab, 13)
  click_at(tab, "#lens", 400.0, under_lens(in_the_broad_patch))
  tab.click("Rewind to that jump")
  expect progress(tab) == "Round 3: 7 cells, 1 colored"
  expect jumps_by(keepsake.cross.kernels()[13], 7) == [12]
  expect_marks(tab, camera, 13, 7)
  expect_count(tab, 66)
  tab.click("One cell back")
  expect progress(tab) == "Round 3: 6 cells, 0 colored"
  expect_marks(tab, camera, 13, 6)
  expect_count(tab, 58)
  tab.click("Test my eye")
  expect_marks(tab, camera, 13, 1024)
  expect_count(tab, 234)
}

test "another kernel, a turn, a zoom and a father's light all keep the moment" {
  set_time_limit(120s)
  tab = open_garden(Garden(0))
  go_to(tab, 7)
  expect progress(tab) == "Round 7: 128 cells, 27 colored"
  tab.press_in(css("#ear"), "right")
  expect tab.texts(css(".kernel h2")) == ["Purple freckles on pearl"]
  expect progress(tab) == "Round 7: 128 cells, 4 colored"
  tab.click("Turn down")
  camera = zoom_right_in(tab, 14)
  expect_marks(tab, camera, 14, 128)
  for father in ["Ember", "Harlequin"] {
    tab.click(father)
    expect progress(tab) == "Round 7: 128 cells, 4 colored"
    expect_count(tab, 232)
  }

  expect_marks(tab, camera, 14, 128)  // It's Harlequin's, so it's out of the shadow again.
}

test "a playing replay keeps its pace whatever else is done on the bench" {
  set_time_limit(120s)
  tab = open_garden(after_test_cross(5))
  tab.set_frame_rate(5)
  take_down(tab, "Sleeping Pearl × 3 plants")
  is_busy = each(false, true)
  tab.click("Replay")
  counts = ["Turn down", "Zoom in", "Moonshine", "Save seed", css("#ear")].map(target => {
    if is_busy { tab.click(target) }
    wait(1s)
    cell_count(tab)
  })

  // The cells double every 1.2 seconds.
  expect counts == [1, 3, 5, 10, 17] and tab.is_visible("Pause")
}

type Arrival = from_the_rack | after_popping | after_a_reload | from_another_screen

test "an ear comes to the bench ripe and paused" {
  set_time_limit(120s)

  // With one ear on the rack, each of these ways leads to Gran's, but a reload opens on that one.
  var garden = after_test_cross(5)
  for _ in 0..3 { garden.pop_ear(garden.rack[0].id) }
  tab = open_garden(garden)
  tab.set_frame_rate(5)
  arrival = each(Arrival.all)
  if arrival is :after_a_reload | :from_another_screen { take_down(tab, "Gran’s last ear") }
  tab.click("Replay")
  wait(2s)
  expect cell_count(tab) == 3
  match arrival {
    :from_the_rack => take_down(tab, "Gran’s last ear")
    :after_popping => for label in ["Pop the leftovers", "Light the stove", "Done"] {
      tab.click(label)
    }
    :after_a_reload => tab.reload()
    :from_another_screen => for label in ["Notebook", "Bench"] { tab.click(label) }
  }

  expect progress(tab).starts_with("Ripe") and tab.is_visible("Replay")
  if arrival == :after_a_reload {
    expect tab.texts(css(".ear h2")) == ["Buttercup, open to the wind"]
    _ = expect_ear(tab, "#ear", garden.rack[0].cross, resting_camera(13), round: 5)
  } else {
    expect tab.texts(css(".ear h2")) == ["Gran’s last ear"] and expect_grans_ear(tab, 1024) > 0
  }
}

test "the rack, the tally and the kernel's description stay ripe, and nothing is saved" {
  set_time_limit(120s)
  garden = after_test_cross(5)
  tab = open_garden(garden)
  take_down(tab, "Gran’s last ear")
  go_to(tab, 0)
  wait(1s)
  expect expect_ear(tab, ".rack li:last-child canvas", keepsake.cross, Camera(), round: 3) > 0
  expect tab.texts(css(".tally td"))[..6] == ["Harlequin", "146", "46", "36", "46", "18"]
  expect tab.texts(css(".kernel h2")) == ["Purple patches on pearl"]
  expect tab.has_text(css(".inference"), "a single dose of the activator")
  expect tab.stored(:local, "garden") == json.encode(garden)
}

test "the line by Gran's ear counts the kernels that show color, while the tally stays ripe" {
  set_time_limit(120s)
  tab = open_tab("/")
  tab.set_frame_rate(5)
  expect_count(tab, 234)
  for (round, colored) in [(0, 0), (1, 9), (3, 75), (6, 136), (7, 232)] {
    go_to(tab, round)
    expect_count(tab, colored)
    expect tab.texts(css(".tally td"))[..6] == ["Harlequin", "146", "46", "36", "46", "18"]
  }
}

test "a kernel that's saved in mid-replay leaves both numbers, and is ripe in the tin" {
  set_time_limit(120s)
  garden = after_test_cross(5)
  tab = open_garden(garden)
  take_down(tab, "Sleeping Pearl × 3 plants")
  expect_count(tab, 55)
  go_to(tab, 3)
  expect_count(tab, 34)
  tab.click("Save seed")
  expect_count(tab, 33, kernels: 279)
  expect cell_count(tab) == 8

  kernels = garden.rack[0].cross.kernels()
  poppy = kernels.first_where(it => not it.skin().jumps.is_empty()) else panic("it has one")
  socket = resting_camera(poppy.place).spot_of(poppy.place).at
  for round in [0, 10, 3] {
    go_to(tab, round)
    expect tint_at(tab, "#ear", cob.stage_width, socket) == :other
  }

  tab.click("Garden")
  expect tab.has_text(css(".saved"), "Poppy")
    and tab.has_text(css(".saved"), "Purple patches on cream")
  expect expect_portrait(tab, ".saved canvas", poppy) > 0
  tab.click("Bench")
  expect_count(tab, 54, kernels: 279)
  expect progress(tab).starts_with("Ripe")
}

test "a plain ear shows no color at any moment, and replaying saves nothing" {
  set_time_limit(120s)
  tab = open_garden(after_test_cross(5))
  tab.set_frame_rate(4)
  saved = tab.stored(:local, "garden")
  tab.click("Replay")
  wait(2s)
  take_down(tab, "Moonshine, open to the wind")
  wait(1s)
  expect progress(tab).starts_with("Ripe")
  tab.click("Replay")
  for _ in 0..52 {
    expect_count(tab, 0)
    wait(250ms)
  }

  expect progress(tab).starts_with("Ripe") and tab.stored(:local, "garden") == saved
}

test "a cob that grew no kernels, or has had them all saved, has no count" {
  set_time_limit(120s)
  var garden = Garden(0)
  expect garden.sow_packet(:moonshine)
  garden.bed.set_bagged(0, each(true, false))
  garden.harvest()
  ear = garden.rack[0]
  for kernel in ear.cross.kernels() { expect garden.pick(ear.id, kernel.place) is not none }
  tab = open_garden(garden)
  take_down(tab, "Gran’s last ear")
  expect tab.is_visible(css(".color-count")) and tab.is_visible("Replay the ear")
  tab.click(css(".rack li:first-child button"))
  expect not tab.is_visible(css(".color-count")) and not tab.is_visible("Replay the ear")
}

test "on a phone, the replay is started and paused with all of the ear in view" {
  set_time_limit(120s)
  tab = open_garden(Garden(0))
  tab.set_frame_rate(5)
  (width, height) = each((390, 660), (320, 480))
  tab.resize(width, height)
  tab.click("Replay the ear")
  expect_count(tab, 0)
  wait(4s)
  tab.click("Pause the ear")
  wait(1s)
  expect cell_count(tab) == 10 and tab.is_visible("Play the ear") and tab.is_visible("Play")
  for box in tab.bounding_boxes(css("#ear, .color-count, .growth button")) {
    expect box.y >= 0.0 and box.y + box.height <= F64(height) and box.x + box.width <= F64(width)
  }
}
