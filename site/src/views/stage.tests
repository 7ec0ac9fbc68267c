import json
import test_tabs { BrowserTab, TestColor, css, open_tab, wait }
import ../helpers/gardens { after_test_cross }
import ../helpers/pixels {
  Tint, click_at, expect_ear, expect_marks, on_kernel, on_screen, point_at, resting_camera, tint_at,
  zoom_right_in,
}
import ../helpers/presses { open_garden, take_down }
import ../rules/ear { Ear }
import ../rules/garden { Garden }
import ../rules/keepsake
import ../shapes/cob { Camera }
import ../shapes/polygon { Point }
import ../shapes/tissue
import ../specimen
import ../words/kernels

with test_tabs

// Compares the near kernels with their skins, in the middle of each plain one and of each very
// broad patch, and returns how many patches there were.
fn expect_ear_as_seen_by(tab: BrowserTab, camera: Camera) -> Int {
  specimens = specimen.all_of(keepsake.cross)
  layouts = specimen.layouts()
  var colored = 0
  for spot in camera.spots().filter(spot => spot.facing > 0.85 and 40.0 < spot.at.x < 700.0) {
    near = specimens[spot.place]
    (layout, skin) = (layouts[near.layout()], near.skin)
    first_jump = skin.jumps.first() else 1
    if spot.place == 13 or first_jump >= 8 { continue }
    point = on_kernel(spot, layout.center(first_jump))
    pigment: Tint = if near.kernel.genes.pigment() == :red { :red } else { :purple }
    expected = if skin.jumps.is_empty() { Tint.starch } else { pigment }
    expect tint_at(tab, "#ear", cob.stage_width, point) == expected
    if expected != :starch { colored += 1 }
  }

  colored
}

test "each kernel shows its own skin, all the way round the ear" {
  set_time_limit(120s)
  tab = open_garden(Garden(0))
  var camera = resting_camera(13), colored = 0
  for _ in 0..7 {
    colored += expect_ear_as_seen_by(tab, camera)
    tab.click("Turn down")
    camera.roll(2.0 * cob.row_angle)
  }

  expect colored >= 5
}

test "a drag turns the ear, and a touch that's canceled stops turning it" {
  tab = open_tab("/")
  tab.set_frame_rate(5)
  wait(2s)  // The ear rolls in first.
  scale = tab.bounding_box(css("#ear")).width / cob.stage_width
  tab.finger_down(css("#ear"), 400.0, 50.0)
  tab.finger_move(css("#ear"), 400.0, 50.0 + 200.0 * scale)
  tab.cancel_touch()
  point_at(tab, "#ear", cob.stage_width, Point { x: 400.0, y: 20.0 })
  wait(1s)
  var camera = resting_camera(13)
  camera.drag(0.0, 200.0)
  expect expect_ear_as_seen_by(tab, camera) > 0
}

test "a pinch magnifies the ear about the fingers, and chooses no kernel" {
  set_time_limit(120s)
  tab = open_garden(Garden(0))

  // The fingers move in turn, which slides the ear to and fro. It has to be magnified to slide.
  tab.click("Zoom in")
  wait(100ms)
  scale = tab.bounding_box(css("#ear")).width / cob.stage_width
  for (finger, x) in [(1, 520.0), (2, 600.0)] {
    tab.finger_down(css("#ear"), x * scale, 180.0 * scale, finger: finger)
  }

  for (finger, x) in [(1, 480.0), (2, 640.0)] {
    tab.finger_move(css("#ear"), x * scale, 180.0 * scale, finger: finger)
  }

  for finger in 1..=2 { tab.finger_up(finger: finger) }
  var camera = Camera()
  camera.magnify(2.0, 0.0)
  camera.approach(13, 1.0)
  camera.magnify(2.0, 560.0)
  for side in [-1.12, 1.12] {
    ring = on_kernel(camera.spot_of(13), Point { x: side * tissue.half_width })
    expect tint_at(tab, "#ear", cob.stage_width, ring) == :highlight
  }

  expect tab.texts(css(".kernel h2")) == ["Purple patches on pearl"]
}

// How far down the stage the top of the ring round kernel 13 is.
fn ring_top(tab: BrowserTab) -> Int {
  x = resting_camera(13).spot_of(13).at.x
  List.filled_by(170, y => 90 + y).first_where(y => {
    tint_at(tab, "#ear", cob.stage_width, Point { x, y: F64(y) }) == :highlight
  }) else panic("the ring is in sight")
}

test "a flick spins the ear on until it slows to a stop, and a drag that has paused doesn't" {
  set_time_limit(120s)
  tab = open_tab("/")
  tab.set_frame_rate(5)
  wait(3s)  // The ear rolls in first.

  // The ear is first turned up, so that the ring stays in sight as it spins down.
  tab.finger_down(css("#ear"), 400.0, 180.0)
  tab.finger_move(css("#ear"), 400.0, 100.0)
  wait(1s)
  for step in 1..=5 {
    wait(20ms)
    tab.finger_move(css("#ear"), 400.0, 100.0 + 8.0 * F64(step))
  }

  is_flick = each(true, false)
  if not is_flick { wait(1s) }
  tab.finger_up()
  let_go = ring_top(tab)
  wait(2s)
  at_rest = ring_top(tab)
  expect if is_flick { at_rest > let_go + 50 } else { at_rest == let_go }
  wait(2s)
  expect ring_top(tab) == at_rest
}

test "magnifying closes in on the chosen kernel, as far as it can" {
  tab = open_tab("/")
  tab.set_frame_rate(10)
  above_the_ear = Point { x: 420.0, y: 40.0 }
  expect tab.color_at(css("#ear"), above_the_ear.x, above_the_ear.y).a == 0
  for _ in 0..3 { tab.click("Zoom in") }
  wait(1s)
  expect tab.is_disabled("Zoom in")
  expect tab.color_at(css("#ear"), above_the_ear.x, above_the_ear.y).a == 255
  tab.click("Show all")
  expect tab.color_at(css("#ear"), above_the_ear.x, above_the_ear.y).a == 0
}

test "plus and equals magnify the ear as far as it goes, and minus goes back" {
  tab = open_garden(Garden(5))
  expect tab.is_disabled("Zoom out")
  tab.press_in(css("#ear"), "+")
  expect tab.is_enabled("Zoom out")
  tab.press("-")
  expect tab.is_disabled("Zoom out")
  for _ in 0..2 { tab.press("=") }
  expect tab.is_enabled("Zoom in")
  tab.press("+")
  expect tab.is_disabled("Zoom in")
}

// Pixels from all over the ear, some of which change if it's turned, slid or magnified.
fn glimpse(tab: BrowserTab) -> List<TestColor> {
  List.filled_by(40, i => tab.color_at(css("#ear"), 150.0 + 12.0 * F64(i), 100.0 + 4.0 * F64(i)))
}

test "a plain wheel over the ear scrolls the page, and leaves the ear alone" {
  set_time_limit(120s)
  tab = open_garden(Garden(0))
  tab.resize(1280, 600)
  unmagnified = glimpse(tab)
  if each(false, true) {
    tab.click("Zoom in")
    wait(100ms)
    expect glimpse(tab) != unmagnified
  }

  (top, before) = (tab.bounding_box(css("#ear")).y, glimpse(tab))
  for (turn, scrolled) in [(100.0, 100.0), (-60.0, 40.0)] {
    tab.scroll_by(css("#ear"), 0.0, turn)
    wait(1s)
    expect tab.bounding_box(css("#ear")).y == top - scrolled and glimpse(tab) == before
  }
}

test "a magnified kernel has color on the descendants of its jumps, and nowhere else" {
  set_time_limit(120s)
  tab = open_garden(Garden(0))
  tab.resize(1280, 900, pixel_ratio: 2.0)
  expect_marks(tab, zoom_right_in(tab, 13), 13, 1024)
}

test "plain pearl, butter and gold kernels are each yellower than the last" {
  tab = open_garden(Garden(0))
  blues = [7, 10, 18].map(place => {
    pixel = on_screen(tab, "#ear", cob.stage_width, resting_camera(13).spot_of(place).at)
    tab.color_at(css("#ear"), pixel.x, pixel.y).b
  })

  expect blues[0] > blues[1] + 60 and blues[1] > blues[2] + 20
}

// An ear comes to the bench facing its first speckled kernel, or kernel 13 if it has none.
fn expect_on_stage(tab: BrowserTab, grown: Ear) -> Int {
  chosen = grown.cross.kernels().find_where(kernel => not kernel.skin().jumps.is_empty()) else 13
  expect_ear(tab, "#ear", grown.cross, resting_camera(chosen), round: 5)
}

test "each ear that the gardener grew is painted with its own kernels, and not the last one's" {
  set_time_limit(120s)
  garden = after_test_cross(0)
  tab = open_garden(garden)
  take_down(tab, "Moonshine, open to the wind")
  _ = expect_on_stage(tab, garden.rack[2])
  take_down(tab, "Sleeping Pearl × 3 plants")
  expect expect_on_stage(tab, garden.rack[0]) > 0
  tab.click("Pop the leftovers")
  tab.click("Light the stove")
  tab.click("Done")
  _ = expect_on_stage(tab, garden.rack[1])
}

// The next row's kernel is nearer, and would cover this point if it had square corners.
test "a click on the edge of a kernel chooses it, and not its neighbor" {
  tab = open_garden(Garden(0))
  edge = on_kernel(resting_camera(13).spot_of(265), Point { y: 0.85 })
  click_at(tab, "#ear", cob.stage_width, edge)
  expect tab.texts(css(".kernel h2")) == ["Red patches on gold"]
}

type Interruption = same_ear | another_ear | popped_elsewhere | started_over_elsewhere

test "however the bench changes, the kernel under the lens is ringed and faces the gardener" {
  set_time_limit(120s)
  var garden = after_test_cross(0)
  tab = open_garden(garden)
  interruption = each(Interruption.all)
  moonshine = "Moonshine, open to the wind"
  grans = "Gran’s last ear"
  take_down(tab, if interruption == :started_over_elsewhere { grans } else { moonshine })

  // Gran's ear and Moonshine's both open on kernel 13, and this goes to the far side, to 153.
  for _ in 0..7 { tab.press_in(css("#ear"), "down") }
  (cross, place) = match interruption {
    :same_ear => {
      take_down(tab, moonshine)
      (garden.rack[2].cross, 153)
    }
    :another_ear => {
      take_down(tab, grans)
      (keepsake.cross, 13)
    }
    :popped_elsewhere => {
      garden.pop_ear(garden.rack[2].id)
      tab.store(:local, "garden", json.encode(garden))
      (keepsake.cross, 153)
    }
    :started_over_elsewhere => {
      tab.store(:local, "garden", json.encode(Garden(1)))
      (keepsake.cross, 13)
    }
  }

  wait(200ms)
  chosen = specimen.all_of(cross)[place]
  expect tab.texts(css(".kernel h2, .kernel hgroup b"))
    == [kernels.looks(chosen), Text(cross.pollen[chosen.kernel.father].father.name)]
  ring = on_kernel(resting_camera(place).spot_of(place), Point { y: 1.12 })
  expect tint_at(tab, "#ear", cob.stage_width, ring) == :highlight
}
