import test_tabs { BrowserTab, css, open_tab, wait }
import ../helpers { Tint, open_garden, point_at, resting_camera, tint_at }
import ../rules/garden { Garden }
import ../rules/keepsake
import ../shapes/cob { Camera }
import ../shapes/polygon { Point }
import ../shapes/tissue
import ../specimen

with test_tabs

// Compares the near kernels with their skins, in the middle of each plain one and of each very
// broad patch, and returns how many patches there were.
fn expect_ear_as_seen_by(tab: BrowserTab, camera: Camera) -> Int {
  specimens = specimen.all_of(keepsake.cross)
  layouts = specimen.layouts()
  var colored = 0
  for spot in camera.spots().filter(spot => spot.facing > 0.85 and 40.0 < spot.at.x < 700.0) {
    shown = specimens[spot.place]
    (layout, skin) = (layouts[shown.layout()], shown.skin)
    first_jump = skin.jumps.first() else 1
    if spot.place == 13 or first_jump >= 8 { continue }
    inside = layout.center(first_jump)
    point = Point {
      x: spot.at.x + inside.x * spot.width / 2.0 / tissue.half_width,
      y: spot.at.y + inside.y * spot.height / 2.0,
    }

    pigment: Tint = if shown.kernel.genes.pigment() == :red { :red } else { :purple }
    expected = if skin.jumps.is_empty() { Tint.starch } else { pigment }
    expect tint_at(tab, "#ear", cob.stage_width, point) == expected
    if expected != :starch { colored += 1 }
  }

  colored
}

test "each kernel shows its own skin, all the way round the ear" {
  set_time_limit(120s)
  tab = open_garden(Garden(0))
  var camera = resting_camera(13), colored = 0
  for _ in 0..7 {
    colored += expect_ear_as_seen_by(tab, camera)
    tab.click("Turn down")
    camera.roll(2.0 * cob.row_angle)
  }

  expect colored >= 5
}

test "a drag turns the ear, and a touch that's canceled stops turning it" {
  tab = open_tab("/")
  tab.set_frame_rate(5)
  wait(2s)  // The ear rolls in first.
  scale = tab.bounding_box(css("#ear")).width / cob.stage_width
  tab.finger_down(css("#ear"), 400.0, 50.0)
  tab.finger_move(css("#ear"), 400.0, 50.0 + 200.0 * scale)
  tab.cancel_touch()
  point_at(tab, "#ear", cob.stage_width, Point { x: 400.0, y: 20.0 })
  wait(1s)
  var camera = resting_camera(13)
  camera.drag(0.0, 200.0)
  expect expect_ear_as_seen_by(tab, camera) > 0
}

test "magnifying closes in on the chosen kernel, as far as it can" {
  tab = open_tab("/")
  tab.set_frame_rate(10)
  above_the_ear = Point { x: 420.0, y: 40.0 }
  expect tab.color_at(css("#ear"), above_the_ear.x, above_the_ear.y).a == 0
  for _ in 0..3 { tab.click("Zoom in") }
  wait(1s)
  expect tab.is_disabled("Zoom in")
  expect tab.color_at(css("#ear"), above_the_ear.x, above_the_ear.y).a == 255
  tab.click("Show all")
  expect tab.color_at(css("#ear"), above_the_ear.x, above_the_ear.y).a == 0
}
