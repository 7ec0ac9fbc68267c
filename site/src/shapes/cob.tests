import ../helpers/pixels { on_kernel }

test "about half of the ear shows, and a click on a kernel finds that kernel" {
  camera = Camera { turn: each(0.0, 1.0, -pi, 40.0) }
  spots = camera.spots()
  expect 130 <= spots.size <= 160
  for spot in spots.filter(spot => spot.facing > 0.4) {
    expect camera.place_at(spot.at) == spot.place
  }

  expect camera.place_at(Point { x: 420.0, y: 10.0 }) is none
}

test "a click anywhere on a kernel finds it, or a nearer one that's painted over that point" (
  place: Place,
  turn: i8,
  zoom: u8,
) {
  set_time_limit(120s)
  var camera = Camera()
  camera.magnify(1.0 + F64(zoom) / 50.0, 0.0)
  camera.approach(place, 1.0)
  camera.roll(F64(turn) / 400.0)
  (aimed_at, rim) = (camera.spot_of(place), tissue.rim())
  for i in 0..rim.size by 5 {
    point = on_kernel(aimed_at, Point {}.toward(rim[i], 0.95))
    found = camera.spot_of(camera.place_at(point) else panic("a kernel is painted there"))
    expect found.facing > aimed_at.facing - 0.001
    expect polygon.contains(rim.map(corner => on_kernel(found, corner)), point)
  }
}

test "any kernel can be brought face on, at any zoom" (place: Place) {
  var camera = Camera()
  camera.magnify(each(1.0, 2.5, 100.0), 0.0)
  camera.approach(place, 1.0)
  spot = camera.spot_of(place)
  expect spot.facing > 0.999 and 0.0 < spot.at.x < stage_width
}

test "zooming keeps the kernel under the pointer, and zooming out shows the whole ear again" {
  var camera = Camera()
  before = camera.spot_of(15).at.x
  camera.magnify(3.0, before)
  expect camera.spot_of(15).at.x.is_near(before, 0.001)
  camera.drag(-5000.0, 0.0)
  camera.magnify(0.0, 100.0)
  expect camera == Camera()
}

test "stepping wraps round the ear, but stops at its ends" {
  expect neighbor(5, 0, -1) == 265 and neighbor(265, 0, 1) == 5
  expect neighbor(19, 1, 0) == 19 and neighbor(20, -1, 0) == 20 and neighbor(20, 1, 0) == 21
}
