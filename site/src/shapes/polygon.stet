// Points, and the few things that the drawings need to know about polygons.

pub data Point { x: F64 = 0.0, y: F64 = 0.0 }

pub fn mix(from: F64, to: F64, part: F64) -> F64 { from + (to - from) * part }

pub fn Point.toward(self, other: Point, part: F64) -> Point {
  Point { x: mix(@x, other.x, part), y: mix(@y, other.y, part) }
}

pub fn Point.distance_to(self, other: Point) -> F64 { (other.x - @x).hypot(other.y - @y) }

pub fn corner_after(corners: [Point], index: Int) -> Point { corners[(index + 1) % corners.size] }

pub fn area(corners: [Point]) -> F64 {
  var twice = 0.0
  for i, a in corners {
    b = corner_after(corners, i)
    twice += a.x * b.y - b.x * a.y
  }

  twice / 2.0
}

pub fn center(corners: [Point]) -> Point {
  var x = 0.0, y = 0.0
  for i, a in corners {
    b = corner_after(corners, i)
    weight = a.x * b.y - b.x * a.y
    x += (a.x + b.x) * weight
    y += (a.y + b.y) * weight
  }

  total = 6.0 * area(corners)
  Point { x: x / total, y: y / total }
}

// How far the polygon reaches from side to side, in the direction of `angle`.
pub fn span(corners: [Point], angle: F64) -> F64 {
  reach = corners.map(corner => corner.x * angle.cos() + corner.y * angle.sin())
  (reach.max() else 0.0) - (reach.min() else 0.0)
}

pub fn contains(corners: [Point], point: Point) -> Bool {
  var is_inside = false
  for i, a in corners {
    b = corner_after(corners, i)
    if (a.y > point.y) == (b.y > point.y) { continue }
    if point.x < mix(a.x, b.x, (point.y - a.y) / (b.y - a.y)) { is_inside = not is_inside }
  }

  is_inside
}

// This is 0 for a point that's inside.
pub fn distance(corners: [Point], point: Point) -> F64 {
  if contains(corners, point) { return 0.0 }
  gaps = List.filled_by(corners.size, i => {
    point.distance_to_side(corners[i], corner_after(corners, i))
  })

  gaps.min() else panic("a polygon has corners")
}

fn Point.distance_to_side(self, from: Point, to: Point) -> F64 {
  (across, down) = (to.x - from.x, to.y - from.y)
  part = ((@x - from.x) * across + (@y - from.y) * down) / (across * across + down * down)
  @distance_to(from.toward(to, part.clamp(0.0, 1.0)))
}

pub data Halves { near: List<Point> = [], far: List<Point> = [], cut: List<Point> = [] }

// Cuts a convex polygon through its center. `angle` points from the near half to the far one.
pub fn halve(corners: [Point], angle: F64) -> Halves {
  middle = center(corners)
  depths = corners.map(it => (it.x - middle.x) * angle.cos() + (it.y - middle.y) * angle.sin())
  var halves = Halves {}
  for i, corner in corners {
    (here, next) = (depths[i], depths[(i + 1) % corners.size])
    if here < 0.0 { halves.near.push(corner) } else { halves.far.push(corner) }
    if (here < 0.0) != (next < 0.0) {
      crossing = corner.toward(corner_after(corners, i), here / (here - next))
      halves.near.push(crossing)
      halves.far.push(crossing)
      halves.cut.push(crossing)
    }
  }

  halves
}

// Adds corners along the sides, until none is longer than `longest`.
pub fn subdivided(corners: [Point], longest: F64) -> List<Point> {
  var points = List<Point>()
  for i, a in corners {
    b = corner_after(corners, i)
    steps = (a.distance_to(b) / longest).ceil().to_int_clamped(1, 100)
    for step in 0..steps { points.push(a.toward(b, F64(step) / F64(steps))) }
  }

  points
}

test "a square is cut into two rectangles" {
  square = [Point {}, Point { x: 2.0 }, Point { x: 2.0, y: 2.0 }, Point { y: 2.0 }]
  halves = halve(square, 0.0)
  expect area(halves.near) == 2.0 and center(halves.near) == Point { x: 0.5, y: 1.0 }
  expect halves.cut == [Point { x: 1.0 }, Point { x: 1.0, y: 2.0 }]
  expect contains(halves.far, Point { x: 1.5, y: 0.3 })
  expect not contains(halves.near, Point { x: 1.5, y: 0.3 })
}

test "a point's distance is to the nearest side or corner" {
  square = [Point {}, Point { x: 2.0 }, Point { x: 2.0, y: 2.0 }, Point { y: 2.0 }]
  points = [Point { x: 1.0, y: 1.5 }, Point { x: -0.5, y: 1.0 }, Point { x: 5.0, y: 6.0 }]
  expect points.map(point => distance(square, point)) == [0.0, 0.5, 5.0]
}
