// Where each cell of a kernel's skin lies. A plant cell never moves. It divides by building a wall
// across itself, so its descendants fill exactly the room that it had.
import math { pi, tau }
import ../rules/cells { Cell, ripe_count }
import ../rules/dice { Seed }
import ./polygon { Point }

// A kernel reaches this far to each side of its center, and 1 above and below it.
pub const half_width = 0.86

// An ellipse would have 2 here, and a rectangle infinity.
const squareness = 2.9

// The first walls mostly run from crown to tip, which is why middling patches are streaks. This is
// how many times taller than wide a cell of each round has to be before it divides crosswise.
const slenderness = [1.5, 3.0, 4.5, 6.0, 6.0, 3.5, 1.5, 1.0, 1.0, 1.0]

// Each list is indexed by cell. A cell's wall is the one that it builds when it divides.
pub type Tissue { outlines: List<List<Point>>, walls: List<List<Point>>, centers: List<Point> }

pub fn Tissue.new(seed: Seed) -> Tissue {
  var rooms: List<List<Point>> = [rim(), rim()]
  var walls: List<List<Point>> = [[]]
  for cell in 1..ripe_count {
    halves = polygon.halve(rooms[cell], dividing_angle(rooms[cell], cell, seed))
    rooms.push(halves.near)
    rooms.push(halves.far)
    walls.push(halves.cut)
  }

  ripple = Ripple { phase: dice.between(seed, 0, 0.0, tau) }
  Tissue {
    outlines: rooms.map(room => polygon.subdivided(room, 0.06).map(it => ripple.bend(it))),
    walls: walls.map(ends => wall_between(ends).map(it => ripple.bend(it))),
    centers: rooms.map(room => ripple.bend(polygon.center(room))),
  }
}

pub fn Tissue.outline(self, cell: Cell) -> [Point] { @outlines[cell] }

pub fn Tissue.wall(self, cell: Cell) -> [Point] { @walls[cell] }

pub fn Tissue.center(self, cell: Cell) -> Point { @centers[cell] }

// Returns the cell at this point, when the skin has `count` cells. Bending the walls leaves fine
// cracks between the outlines, so it's the nearest cell that counts.
pub fn Tissue.cell_at(self, point: Point, count: Int) -> Cell? {
  if not polygon.contains(@outlines[1], point) { return none }
  List.filled_by(count, i => count + i).min_by(cell => polygon.distance(@outlines[cell], point))
}

pub fn rim() -> List<Point> {
  List.filled_by(44, i => {
    angle = (F64(i) + 0.5) * tau / 44.0
    ray = Point { x: angle.cos() * half_width, y: angle.sin() }
    Point {}.toward(ray, 1.0 / outwardness(ray))
  })
}

// This is 0 at the kernel's center, and 1 on its rim.
fn outwardness(point: Point) -> F64 {
  across = (point.x / half_width).abs().pow(squareness)
  (across + point.y.abs().pow(squareness)).pow(1.0 / squareness)
}

fn dividing_angle(room: [Point], cell: Cell, seed: Seed) -> F64 {
  round = cells.round_of(cell)
  wobble = if 2 <= round <= 5 { 0.13 } else { 0.42 }
  lean = dice.between(seed, 2 * cell, -wobble, wobble)
  limit = slenderness[round] * dice.between(seed, 2 * cell + 1, 0.8, 1.25)
  is_slender = polygon.span(room, lean + pi / 2.0) > polygon.span(room, lean) * limit
  if is_slender { lean + pi / 2.0 } else { lean }
}

fn wall_between(ends: [Point]) -> List<Point> {
  [from, to] = ends else return []
  steps = (from.distance_to(to) / 0.04).ceil().to_int_clamped(2, 100)
  List.filled_by(steps + 1, step => from.toward(to, F64(step) / F64(steps)))
}

// Bends straight walls into living ones. It fades toward the rim, which stays where it is.
type Ripple { phase: F64 }

fn Ripple.bend(self, point: Point) -> Point {
  (x, y) = (point.x, point.y)
  depth = max(0.0, 1.0 - outwardness(point).powi(4))
  bulge = 0.2 * x * (0.6 - y * y)
  sway = 0.045 * (4.0 * y + 2.0 * x + @phase).sin() + 0.011 * (19.0 * y + 7.0 * x - @phase).sin()
  heave = 0.05 * (5.0 * x - 2.0 * @phase).sin() + 0.012 * (21.0 * x - 6.0 * y + @phase).sin()
  Point { x: x + depth * (bulge + sway), y: y + depth * heave }
}
