// Where the kernels of an ear appear on the stage. The ear lies on its side, with its butt at the
// left. Lengths along it are in kernels, and angles round it are 0 where it faces the viewer.
import math { pi, tau }
import ../rules/ear { Place, place_count, row_count, row_length }
import ./polygon { Point }
import ./tissue

pub const stage_width = 840.0
pub const stage_height = 360.0
pub const most_zoom = 6.0
pub const row_angle = tau / F64(row_count)
pub const length = distance_along(F64(row_length))

const pixels_per_kernel = 32.0
const widest_radius = 2.75

// This leaves room for the husks, to the left of the butt.
const resting_focus = 7.95

// The kernels get shorter toward the tip.
fn distance_along(column: F64) -> F64 { column * (1.1 - 0.0055 * column) }

pub fn radius_at(along: F64) -> F64 {
  part = (along / length).clamp(0.0, 1.0)
  shoulder = 1.0 - 0.2 * (-part * 16.0).exp()
  widest_radius * shoulder * (1.0 - 0.26 * part * part - 0.34 * part.powi(11))
}

// Every other row is set half a kernel along, as on a real ear.
fn column_of(place: Place) -> F64 {
  F64(place % row_length) + 0.3 + 0.4 * F64(place / row_length % 2)
}

// The rows wander a little, and so does each kernel in its row.
fn angle_of(place: Place) -> F64 {
  column = column_of(place)
  wander = 0.05 * (column * 0.33).sin() + 0.012 * (F64(place) * 2.4).sin()
  F64(place / row_length) * row_angle + wander
}

// `focus` is the distance along the ear that's in the middle of the stage.
pub type Camera {
  pub readonly turn: F64 = 0.0,
  pub readonly zoom: F64 = 1.0,
  focus: F64 = resting_focus,
}

pub fn Camera.new() -> Camera { Camera {} }

// The size of one kernel's length on the stage.
pub fn Camera.scale(self) -> F64 { pixels_per_kernel * @zoom }

pub fn Camera.x_of(self, along: F64) -> F64 { stage_width / 2.0 + (along - @focus) * @scale() }

// Rolls the ear and slides it along, so that its near side follows a drag across the stage.
pub fn Camera.drag(edit self, across: F64, down: F64) {
  @turn += down / (widest_radius * @scale())
  @look_at(@focus - across / @scale())
}

pub fn Camera.roll(edit self, angle: F64) { @turn += angle }

// Zooms in or out, about the part of the ear that's at `x` on the stage.
pub fn Camera.magnify(edit self, factor: F64, x: F64) {
  offset = x - stage_width / 2.0
  along = @focus + offset / @scale()
  @zoom = (@zoom * factor).clamp(1.0, most_zoom)
  @look_at(along - offset / @scale())
}

// The stage never shows more to either side than it does when it's zoomed out.
fn Camera.look_at(edit self, along: F64) {
  slack = stage_width / 2.0 / pixels_per_kernel * (1.0 - 1.0 / @zoom)
  @focus = along.clamp(resting_focus - slack, resting_focus + slack)
}

// Goes part of the way to facing a kernel, by the shorter way round.
pub fn Camera.approach(edit self, place: Place, part: F64) {
  @turn -= part * ((angle_of(place) + @turn + pi).floor_mod(tau) - pi)
  @look_at(polygon.mix(@focus, distance_along(column_of(place)), part))
}

// Steps from kernel to kernel. The rows go round and round, but each has two ends.
pub fn neighbor(place: Place, along: Int, round: Int) -> Place {
  row = (place / row_length + round).floor_mod(row_count)
  row * row_length + (place % row_length + along).clamp(0, row_length - 1)
}

// One kernel as it's seen. `facing` is 1 when it faces the viewer, and 0 at the ear's edge.
pub data Spot { place: Place, at: Point, width: F64, height: F64, angle: F64, facing: F64 }

pub fn Camera.spot_of(self, place: Place) -> Spot {
  column = column_of(place)
  along = distance_along(column)
  radius = radius_at(along) * @scale()
  angle = angle_of(place) + @turn

  // A kernel bulges, so it still has some height when it's seen from the side.
  foreshortening = angle.cos().hypot(0.42 * angle.sin())
  Spot {
    place,
    at: Point { x: @x_of(along), y: stage_height / 2.0 + radius * angle.sin() },
    width: (distance_along(column + 0.5) - distance_along(column - 0.5)) * @scale() * 1.03,
    height: max(radius * row_angle, 0.72 * @scale()) * foreshortening * 1.05,
    angle,
    facing: angle.cos(),
  }
}

// The kernels that can be seen, from the farthest to the nearest.
pub fn Camera.spots(self) -> List<Spot> {
  List
    .filled_by(place_count, place => @spot_of(place))
    .filter(spot => spot.facing > -0.05 and spot.is_on_stage())
    .sorted_by(spot => (spot.facing * 1000.0).to_int_clamped())
}

fn Spot.is_on_stage(self) -> Bool {
  -@width < @at.x < stage_width + @width and -@height < @at.y < stage_height + @height
}

// Returns the kernel that's painted at this point, or in a gap between kernels, one that's beside
// it.
pub fn Camera.place_at(self, point: Point) -> Place? {
  close_by = @spots().filter(spot => spot.has_in_box(point))
  painted = close_by.last_where(spot => spot.covers(point))
  (painted else (try close_by.last())).place
}

fn Spot.has_in_box(self, point: Point) -> Bool {
  (point.x - @at.x).abs() <= @width / 2.0 and (point.y - @at.y).abs() <= @height / 2.0
}

fn Spot.covers(self, point: Point) -> Bool {
  x = (point.x - @at.x) / (@width / 2.0) * tissue.half_width
  polygon.contains(tissue.rim(), Point { x, y: (point.y - @at.y) / (@height / 2.0) })
}
