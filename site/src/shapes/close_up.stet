// Where a mark's cells appear when the quiz enlarges it.
import ../rules/cells { Cell }
import ./polygon { Point }
import ./tissue { Tissue }

// Marks mostly run from crown to tip, so the picture is tall.
pub const width = 220.0
pub const height = 400.0

const margin = 12.0

// Any closer, and a speck would be shown with none of its surroundings.
const most_magnification = 1100.0

// Some cells near the rim are slivers. A mark that's small enough to count is stretched sideways
// until its narrowest cell is this wide, if there's room.
const countable = 16
const least_cell_width = 16.0

// `middle` is the point of the tissue that's in the middle of the picture, and `across` and `down`
// are how much it's magnified each way.
pub data Frame { middle: Point, across: F64, down: F64 }

// Comes as close as it can with all of the jump's mark in the picture.
pub fn frame_of(layout: Tissue, jump: Cell) -> Frame {
  (left, right) = ends_of(layout.outline(jump).map(corner => corner.x))
  (top, bottom) = ends_of(layout.outline(jump).map(corner => corner.y))
  most_across = (width - 2.0 * margin) / (right - left)
  down = min(min(most_across, (height - 2.0 * margin) / (bottom - top)), most_magnification)
  var across = down
  if cells.patch_size(jump) <= countable {
    for cell in cells.ripe_descendants(jump) {
      across = max(across, least_cell_width / mean_width(layout.outline(cell)))
    }
  }

  middle = Point { x: (left + right) / 2.0, y: (top + bottom) / 2.0 }
  Frame { middle, across: min(across, most_across), down }
}

// Where a point of the tissue is in the picture.
pub fn Frame.place(self, point: Point) -> Point {
  Point {
    x: width / 2.0 + (point.x - @middle.x) * @across,
    y: height / 2.0 + (point.y - @middle.y) * @down,
  }
}

fn mean_width(outline: [Point]) -> F64 {
  (top, bottom) = ends_of(outline.map(corner => corner.y))
  polygon.area(outline) / (bottom - top)
}

fn ends_of(values: [F64]) -> (F64, F64) {
  (some(least), some(most)) = (values.min(), values.max()) else panic("an outline has corners")
  (least, most)
}
