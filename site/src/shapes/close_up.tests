import ../specimen

// How far a point is from the nearest side of an outline.
fn clearance(outline: [Point], point: Point) -> F64 {
  sides = List.filled_by(outline.size, i => [outline[i], polygon.corner_after(outline, i)])
  sides.map(side => polygon.distance(side, point)).min() else panic("an outline has sides")
}

test "every mark that a kernel could have fits in the picture, larger than it is beside it" {
  set_time_limit(120s)
  for layout in specimen.layouts() {
    for jump in 1..2 * cells.ripe_count {
      frame = frame_of(layout, jump)

      // In the quiz, the lens magnifies about 96 times in these units.
      expect frame.across >= frame.down > 110.0
      for cell in cells.ripe_descendants(jump) {
        corners = layout.outline(cell).map(corner => frame.place(corner))
        expect corners.all(corner => 4.0 < corner.x < width - 4.0 and 4.0 < corner.y < height - 4.0)
      }
    }
  }
}

// On a phone that's 390 pixels wide, a unit is 0.82 pixels.
test "in every mark of up to 16 cells, each cell has room for a dot that's 8 units across" {
  set_time_limit(120s)
  for layout in specimen.layouts() {
    for jump in 64..2 * cells.ripe_count {
      frame = frame_of(layout, jump)
      for cell in cells.ripe_descendants(jump) {
        corners = layout.outline(cell).map(corner => frame.place(corner))
        expect clearance(corners, frame.place(layout.center(cell))) >= 4.0
      }
    }
  }
}
