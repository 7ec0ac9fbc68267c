import ../rules/cells

test "a cell's outline holds all of its ripe descendants, and no other ripe cell" {
  tissue = Tissue(each(0, 1, 2, 3))
  for ancestor in 1..2 * ripe_count by 5 {
    for ripe in ripe_count..2 * ripe_count {
      is_inside = polygon.contains(tissue.outline(ancestor), tissue.center(ripe))
      expect is_inside == cells.is_descendant(ripe, ancestor)
    }
  }
}

test "two daughters share their mother's room about equally" {
  tissue = Tissue(each(0, 1, 2, 3))
  for mother in 1..128 {
    whole = polygon.area(tissue.outline(mother))
    near = polygon.area(tissue.outline(2 * mother))
    far = polygon.area(tissue.outline(2 * mother + 1))
    expect (near + far).is_near(whole, whole * 0.03)
    expect 0.35 < near / whole < 0.65
  }
}

test "a point is in the cell that's alive at the time" {
  tissue = Tissue(0)
  point = tissue.center(1500)
  expect tissue.cell_at(point, 1024) == 1500
  expect tissue.cell_at(point, 4) == 5
  expect tissue.cell_at(point, 1) == 1
  expect tissue.cell_at(Point { x: 2.0 }, 1024) is none
}

// Any crack between two cells is along a wall, and each wall is inside the cell that built it.
test "a point on any wall is in a descendant of the cell that built it" {
  set_time_limit(120s)
  tissue = Tissue(u32(each(0..8)))
  count = each(100, ripe_count)
  for builder in 1..count by 7 {
    wall = tissue.wall(builder)
    found = tissue.cell_at(wall[wall.size / 2], count)
    expect found is some(cell) and count <= cell < 2 * count and cells.is_descendant(cell, builder)
  }
}
