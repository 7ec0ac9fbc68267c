// How a page test finds a point in a painting, and judges its color. The figures here are worked
// out by hand, apart from the code that paints.
import test_tabs { BrowserTab, TestColor, css, wait }
import ../rules/cells { Cell }
import ../rules/ear { Cross, Kernel, Place }
import ../rules/keepsake
import ../shapes/cob { Camera, Spot }
import ../shapes/pan { Piece }
import ../shapes/polygon { Point }
import ../shapes/tissue { Tissue }
import ../specimen

pub type Tint = starch | purple | red | highlight | other

// Names a pixel's color by eye, whatever the lighting has done to it.
pub fn tint_of(color: TestColor) -> Tint {
  (r, g, b) = (color.r, color.g, color.b)
  if color.a < 200 { return :other }
  if g > r + 60 { return :highlight }
  if b > g + 25 and b > r { return :purple }
  if r > g + 90 and g < 110 { return :red }
  if r > 170 and g > 130 { :starch } else { :other }
}

// Converts a point of a painting that's `width` units wide to the screen's pixels.
pub fn on_screen(tab: BrowserTab, canvas: Str, width: F64, point: Point) -> Point {
  scale = tab.bounding_box(css(canvas)).width / width
  Point { x: point.x * scale, y: point.y * scale }
}

pub fn tint_at(tab: BrowserTab, canvas: Str, width: F64, point: Point) -> Tint {
  pixel = on_screen(tab, canvas, width, point)
  tint_of(tab.color_at(css(canvas), pixel.x, pixel.y))
}

pub fn point_at(tab: BrowserTab, canvas: Str, width: F64, point: Point) {
  pixel = on_screen(tab, canvas, width, point)
  tab.point_at(css(canvas), pixel.x, pixel.y)
}

pub fn click_at(tab: BrowserTab, canvas: Str, width: F64, point: Point) {
  point_at(tab, canvas, width, point)
  tab.pointer_down()
  tab.pointer_up()
}

// How the ear is seen once it has rolled in, with this kernel chosen.
pub fn resting_camera(chosen: Place) -> Camera {
  var camera = Camera()
  camera.approach(chosen, 1.0)
  camera
}

// A spread of ripe cells, and one cell of each patch with one of its founder's sister beside it.
pub fn telling_cells(jumps: [Cell]) -> List<Cell> {
  edges = jumps.flat_map(jump => [jump, jump ^ 1].map(cell => Int(cell) * cells.patch_size(cell)))
  (List.filled_by(114, i => 1024 + 9 * i) + edges).filter_map(cell => Cell.of(cell))
}

// The tint that a ripe cell of a purple kernel should have, by the rule itself.
pub fn tint_by_descent(cell: Cell, jumps: [Cell]) -> Tint {
  ancestors = List.filled_by(11, up => cell >> up)
  if jumps.any(jump => ancestors.has(jump)) { :purple } else { :starch }
}

pub fn pigment_of(kernel: Kernel) -> Tint {
  if kernel.genes.egg.purple or kernel.genes.pollen.purple { :purple } else { :red }
}

// Tells pearl, cream, butter and gold apart by how much blue they've lost.
fn yellow_dose_of(color: TestColor) -> Int {
  [80, 57, 36].count(percent => color.b * 100 < color.r * percent)
}

// The cells that the blocker has left when a kernel has this many cells. Each division adds one.
pub fn jumps_by(kernel: Kernel, cell_count: Int) -> List<Cell> {
  kernel.skin().jumps.filter(jump => jump / 2 < cell_count)
}

// Compares a painting of a kernel of `cell_count` cells with its skin and its starch, in the middle
// of each cell of one round that's all one color. `color_of` reads a point of the kernel's tissue.
// Returns how many of those cells had pigment.
fn expect_skin(
  kernel: Kernel,
  layouts: [Tissue],
  round: Int,
  cell_count: Int,
  color_of: fn(Point) -> TestColor,
) -> Int {
  jumps = jumps_by(kernel, cell_count)
  layout = layouts[specimen.of(kernel).layout()]
  var colored = 0
  for cell in 1 << round..2 << round {
    middle = layout.center(cell)
    is_in_glint = middle.x < 0.2 and middle.y < 0.0

    // On an ear, the ring round the chosen kernel covers the rims of its neighbors.
    if is_in_glint or middle.x.hypot(middle.y) > 0.55 { continue }
    if tint_by_descent(cell, jumps) != :starch {
      expect tint_of(color_of(middle)) == pigment_of(kernel)
      colored += 1
    } else if not jumps.any(jump => cells.is_descendant(jump, cell)) {
      color = color_of(middle)
      expect tint_of(color) == :starch and yellow_dose_of(color) == kernel.genes.yellow_dose()
    }
  }

  colored
}

// Where a point of a kernel's tissue is on the stage.
pub fn on_kernel(spot: Spot, inside: Point) -> Point {
  Point {
    x: spot.at.x + inside.x * spot.width / 2.0 / tissue.half_width,
    y: spot.at.y + inside.y * spot.height / 2.0,
  }
}

// Where a point of a kernel's tissue is under the lens, which is 400 units wide. A `scale` is for a
// kernel that hasn't swelled to its ripe size.
pub fn under_lens(inside: Point, scale: F64 = 146.0) -> Point {
  Point { x: 200.0 + inside.x * scale, y: 160.0 + inside.y * scale }
}

// The kernel that the page opens on has a wall here, between two cells of its broad patch.
pub const in_the_broad_patch = Point { x: 0.17, y: -0.55 }

// Compares the nearest kernels on a painting of an ear with their own skins, and returns how many
// colored cells it saw.
pub fn expect_ear(
  tab: BrowserTab,
  canvas: Str,
  cross: Cross,
  camera: Camera,
  round: Int,
  cell_count: Int = 1024,
) -> Int {
  (kernels, layouts) = (cross.kernels(), specimen.layouts())
  scale = tab.bounding_box(css(canvas)).width / cob.stage_width
  var colored = 0
  for spot in camera.spots().filter(spot => spot.facing > 0.97 and spot.place % 20 < 16) {
    colored += expect_skin(kernels[spot.place], layouts, round, cell_count, inside => {
      point = on_kernel(spot, inside)
      tab.color_at(css(canvas), point.x * scale, point.y * scale)
    })
  }

  colored
}

// Magnifies the ear as far as it goes, and returns how it's then seen with this kernel chosen.
pub fn zoom_right_in(tab: BrowserTab, place: Place) -> Camera {
  for _ in 0..3 { tab.click("Zoom in") }
  wait(100ms)
  var camera = Camera()
  camera.magnify(cob.most_zoom, 0.0)
  camera.approach(place, 1.0)
  camera
}

// Checks a magnified kernel of Gran's ear, in every mark that it has or is still to get.
pub fn expect_marks(tab: BrowserTab, camera: Camera, place: Place, cell_count: Int) {
  chosen = specimen.all_of(keepsake.cross)[place]
  layout = specimen.layouts()[chosen.layout()]
  so_far = jumps_by(chosen.kernel, cell_count)
  for cell in telling_cells(chosen.skin.jumps) {
    inside = layout.center(cell)
    if inside.x.hypot(inside.y) > 0.8 { continue }  // Neighbors overlap the rim.
    expect tint_at(tab, "#ear", cob.stage_width, on_kernel(camera.spot_of(place), inside))
      == tint_by_descent(cell, so_far)
  }
}

// Compares a portrait with its kernel's skin, and returns how many colored cells it saw.
pub fn expect_portrait(tab: BrowserTab, canvas: Str, kernel: Kernel) -> Int {
  box = tab.bounding_box(css(canvas))
  scale = box.width / 1.8
  expect_skin(kernel, specimen.layouts(), 8, 1024, inside => {
    tab.color_at(
      css(canvas),
      box.width / 2.0 + inside.x * scale,
      box.height / 2.0 + inside.y * scale,
    )
  })
}

// Compares a kernel in a cold pan with its skin, and returns how many colored cells it saw.
pub fn expect_in_pan(tab: BrowserTab, kernel: Kernel, piece: Piece) -> Int {
  scale = tab.bounding_box(css(".stove canvas")).width / pan.width
  (cos, sin) = (6.5 * piece.tilt.cos(), 6.5 * piece.tilt.sin())
  expect_skin(kernel, specimen.layouts(), 5, 1024, inside => {
    tab.color_at(
      css(".stove canvas"),
      (piece.at.x + inside.x * cos - inside.y * sin) * scale,
      (piece.at.y + inside.x * sin + inside.y * cos) * scale,
    )
  })
}
