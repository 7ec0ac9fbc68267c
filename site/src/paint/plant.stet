// Paints a corn plant, with its tassel, its ear, and the bag if it has one.
import browser
import ../rules/dice { Seed }
import ../shapes/polygon { Point }
import ./pen { Pen, fill_oval, use_gradient }

pub const width = 160.0

const ground = 352.0
const stalk_height = 250.0
const leaf_count = 8
const pollen_color = "#ffd83d"

// `grown` and `settled` run from 0 to 1, as the plant shoots up and as a puff of pollen lands.
pub data Scene { shape: Seed, grown: F64, is_bagged: Bool, dustings: Int, settled: F64 }

pub fn paint_plant(pen: Pen, scene: Scene) {
  pen.translate(width / 2.0, ground)
  pen.fill_style = "#4a2f1c"
  fill_oval(pen, Point { y: 2.0 }, 30.0, 7.0)
  height = stalk_height * scene.grown
  paint_stalk(pen, height)
  for leaf in 0..leaf_count { paint_leaf(pen, leaf, height, scene.shape) }
  flowering = ((scene.grown - 0.75) * 4.0).clamp(0.0, 1.0)
  paint_tassel(pen, height, flowering, scene.shape)
  pen.translate(1.0, -height * 0.4)
  pen.rotate(0.42)
  pen.scale(flowering, flowering)
  paint_young_ear(pen)
  if scene.is_bagged { paint_bag(pen) }
  paint_pollen(pen, scene)
}

fn paint_stalk(pen: Pen, height: F64) {
  use_gradient(pen, Point { x: -4.0 }, Point { x: 4.0 }, ["#8dba4f", "#4b7f2e"])
  pen.begin_path()
  pen.move_to(-4.5, 2.0)
  pen.line_to(-1.6, -height)
  pen.line_to(1.6, -height)
  pen.line_to(4.5, 2.0)
  pen.fill()
}

// A leaf unfurls once the stalk has grown past it. The leaves take turns on each side.
fn paint_leaf(pen: Pen, leaf: Int, stalk_top: F64, shape: Seed) {
  base = 24.0 + 27.0 * F64(leaf)
  size = ((stalk_top - base) / 30.0).clamp(0.0, 1.0)
  side = if leaf % 2 == 0 { 1.0 } else { -1.0 }
  reach = side * size * dice.between(shape, leaf, 62.0, 78.0) * (1.0 - 0.03 * F64(leaf))
  arch = -base - size * dice.between(shape, leaf + 10, 44.0, 62.0)
  tip = Point {
    x: reach,
    y: -base - size * (dice.between(shape, leaf + 20, -18.0, 8.0) + 3.0 * F64(leaf)),
  }

  pen.fill_style =
    "hsl({dice.between(shape, leaf + 30, 88.0, 108.0)} 46% {31.0 + 1.6 * F64(leaf)}%)"
  pen.begin_path()
  pen.move_to(0, -base)
  pen.quadratic_curve_to(reach * 0.42, arch - 6.0 * size, tip.x, tip.y)
  pen.quadratic_curve_to(reach * 0.5, arch + 17.0 * size, 0, -base + 9.0 * size)
  pen.fill()
  pen.stroke_style = "rgb(225 245 180 / {0.45 * size})"
  pen.line_width = 0.8
  pen.begin_path()
  pen.move_to(0, -base + 4.0)
  pen.quadratic_curve_to(reach * 0.46, arch + 5.0 * size, tip.x, tip.y)
  pen.stroke()
}

fn paint_tassel(pen: Pen, height: F64, size: F64, shape: Seed) {
  for branch in -3..=3 {
    lean = F64(branch) * 0.27 + dice.between(shape, branch + 50, -0.08, 0.08)
    length = size * (44.0 - 3.5 * F64(branch.abs()))
    for step in 1..=12 {
      part = F64(step) / 12.0
      angle = lean * (0.5 + part)
      at = Point { x: length * part * angle.sin(), y: -height - length * part * angle.cos() }
      pen.fill_style = if step % 2 == 0 { "#c9982f" } else { "#e3bb55" }
      fill_oval(pen, at, 1.5 * size, 2.8 * size, tilt: angle)
    }
  }
}

fn paint_young_ear(pen: Pen) {
  pen.line_width = 0.9
  for silk in -6..=6 {
    pen.stroke_style = if silk % 2 == 0 { "#d9806f" } else { "#efc08c" }
    pen.begin_path()
    pen.move_to(0, -54)
    pen.quadratic_curve_to(
      1.6 * F64(silk),
      -82,
      2.6 * F64(silk) + 5.0,
      -71.0 + 1.7 * F64(silk.abs()),
    )
    pen.stroke()
  }

  use_gradient(pen, Point { x: -11.0 }, Point { x: 11.0 }, ["#d3e59a", "#a3c765", "#5f9339"])
  pen.begin_path()
  pen.move_to(0, 3)
  pen.bezier_curve_to(-17, -10, -11, -45, 0, -60)
  pen.bezier_curve_to(11, -45, 17, -10, 0, 3)
  pen.fill()
}

fn paint_bag(pen: Pen) {
  use_gradient(pen, Point { x: -17.0 }, Point { x: 17.0 }, ["#e6c494", "#d6ab72", "#b98a52"])
  pen.begin_path()
  pen.move_to(-15, -10)
  pen.line_to(-10, -20)
  pen.line_to(-18, -34)
  for tooth in 0..=10 { pen.line_to(-18.0 + 3.6 * F64(tooth), -82 - 3 * (tooth % 2)) }
  pen.line_to(18, -34)
  pen.line_to(10, -20)
  pen.line_to(15, -10)
  pen.fill()
  pen.stroke_style = "#8e2c48"
  pen.line_width = 2.2
  pen.begin_path()
  pen.move_to(-11, -20)
  pen.quadratic_curve_to(0, -16, 11, -20)
  pen.stroke()
}

// Each dusting leaves some grains, and those of the latest fall into place from above.
fn paint_pollen(pen: Pen, scene: Scene) {
  grains_each = 22
  pen.fill_style = pollen_color
  for grain in 0..scene.dustings * grains_each {
    is_latest = grain >= (scene.dustings - 1) * grains_each
    aloft = if is_latest { (1.0 - scene.settled).powi(2) } else { 0.0 }
    at = Point {
      x: dice.between(5, grain, -13.0, 15.0) * (1.0 + 2.0 * aloft) - 25.0 * aloft,
      y: dice.between(6, grain, -78.0, -56.0) - aloft * dice.between(7, grain, 30.0, 110.0),
    }

    fill_oval(pen, at, 1.3 + aloft, 1.3 + aloft)
  }
}
