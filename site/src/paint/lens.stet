// Paints one kernel under the lens, cell by cell, at any moment of its growth.
import browser
import math { tau }
import ../replay { Replay }
import ../rules/cells { Cell, ripe_count, rounds }
import ../shapes/polygon { Point, mix }
import ../shapes/tissue { Tissue }
import ../specimen { Specimen }
import ./kernel
import ./pen { Pen, fill_oval, fill_shape, stroke_highlight, trace }

pub const width = 400.0
pub const height = 320.0

// A jump's spark lasts for this much of a round.
const spark_life = 0.7

// `outlined` is a cell whose room is marked out, once it has been born.
pub data Scene { moment: Replay, outlined: Cell? = none }

// The kernel swells as its cells divide.
fn magnification(moment: Replay) -> F64 { mix(72.0, 146.0, moment.elapsed_rounds() / F64(rounds)) }

pub fn to_tissue(point: Point, moment: Replay) -> Point {
  scale = magnification(moment)
  Point { x: (point.x - width / 2.0) / scale, y: (point.y - height / 2.0) / scale }
}

pub fn paint_lens(pen: Pen, specimen: Specimen, scene: Scene) {
  layout = kernel.layouts[specimen.layout()]
  moment = scene.moment
  pen.translate(width / 2.0, height / 2.0)
  pen.scale(magnification(moment), magnification(moment))
  paint_cells(pen, specimen, layout, moment)
  if not moment.is_ripe() {
    paint_new_wall(pen, specimen, layout, moment)
    paint_nuclei(pen, specimen, layout, moment)
  }

  kernel.paint_roundness(pen)
  if moment.is_ripe() { kernel.paint_glint(pen, -0.56, 0.35) }
  if scene.outlined is some(cell) and moment.is_born(cell) {
    pen.begin_path()
    trace(pen, layout.outline(cell))
    stroke_highlight(pen, 0.013)
  }

  for jump in moment.jumps_so_far(specimen.skin) { paint_spark(pen, jump, layout, moment) }
}

fn paint_cells(pen: Pen, specimen: Specimen, layout: Tissue, moment: Replay) {
  pen.fill_style = kernel.starch_color(specimen.kernel.genes)
  fill_shape(pen, kernel.rim)
  pigment = kernel.pigment_color(specimen.kernel.genes)
  count = moment.cell_count()
  for cell in count..2 * count {
    is_colored = specimen.skin.is_colored(cell)
    pen.begin_path()
    trace(pen, layout.outline(cell))
    if is_colored { fill_to_the_walls(pen, pigment) }
    use_wall_style(pen, is_colored, moment)
    pen.stroke()
  }
}

// The stroke closes the gaps that rounded corners would leave between the cells of one patch.
fn fill_to_the_walls(pen: Pen, color: Str) {
  pen.fill_style = color
  pen.fill()
  pen.stroke_style = color
  pen.line_width = 0.012
  pen.stroke()
}

// The walls thin out as they multiply, or they would hide the colors.
fn use_wall_style(pen: Pen, is_colored: Bool, moment: Replay) {
  age = moment.elapsed_rounds() / F64(rounds)
  strength = mix(0.75, 0.13, age)
  pen.line_width = mix(0.024, 0.005, age)
  pen.stroke_style = ink(is_colored, strength)
}

// Walls and nuclei are pale in a colored cell, and dark in a plain one.
fn ink(is_colored: Bool, strength: F64) -> Text {
  if is_colored { "rgb(235 190 215 / {strength})" } else { "rgb(122 84 38 / {strength})" }
}

// A new wall starts in the middle of its cell, and spreads to both sides.
fn paint_new_wall(pen: Pen, specimen: Specimen, layout: Tissue, moment: Replay) {
  wall = layout.wall(moment.cell_count())
  unbuilt = (F64(wall.size) * (1.0 - moment.wall_part()) / 2.0).ceil().to_int_clamped(0, wall.size)
  use_wall_style(pen, specimen.skin.is_colored(moment.cell_count()), moment)
  pen.begin_path()
  for i in unbuilt..wall.size - unbuilt { pen.line_to(wall[i].x, wall[i].y) }
  pen.stroke()
}

fn paint_nuclei(pen: Pen, specimen: Specimen, layout: Tissue, moment: Replay) {
  count = moment.cell_count()
  radius = 0.15 * (-0.47 * moment.elapsed_rounds()).exp2()
  strength = 0.5 * min(1.0, (F64(rounds) - moment.elapsed_rounds()) / 2.0)
  for cell in count..2 * count {
    pen.fill_style = ink(specimen.skin.is_colored(cell), strength)
    for at in nuclei_of(cell, layout, moment) { fill_oval(pen, at, radius, radius) }
  }
}

// The dividing cell has two nuclei, which draw apart to the middles of its daughters.
fn nuclei_of(cell: Cell, layout: Tissue, moment: Replay) -> List<Point> {
  middle = layout.center(cell)
  if cell != moment.cell_count() or moment.wall_part() == 0.0 { return [middle] }
  [2 * cell, 2 * cell + 1].map(
    daughter => middle.toward(layout.center(daughter), moment.wall_part())
  )
}

// A ring spreads from the cell, and the blocker hops out of it.
fn paint_spark(pen: Pen, jump: Cell, layout: Tissue, moment: Replay) {
  age = (moment.elapsed_rounds() - replay.birth_of(jump).elapsed_rounds()) / spark_life
  if age >= 1.0 or moment.is_ripe() { return }
  from = layout.center(jump)
  size = 0.05 + 0.5 * (F64(cells.patch_size(jump)) / F64(ripe_count)).sqrt()
  pen.save()
  pen.global_alpha = (1.0 - age) * min(1.0, 0.3 + F64(rounds) - moment.elapsed_rounds())
  pen.begin_path()
  pen.arc(from.x, from.y, size * (0.5 + age), 0, tau)
  pen.stroke_style = "#fff"
  pen.line_width = size * 0.09
  pen.stroke()
  hop = Point { x: from.x + size * age * from.x.sign(), y: from.y - size * age * (5.0 - 3.5 * age) }
  pen.begin_path()
  pen.move_to(hop.x - size * 0.12, hop.y + size * 0.05)
  pen.line_to(hop.x + size * 0.12, hop.y - size * 0.05)
  stroke_highlight(pen, size * 0.12)
  pen.restore()
}
