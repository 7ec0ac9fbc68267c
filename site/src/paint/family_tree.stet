// Paints a skin's family tree. Each round is a row, and each cell sits above its two daughters, so
// a patch is a column that hangs from the cell where the blocker left.
import browser
import ../rules/cells { Cell, ripe_count, rounds }
import ../shapes/polygon { Point }
import ../specimen { Specimen }
import ./kernel
import ./lens { Scene }
import ./pen { Pen, stroke_highlight }

pub const width = 400.0

const left = 32.0
const span = 356.0
const top = 3.0
const row_height = 10.5

data Bar { x: F64, y: F64, width: F64 }

fn bar_of(cell: Cell) -> Bar {
  size = cells.patch_size(cell)
  Bar {
    x: left + span * F64(cell * size - ripe_count) / F64(ripe_count),
    y: top + row_height * F64(cells.round_of(cell)),
    width: span * F64(size) / F64(ripe_count),
  }
}

pub fn cell_at(point: Point) -> Cell? {
  round = try ((point.y - top) / row_height).floor().to_int(0, rounds)
  count = 1 << round
  count + (try ((point.x - left) / span * F64(count)).floor().to_int(0, count - 1))
}

pub fn paint_family_tree(pen: Pen, specimen: Specimen, scene: Scene) {
  paint_rows(pen)
  born = 2 * scene.moment.cell_count()
  genes = specimen.kernel.genes
  pen.fill_style = kernel.starch_color(genes)
  for cell in 1..born {
    if not specimen.skin.is_colored(cell) { paint_bar(pen, bar_of(cell)) }
  }

  pen.fill_style = kernel.pigment_color(genes)
  for cell in 1..born {
    if specimen.skin.is_colored(cell) { paint_bar(pen, bar_of(cell)) }
  }

  if scene.outlined is some(cell) and scene.moment.is_born(cell) {
    bar = bar_of(cell)
    pen.begin_path()
    pen.rect(bar.x - 1.0, bar.y - 1.0, bar.width + 2.0, top + row_height * F64(rounds + 1) - bar.y)
    stroke_highlight(pen, 1.3)
  }
}

fn paint_rows(pen: Pen) {
  pen.font = "10px sans-serif"
  pen.text_align = :right
  for round in 0..=rounds {
    y = top + row_height * F64(round)
    pen.fill_style = "rgb(255 255 255 / 0.07)"
    pen.fill_rect(left, y, span, row_height - 1.0)
    pen.fill_style = "#e6d6c0"
    if round % 2 == 0 { pen.fill_text("{round}", left - 6.0, y + 8.5) }
  }
}

// Narrow bars overlap a little instead of leaving a gap, or the last rows would be all seams.
fn paint_bar(pen: Pen, bar: Bar) {
  gap = if bar.width > 5.0 { 0.8 } else { -0.4 }
  pen.fill_rect(bar.x, bar.y, bar.width - gap, row_height - 1.0)
}

test "a point in a cell's bar finds that cell" (cell: Cell) {
  bar = bar_of(cell)
  expect cell_at(Point { x: bar.x + bar.width / 2.0, y: bar.y + 4.0 }) == cell
  expect cell_at(Point { x: 5.0, y: bar.y + 4.0 }) is none
}
