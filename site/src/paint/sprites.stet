// An ear has thousands of patches, too many to trace for each frame of a turn. So each kernel is
// painted once on a sheet, and copied from there unless it's magnified.
import browser
import ../replay { Replay }
import ../rules/ear { Place, row_count, row_length }
import ../specimen { Specimen }
import ./kernel
import ./pen { Pen }

const tile_pixels = 96

// A tile reaches this far from its kernel's center, so that no neighbor bleeds into it.
const reach = 1.05

const sheet_width = F64(row_length) * 2.0 * reach

// Whatever was copied from the sheet has to be copied again when `repaintings` goes up.
pub type Sprites {
  sheet: HTMLCanvasElement,
  sheet_pen: Pen,
  moment: Replay,
  pub readonly repaintings: Int = 0,
}

// The kernels start out ripe.
pub fn Sprites.new(specimens: [Specimen]) -> Sprites {
  sheet = document.create_element("canvas")
  sheet.width = row_length * tile_pixels
  sheet.height = row_count * tile_pixels
  sprites = Sprites { sheet, sheet_pen: pen.fresh(sheet, sheet_width), moment: replay.ripe() }
  for specimen in specimens { sprites.paint_tile(specimen) }
  sprites
}

// A browser that restarts its graphics wipes the sheet too, and may hand it back before or after
// the canvas that shows it.
pub fn Sprites.when_wiped(self, mend: later nonblocking fn()) {
  @sheet.on_contextrestored(_ => mend())
}

pub fn Sprites.repaint(edit self, specimens: [Specimen]) {
  @sheet_pen = pen.fresh(@sheet, sheet_width)
  for specimen in specimens { @paint_tile(specimen) }
  @repaintings += 1
}

// Goes to another moment. Only the kernels that look different then are painted again.
pub fn Sprites.show(edit self, specimens: [Specimen], moment: Replay) {
  if moment == @moment { return }
  before = replace(edit @moment, moment)
  for specimen in specimens {
    if moment.jumps_so_far(specimen.skin) != before.jumps_so_far(specimen.skin) {
      @paint_tile(specimen)
    }
  }
}

fn Sprites.paint_tile(self, specimen: Specimen) {
  (column, row) = tile_of(specimen.kernel.place)
  @sheet_pen.save()
  @sheet_pen.translate(F64(2 * column + 1) * reach, F64(2 * row + 1) * reach)
  @sheet_pen.clear_rect(-reach, -reach, 2.0 * reach, 2.0 * reach)
  kernel.paint_kernel(@sheet_pen, specimen, @moment)
  @sheet_pen.restore()
}

fn tile_of(place: Place) -> (Int, Int) { (place % row_length, place / row_length) }

pub fn Sprites.paint(self, to: Pen, place: Place) {
  (column, row) = tile_of(place)
  (left, top, side) = (column * tile_pixels, row * tile_pixels, 2.0 * reach)
  to.draw_image(@sheet, left, top, tile_pixels, tile_pixels, -reach, -reach, side, side)
}
