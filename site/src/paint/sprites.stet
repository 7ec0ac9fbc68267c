// An ear has thousands of patches, too many to trace for each frame of a turn. So each kernel is
// painted once on a sheet, and copied from there unless it's magnified.
import browser
import ../replay { Replay }
import ../rules/ear { Place, row_count, row_length }
import ../specimen { Specimen }
import ./kernel
import ./pen { Pen }

const tile_pixels = 96

// A tile reaches this far from its kernel's center, so that no neighbor bleeds into it.
const reach = 1.05

const sheet_width = F64(row_length) * 2.0 * reach

// A picture that copies kernels from sprites. Once it has a canvas, which is `width` units wide,
// it's painted whenever its `scene` changes, with sprites that show these kernels at this moment.
// All of the arguments are worked out again for each new scene, so pass a live value for
// `specimens`, which are slow to grow.
pub helper sprite_picture<Scene: Equal + Copy + Owned>(
  specimens: [Specimen],
  moment: Replay,
  scene: Scene,
  width: F64,
  paint: later nonblocking fn(Pen, Sprites),
) {
  var canvas: HTMLCanvasElement? = none
  var sprites: Sprites? = none

  // The browser may hand back the sheet after the canvas, which then has to copy from it again.
  var sheet_paintings = 0

  pub fn show_on(element: HTMLCanvasElement) { @canvas = element }

  task paint_sheet {
    sheet = document.create_element("canvas")
    sheet.width = row_length * tile_pixels
    sheet.height = row_count * tile_pixels
    pen.keep_painted(sheet, sheet_width, sheet_pen => {
      painted = Sprites { sheet, sheet_pen, moment }
      for specimen in specimens { painted.paint_tile(specimen) }
      @sprites = painted
      @sheet_paintings += 1
    })
  }

  task paint_canvas {
    restart on @canvas is none, scene, moment, @sheet_paintings

    if edit @sprites is some(sheet) { sheet.show(specimens, moment) }
    pen.keep_painted(@canvas else return, width, it => paint(it, @sprites else return))
  }
}

pub type Sprites { sheet: HTMLCanvasElement, sheet_pen: Pen, moment: Replay }

// Goes to another moment. Only the kernels that look different then are painted again.
fn Sprites.show(edit self, specimens: [Specimen], moment: Replay) {
  if moment == @moment { return }
  before = replace(edit @moment, moment)
  for specimen in specimens {
    if moment.jumps_so_far(specimen.skin) != before.jumps_so_far(specimen.skin) {
      @paint_tile(specimen)
    }
  }
}

fn Sprites.paint_tile(self, specimen: Specimen) {
  (column, row) = tile_of(specimen.kernel.place)
  @sheet_pen.save()
  @sheet_pen.translate(F64(2 * column + 1) * reach, F64(2 * row + 1) * reach)
  @sheet_pen.clear_rect(-reach, -reach, 2.0 * reach, 2.0 * reach)
  kernel.paint_kernel(@sheet_pen, specimen, @moment)
  @sheet_pen.restore()
}

fn tile_of(place: Place) -> (Int, Int) { (place % row_length, place / row_length) }

pub fn Sprites.paint(self, to: Pen, place: Place) {
  (column, row) = tile_of(place)
  (left, top, side) = (column * tile_pixels, row * tile_pixels, 2.0 * reach)
  to.draw_image(@sheet, left, top, tile_pixels, tile_pixels, -reach, -reach, side, side)
}
