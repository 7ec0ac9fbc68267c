// Paints one kernel about the origin, at its ripe size and in the units of its tissue.
import browser
import ../replay { Replay }
import ../rules/genes { Genes }
import ../shapes/polygon { Point }
import ../shapes/tissue { Tissue }
import ../specimen { Specimen }
import ./pen { Pen, fill_oval, fill_shape, trace }

pub var layouts: List<Tissue> = specimen.layouts()

pub const rim = tissue.rim()

pub fn starch_color(genes: Genes) -> Str {
  match genes.yellow_dose() {
    0 => "#f8f2e4"
    1 => "#f9e6ac"
    2 => "#f7d06b"
    else => "#f3b83f"
  }
}

pub fn pigment_color(genes: Genes) -> Str {
  match genes.pigment() {
    :purple => "#4a2270"
    :red => "#b81f33"
  }
}

// Each patch is the outline of the cell that the blocker left, which its descendants fill.
pub fn paint_kernel(pen: Pen, specimen: Specimen, moment: Replay) {
  pen.fill_style = starch_color(specimen.kernel.genes)
  fill_shape(pen, rim)
  pen.begin_path()
  for jump in moment.jumps_so_far(specimen.skin) {
    trace(pen, @layouts[specimen.layout()].outline(jump))
  }

  pen.fill_style = pigment_color(specimen.kernel.genes)
  pen.fill()
  paint_roundness(pen)
}

pub fn paint_roundness(pen: Pen) {
  shade = pen.create_radial_gradient(-0.12, -0.2, 0.1, 0, 0, 1.15)
  shade.add_color_stop(0, "rgb(255 255 255 / 0.1)")
  shade.add_color_stop(0.55, "rgb(120 70 20 / 0)")
  shade.add_color_stop(0.82, "rgb(100 50 15 / 0.2)")
  shade.add_color_stop(1, "rgb(60 25 5 / 0.55)")
  pen.fill_style = shade
  fill_shape(pen, rim)
}

// The lamp's reflection, which is `height` below the kernel's center.
pub fn paint_glint(pen: Pen, height: F64, strength: F64) {
  pen.fill_style = "rgb(255 255 255 / {0.16 * strength})"
  fill_oval(pen, Point { x: -0.22, y: height }, 0.36, 0.22, tilt: -0.35)
  pen.fill_style = "rgb(255 255 255 / {0.55 * strength})"
  fill_oval(pen, Point { x: -0.27, y: height - 0.03 }, 0.17, 0.08, tilt: -0.35)
}

// Fills a small canvas with one kernel.
pub fn paint_portrait(canvas: HTMLCanvasElement, specimen: Specimen) {
  pen.keep_painted(canvas, 1.8, portrait => {
    portrait.translate(0.9, 0.9 * F64(canvas.height) / F64(canvas.width))
    paint_kernel(portrait, specimen, replay.ripe())
    paint_glint(portrait, -0.45, 0.8)
  })
}
