// Paints one ripe mark enlarged, so that its cells can be counted.
import browser
import ../replay
import ../rules/cells { Cell }
import ../shapes/close_up { Frame, frame_of }
import ../shapes/polygon { Point }
import ../specimen { Specimen }
import ./kernel
import ./pen { Pen, stroke_highlight, trace }

// Only the mark's own cells have walls and their full color, so no other mark can be taken for it.
pub fn paint_close_up(pen: Pen, specimen: Specimen, jump: Cell) {
  layout = kernel.layouts[specimen.layout()]
  frame = frame_of(layout, jump)
  paint_surroundings(pen, specimen, frame)
  pen.begin_path()
  for cell in cells.ripe_descendants(jump) {
    trace(pen, layout.outline(cell).map(corner => frame.place(corner)))
  }

  // The cells are filled over the highlight, so that it hides none of them.
  wall = (frame.down / 130.0).clamp(1.0, 3.5)
  stroke_highlight(pen, 2.0 * wall + 1.0)
  pen.fill_style = kernel.pigment_color(specimen.kernel.genes)
  pen.fill()
  pen.stroke_style = "#fff"
  pen.line_width = wall
  pen.stroke()
}

// The rest of the kernel is washed out.
fn paint_surroundings(pen: Pen, specimen: Specimen, frame: Frame) {
  center = frame.place(Point {})
  pen.save()
  pen.translate(center.x, center.y)
  pen.scale(frame.across, frame.down)
  kernel.paint_kernel(pen, specimen, replay.ripe())
  pen.reset_transform()
  pen.global_composite_operation = :source_atop
  pen.fill_style = "rgb(255 252 245 / 0.75)"
  pen.fill_rect(0, 0, pen.canvas.width, pen.canvas.height)
  pen.restore()
}
