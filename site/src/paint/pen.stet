// Small helpers that all the paintings share.
import browser
import math { tau }
import ../shapes/polygon { Point }

pub type Pen = CanvasRenderingContext2D

// Every picture is painted through this, with a pen for which the canvas is `width` units wide. A
// browser that restarts its graphics hands each canvas back blank, so this paints it again then,
// for as long as the calling task or on.mount lasts.
pub fn keep_painted(canvas: HTMLCanvasElement, width: F64, paint: later nonblocking fn(Pen)) {
  paint(fresh(canvas, width))
  canvas.on_contextrestored(_ => paint(fresh(canvas, width)))
}

// Wipes a canvas, and returns a pen for which the canvas is `width` units wide.
fn fresh(canvas: HTMLCanvasElement, width: F64) -> Pen {
  pen = canvas.get_context("2d") else panic("a canvas has a 2D context")
  pen.reset_transform()
  pen.clear_rect(0, 0, canvas.width, canvas.height)
  scale = F64(canvas.width) / width
  pen.scale(scale, scale)
  pen.line_join = :round
  pen.line_cap = :round
  pen
}

// Where the pointer is, on a canvas that's `width` units wide.
pub fn point_of(event: PointerEvent, width: F64) -> Point {
  scale = width / max(event.width, 1.0)
  Point { x: event.x * scale, y: event.y * scale }
}

// Adds a polygon to the pen's path, with its corners rounded off.
pub fn trace(pen: Pen, corners: [Point]) {
  last = corners.last() else return
  start = last.toward(corners[0], 0.5)
  pen.move_to(start.x, start.y)
  for i, corner in corners {
    end = corner.toward(polygon.corner_after(corners, i), 0.5)
    pen.quadratic_curve_to(corner.x, corner.y, end.x, end.y)
  }

  pen.close_path()
}

pub fn fill_shape(pen: Pen, corners: [Point]) {
  pen.begin_path()
  trace(pen, corners)
  pen.fill()
}

pub fn fill_oval(pen: Pen, at: Point, across: F64, down: F64, tilt: F64 = 0.0) {
  pen.begin_path()
  pen.ellipse(at.x, at.y, across, down, tilt, 0, tau)
  pen.fill()
}

// Fills with evenly spaced colors, from one point to another.
pub fn use_gradient(pen: Pen, from: Point, to: Point, colors: [Str]) {
  gradient = pen.create_linear_gradient(from.x, from.y, to.x, to.y)
  for i, color in colors {
    gradient.add_color_stop(F64(i) / F64(colors.size - 1), color)
  }

  pen.fill_style = gradient
}

// Strokes the pen's path so that it shows on light and dark alike.
pub fn stroke_highlight(pen: Pen, width: F64) {
  pen.stroke_style = "rgb(10 30 35 / 0.85)"
  pen.line_width = width * 2.2
  pen.stroke()
  pen.stroke_style = "#5ff2e0"
  pen.line_width = width
  pen.stroke()
}
