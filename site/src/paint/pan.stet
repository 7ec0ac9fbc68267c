// Paints the skillet, and the kernels as they pop in it.
import browser
import math { pi, tau }
import ../rules/dice
import ../rules/ear { Place }
import ../shapes/pan { half_depth, half_width, middle }
import ../shapes/polygon { Point }
import ./pen { Pen, fill_oval, use_gradient }
import ./sprites { Sprites }

// `places` has the kernels in the pan, and `time` is the seconds since the stove was lit.
pub fn paint_pan(pen: Pen, places: [Place], sprites: Sprites, time: F64) {
  paint_flames(pen, time)
  paint_skillet(pen)

  // The popcorn buries the kernels that are still waiting.
  pieces = List.filled_by(places.size, number => pan.piece_at(time, number, places.size))
  for is_popped in [false, true] {
    for number, piece in pieces {
      if piece.is_popped != is_popped { continue }
      pen.save()
      pen.translate(piece.at.x, piece.at.y)
      if is_popped { paint_puff(pen, number, piece.tilt) }
      pen.rotate(piece.tilt)
      if is_popped { pen.scale(4.2, 3.2) } else { pen.scale(6.5, 6.5) }
      sprites.paint(pen, places[number])
      pen.restore()
    }
  }
}

// The kernel's own skin is painted over this, as the hull that's left in the middle.
fn paint_puff(pen: Pen, number: Int, tilt: F64) {
  for (color, size, lift) in [
    ("#cfae76", 1.0, 0.0), ("#fbeecf", 0.88, 0.9), ("#fffdf6", 0.55, 2.4),
  ] {
    pen.fill_style = color
    pen.begin_path()
    for lobe in 0..4 {
      angle = tilt + F64(lobe) * tau / 4.0 + dice.between(8, number * 4 + lobe, -0.5, 0.5)
      radius = dice.between(9, number * 4 + lobe, 5.5, 9.5) * size
      at = Point { x: 7.0 * angle.cos() - lift * 0.5, y: 7.0 * angle.sin() - lift }
      pen.move_to(at.x + radius, at.y)
      pen.arc(at.x, at.y, radius, 0, tau)
    }

    pen.fill()
  }
}

fn paint_skillet(pen: Pen) {
  pen.stroke_style = "#57504c"
  pen.line_width = 17
  pen.begin_path()
  pen.move_to(middle.x + half_width, middle.y - 4.0)
  pen.line_to(pan.width - 22.0, middle.y - 44.0)
  pen.stroke()
  (left, right) = (middle.x - half_width - 12.0, middle.x + half_width + 12.0)
  use_gradient(pen, Point { x: left }, Point { x: right }, [
    "#23201f", "#57504c", "#35302e", "#1c1918",
  ])
  pen.begin_path()
  pen.move_to(right, middle.y)
  pen.ellipse(middle.x, middle.y + 30.0, half_width - 8.0, half_depth, 0, 0, pi)
  pen.line_to(left, middle.y)
  pen.fill()
  pen.fill_style = "#7b726c"
  fill_oval(pen, middle, half_width + 12.0, half_depth + 8.0)
  use_gradient(pen, Point { y: middle.y - half_depth }, middle, ["#14110f", "#332a20"])
  fill_oval(pen, middle, half_width + 6.0, half_depth + 4.0)
}

fn paint_flames(pen: Pen, time: F64) {
  heat = min(min(time * 3.0, (pan.total_time - time) * 2.0), 1.0)
  for flame in -7..=7 {
    height = heat * (20.0 + 4.0 * (time * 19.0 + F64(flame) * 2.1).sin())
    at = Point { x: middle.x + 21.0 * F64(flame), y: middle.y + 88.0 - 0.32 * F64(flame * flame) }
    pen.fill_style = "rgb(70 130 255 / 0.75)"
    fill_oval(pen, at, 8.0 * heat, height)
    pen.fill_style = "rgb(190 225 255 / 0.9)"
    fill_oval(pen, Point { x: at.x, y: at.y + height * 0.4 }, 3.5 * heat, height * 0.5)
  }
}
