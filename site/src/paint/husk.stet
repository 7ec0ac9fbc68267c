// Paints the parts of an ear that aren't kernels, in units of kernels from the middle of its butt.
import browser
import ../rules/dice
import ../shapes/cob
import ../shapes/polygon { Point }
import ./pen { Pen, fill_oval, fill_shape, use_gradient }

const leaf_count = 11

// The husks are peeled back, and turn with the ear.
pub fn paint_husks(pen: Pen, turn: F64) {
  leaves = List.filled_by(leaf_count, leaf => (leaf, turn + F64(leaf) * 2.4))
  for (leaf, angle) in leaves.sorted_by(((_, angle)) => (angle.cos() * 1000.0).to_int_clamped()) {
    paint_leaf(pen, leaf, angle)
  }
}

fn paint_leaf(pen: Pen, leaf: Int, angle: F64) {
  root = Point { x: 0.6, y: 0.7 * angle.sin() }
  tip = Point {
    x: -dice.between(1, leaf, 3.3, 4.8),
    y: dice.between(2, leaf, 2.2, 4.7) * angle.sin(),
  }

  belly = Point { x: -1.7, y: tip.y * 0.3 + root.y }
  width = 0.7 + 1.2 * angle.cos().abs()
  light = 56.0 + 17.0 * angle.cos() + dice.between(3, leaf, -4.0, 4.0)
  hue = dice.between(4, leaf, 34.0, 46.0)
  shades = [
    "hsl({hue} 36% {light - 26.0}%)",
    "hsl({hue} 50% {light}%)",
    "hsl({hue} 55% {light + 8.0}%)",
  ]
  use_gradient(pen, root, tip, [shades[0], shades[1], shades[2]])
  pen.begin_path()
  pen.move_to(root.x, root.y - 0.3)
  pen.quadratic_curve_to(belly.x, belly.y - width, tip.x, tip.y)
  pen.quadratic_curve_to(belly.x, belly.y + width, root.x, root.y + 0.3)
  pen.fill()
  pen.stroke_style = "rgb(90 60 20 / 0.22)"
  pen.line_width = 0.03
  pen.begin_path()
  for vein in -4..=4 {
    pen.move_to(root.x, root.y + 0.075 * F64(vein))
    pen.quadratic_curve_to(belly.x, belly.y + width * F64(vein) / 4.0, tip.x, tip.y)
  }

  pen.stroke()
}

pub fn paint_shadow(pen: Pen) {
  pen.fill_style = "rgb(0 0 0 / 0.035)"
  for layer in 0..10 {
    spread = 0.12 * F64(layer)
    fill_oval(pen, Point { x: cob.length * 0.44, y: 3.3 }, 9.0 + 2.0 * spread, 0.1 + spread * 0.7)
  }
}

pub fn paint_cob(pen: Pen) {
  edge = List.filled_by(41, i => {
    along = cob.length * F64(i) / 40.0
    Point { x: 0.1 + along * 0.995, y: cob.radius_at(along) * 0.94 }
  })

  tip = Point { x: cob.length + 0.9 }
  use_gradient(pen, Point { y: -2.7 }, Point { y: 2.7 }, [
    "#2e1a0e", "#6b4527", "#4e2f19", "#22120a",
  ])
  fill_shape(pen, edge + [tip] + edge.reversed().map(it => Point { x: it.x, y: -it.y }))
}
