// Paints a whole ear on the stage.
import browser
import ../shapes/cob { Camera, Spot }
import ../shapes/tissue
import ../specimen { Specimen }
import ./husk
import ./kernel
import ./pen { Pen, fill_shape, stroke_highlight, trace }
import ./sprites { Sprites }
import ../rules/ear { Place }

pub data Scene { camera: Camera, selected: Place? = none }

pub fn paint_ear(pen: Pen, scene: Scene, specimens: [Specimen], sprites: Sprites) {
  paint_behind_kernels(pen, scene.camera)
  for spot in scene.camera.spots() {
    pen.save()
    move_to(pen, spot)
    sprites.paint(pen, specimens[spot.place], spot.width)
    paint_lighting(pen, spot)
    pen.restore()
  }

  if scene.selected is some(place) { paint_ring(pen, scene.camera.spot_of(place)) }
}

fn paint_behind_kernels(pen: Pen, camera: Camera) {
  pen.save()
  pen.translate(camera.x_of(0.0), cob.stage_height / 2.0)
  pen.scale(camera.scale(), camera.scale())
  husk.paint_shadow(pen)
  husk.paint_husks(pen, camera.turn)
  husk.paint_cob(pen)
  pen.restore()
}

fn move_to(pen: Pen, spot: Spot) {
  pen.translate(spot.at.x, spot.at.y)
  pen.scale(spot.width / 2.0 / tissue.half_width, spot.height / 2.0)
}

// The lamp is a little above the viewer.
fn paint_lighting(pen: Pen, spot: Spot) {
  brightness = max(0.0, (spot.angle + 0.3).cos())
  pen.fill_style = "rgb(28 12 4 / {0.62 * (1.0 - brightness).pow(1.3)})"
  fill_shape(pen, kernel.rim)
  kernel.paint_glint(pen, -0.4 - 0.3 * spot.angle.sin(), brightness)
}

fn paint_ring(pen: Pen, spot: Spot) {
  if spot.facing < 0.2 { return }
  pen.save()
  move_to(pen, spot)
  pen.scale(1.12, 1.12)
  pen.begin_path()
  trace(pen, kernel.rim)
  pen.restore()
  stroke_highlight(pen, 2.5)
}
