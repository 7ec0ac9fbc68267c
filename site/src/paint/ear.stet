// Paints a whole ear on the stage.
import browser
import ../replay { Replay }
import ../shapes/cob { Camera, Spot }
import ../shapes/tissue
import ../specimen { Specimen }
import ./husk
import ./kernel
import ./pen { Pen, fill_shape, stroke_highlight, trace }
import ./sprites { Sprites }
import ../rules/ear { Place }

// A kernel that's wider than this on the stage would look blurred if it were copied from a sprite.
const widest_copy = 66.0

// With a `spotlight`, the kernels of every other pollen parent are in shadow.
pub data Scene {
  camera: Camera,
  moment: Replay,
  selected: Place? = none,
  spotlight: Size? = none,
  emptied: Set<Place> = Set(),
}

// Any `sprites` have to be showing the scene's moment.
pub fn paint_ear(pen: Pen, scene: Scene, specimens: [Specimen], sprites: Sprites? = none) {
  paint_behind_kernels(pen, scene.camera)
  for spot in scene.camera.spots() {
    pen.save()
    move_to(pen, spot)
    if specimens.get(spot.place) is some(specimen) and not scene.emptied.has(spot.place) {
      paint_kernel(pen, specimen, scene.moment, spot, sprites)
      if scene.spotlight is some(father) and father != specimen.kernel.father { paint_veil(pen) }
    } else {
      paint_socket(pen, spot)
    }

    pen.restore()
  }

  if scene.selected is some(place) { paint_ring(pen, scene.camera.spot_of(place)) }
}

fn paint_behind_kernels(pen: Pen, camera: Camera) {
  pen.save()
  pen.translate(camera.x_of(0.0), cob.stage_height / 2.0)
  pen.scale(camera.scale(), camera.scale())
  husk.paint_shadow(pen)
  husk.paint_husks(pen, camera.turn)
  husk.paint_cob(pen)
  pen.restore()
}

fn move_to(pen: Pen, spot: Spot) {
  pen.translate(spot.at.x, spot.at.y)
  pen.scale(spot.width / 2.0 / tissue.half_width, spot.height / 2.0)
}

// The lamp is a little above the viewer.
fn brightness_of(spot: Spot) -> F64 { max(0.0, (spot.angle + 0.3).cos()) }

// The chaffy hollow where a kernel was, or would have been.
fn paint_socket(pen: Pen, spot: Spot) {
  pen.scale(0.9, 0.9)
  pen.fill_style = "hsl(28 38% {22.0 + 36.0 * brightness_of(spot)}%)"
  fill_shape(pen, kernel.rim)
  pen.scale(0.62, 0.62)
  pen.fill_style = "hsl(16 45% {12.0 + 16.0 * brightness_of(spot)}%)"
  fill_shape(pen, kernel.rim)
}

fn paint_kernel(pen: Pen, specimen: Specimen, moment: Replay, spot: Spot, sprites: Sprites?) {
  if sprites is some(sheet) and spot.width <= widest_copy {
    sheet.paint(pen, spot.place)
  } else {
    kernel.paint_kernel(pen, specimen, moment)
  }

  brightness = brightness_of(spot)
  pen.fill_style = "rgb(28 12 4 / {0.62 * (1.0 - brightness).pow(1.3)})"
  fill_shape(pen, kernel.rim)
  kernel.paint_glint(pen, -0.4 - 0.3 * spot.angle.sin(), brightness)
}

fn paint_veil(pen: Pen) {
  pen.fill_style = "rgb(30 17 11 / 0.82)"
  fill_shape(pen, kernel.rim)
}

fn paint_ring(pen: Pen, spot: Spot) {
  if spot.facing < 0.2 { return }
  pen.save()
  move_to(pen, spot)
  pen.scale(1.12, 1.12)
  pen.begin_path()
  trace(pen, kernel.rim)
  pen.restore()
  stroke_highlight(pen, 2.5)
}
