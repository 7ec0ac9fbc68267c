// The ear on its stage, where it's turned and magnified, and a kernel is chosen.
import browser
import icons { Icon }
import extra/zoomable/buttons as zoom
import ../bench
import ../paint/ear as painting { Scene, paint_ear }
import ../paint/sprites { sprite_picture }
import ../replay { Replay }
import ../shapes/cob
import ./turntable { turntable }

pub view Stage(moment: Replay) {
  live table = turntable()
  live scene = Scene {
    camera: @table.camera,
    moment,
    selected: bench.chosen?.kernel.place,
    spotlight: bench.spotlight,
    emptied: bench.ear.picked,
  }

  live picture = sprite_picture(
    bench.specimens,
    moment,
    @scene,
    cob.stage_width,
    (pen, sprites) => paint_ear(pen, @scene, bench.specimens, sprites),
  )

  // The ear rolls in, which shows that it can be turned.
  task arrive { @table.roll_in(bench.place) }

  fn step(along: Int, round: Int) {
    bench.select(cob.neighbor(bench.place, along, round))
    @table.face(bench.place)
  }

  fn magnify(factor: F64) {
    @table.magnify(factor)
    @table.face(bench.place)
  }

  fn press_key(event: KeyEvent) {
    if event.ctrl or event.meta or event.alt { return }
    match event.key {
      "ArrowLeft" => step(-1, 0)
      "ArrowRight" => step(1, 0)
      "ArrowUp" => step(0, -1)
      "ArrowDown" => step(0, 1)
      "+" | "=" => magnify(2.0)
      "-" => magnify(0.5)
      else => return
    }

    event.prevent_default()
  }

  <div class="stage dark">
    <canvas
      id="ear"
      width="1680"
      height="720"
      tabindex="0"
      role="application"
      aria-label="The ear. The arrow keys choose a kernel, and plus and minus magnify."
      on.mount={@picture.show_on(element)}
      on.pointerdown={@table.press(event)}
      on.pointermove={@table.move(event)}
      on.pointerup={if @table.lift(event) is some(place) { bench.select(place) }}
      on.pointercancel={@table.cancel(event)}
      on.wheel={@table.wheel(event)}
      on.keydown={press_key(event)}
    ></canvas>
    <div class="turning">
      <button class="icon" aria-label="Turn up" on.click={@table.roll(-2.0 * cob.row_angle)}>
        <Icon name={icons.chevron_up}/>
      </button>
      <button class="icon" aria-label="Turn down" on.click={@table.roll(2.0 * cob.row_angle)}>
        <Icon name={icons.chevron_down}/>
      </button>
      <small>"Drag to turn the ear, and choose any kernel."</small>
    </div>
    <zoom.Buttons
      can_zoom_in={@table.camera.zoom < cob.most_zoom}
      can_zoom_out={@table.camera.zoom > 1.0}
      on.zoom={magnify(value)}
    />
  </div>
}
