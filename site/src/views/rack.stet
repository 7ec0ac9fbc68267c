// The drying rack, from which an ear is brought to the bench.
import browser
import ../bench
import ../gardener
import ../paint/ear { Scene, paint_ear }
import ../paint/pen
import ../replay
import ../rules/garden { Ear }
import ../rules/keepsake
import ../shapes/cob { Camera }
import ../specimen
import ../words

pub view Rack() {
  <ul class="rack" aria-label="The drying rack">
    for position, ear in gardener.garden.rack + [keepsake.last_ear] {
      is_shown = ear.id == bench.ear.id
      <li>
        <button
          class="plain"
          aria-pressed={is_shown}
          on.click={if not is_shown { bench.show(ear) }}
        >
          <canvas
            width="336"
            height="144"
            aria-hidden="true"
            on.mount={await paint_thumbnail(element, ear, position)}
          ></canvas>
          <span>{words.title(ear, gardener.nicknames)}</span>
          <small>
            if ear.summer == 0 { "Long ago" } else { "Summer {ear.summer}" }
          </small>
        </button>
      </li>
    }
  </ul>
}

// The ears take turns, so that a long rack doesn't hold up the page.
fn paint_thumbnail(canvas: HTMLCanvasElement, ear: Ear, position: Int) {
  await sleep(120ms * (position + 1))
  scene = Scene { camera: Camera(), moment: replay.ripe() }
  paint_ear(pen.fresh(canvas, cob.stage_width), scene, specimen.all_of(ear.cross))
}
