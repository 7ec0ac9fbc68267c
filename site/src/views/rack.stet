// The drying rack, from which an ear is brought to the bench.
import browser
import ../bench
import ../gardener
import ../paint/ear { Scene, paint_ear }
import ../paint/pen
import ../replay
import ../rules/garden { Ear }
import ../rules/keepsake
import ../shapes/cob { Camera }
import ../specimen
import ../words

pub view Rack() {
  <ul id="rack" class="rack" aria-label="The drying rack">
    for position, ear in gardener.garden.rack + [keepsake.last_ear] {
      is_shown = ear.id == bench.ear.id
      <li>
        <button
          class="plain"
          aria-pressed={is_shown}
          on.click={if not is_shown { bench.show(ear) }}
        >
          <Thumbnail ear={ear} position={position}/>
          <span>{words.title(ear, gardener.nicknames)}</span>
          <small>
            if ear.summer == 0 { "Long ago" } else { "Summer {ear.summer}" }
          </small>
        </button>
      </li>
    }
  </ul>
}

// The ears take turns, so that a long rack doesn't hold up the page. They do so again if the
// browser restarts its graphics, and those that are in view then go first.
view Thumbnail(ear: Ear, position: Int) {
  var canvas: HTMLCanvasElement? = none
  var restarts = 0

  task paint {
    restart on @canvas is none, @restarts

    target = @canvas else return
    first = if @restarts == 0 { 0 } else { first_in_view() }
    await sleep(120ms * ((position - first).abs() + 1))
    scene = Scene { camera: Camera(), moment: replay.ripe() }
    paint_ear(pen.fresh(target, cob.stage_width), scene, specimen.all_of(ear.cross))
  }

  <canvas
    width="336"
    height="144"
    aria-hidden="true"
    on.mount={
      @canvas = element
      element.on_contextrestored(_ => @restarts += 1)
    }
  ></canvas>
}

fn first_in_view() -> Int {
  rack = document.element("ul#rack")
  (rack.scroll_left / F64(rack.scroll_width) * F64(rack.child_element_count)).to_int_clamped()
}
