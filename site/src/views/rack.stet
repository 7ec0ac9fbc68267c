// The drying rack, from which an ear is brought to the bench.
import browser
import ../bench
import ../gardener
import ../paint/ear as painting { Scene, paint_ear }
import ../paint/pen { Pen }
import ../replay
import ../rules/ear { Ear }
import ../rules/keepsake
import ../shapes/cob { Camera }
import ../specimen
import ../words/titles

pub view Rack() {
  <ul id="rack" class="rack" aria-label="The drying rack">
    for position, ear in gardener.garden.rack + [keepsake.last_ear] {
      is_on_the_bench = ear.id == bench.ear.id
      <li>
        <button
          class="plain"
          aria-pressed={is_on_the_bench}
          on.click={if not is_on_the_bench { bench.show(ear) }}
        >
          <Thumbnail ear={ear} position={position}/>
          <span>{titles.of_ear(ear, gardener.nicknames)}</span>
          <small>
            if ear.summer == 0 { "Long ago" } else { "Summer {ear.summer}" }
          </small>
        </button>
      </li>
    }
  </ul>
}

// The ears take turns, so that a long rack doesn't hold up the page. They begin at the rack's
// start, and if they have to be painted again, with those that are in view.
view Thumbnail(ear: Ear, position: Int) {
  var is_painted = false

  fn wait_for_turn(first: Int) { await sleep(120ms * ((position - first).abs() + 1)) }

  action paint(to: Pen) {
    restart if running

    if @is_painted { await wait_for_turn(first_in_view()) }
    paint_ear(to, Scene { camera: Camera(), moment: replay.ripe() }, specimen.all_of(ear.cross))
    @is_painted = true
  }

  <canvas
    width="336"
    height="144"
    aria-hidden="true"
    on.mount={
      await wait_for_turn(0)
      pen.keep_painted(element, cob.stage_width, it => paint(it))
    }
  ></canvas>
}

fn first_in_view() -> Int {
  rack = document.element("ul#rack")
  (rack.scroll_left / F64(rack.scroll_width) * F64(rack.child_element_count)).to_int_clamped()
}
