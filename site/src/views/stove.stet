// The stove, where an ear's leftovers are popped. Nothing is lost until it's lit.
import browser
import storage
import widgets/dialog
import ../bench
import ../gardener
import ../paint/pan { paint_pan }
import ../paint/sprites { sprite_picture }
import ../replay
import ../rules/ear { Ear }
import ../shapes/pan as skillet
import ../specimen
import ../words/titles
import ./crackle
import ./frames

live has_sound = storage.slot("sound", true)

fn set_sound(is_on: Bool) { @has_sound.set(is_on) }

pub view Stove(ear: Ear, on.close) {
  var is_lit = false
  var time = 0.0
  live places = ear.leftovers().map(kernel => kernel.place)
  live specimens = ear.leftovers().map(specimen.of)
  live popped = skillet.popped_by(@time, @places.size)
  live picture = sprite_picture(
    @specimens,
    replay.ripe(),
    @time,
    skillet.width,
    (pen, sprites) => paint_pan(pen, @places, sprites, @time),
  )

  fn light() {
    if not @is_lit { @is_lit = bench.pop(ear.id) }
  }

  // Another tab may pop this ear, or save a kernel that's in the pan.
  task close_if_stale {
    run while not @is_lit and gardener.garden.ear(ear.id) != ear

    on.close()
  }

  task cook {
    run while @is_lit

    await frames.animate(skillet.total_time, part => {
      before = @popped
      @time = part * skillet.total_time
      if @popped > before and @has_sound.value { crackle.pop() }
    })
  }

  <dialog.Dialog class="stove" aria-label="The stove" on.close={on.close()}>
    <h2>{titles.of_ear(ear, gardener.nicknames)}</h2>
    <canvas
      width="1280"
      height="860"
      role="img"
      aria-label="A skillet"
      on.mount={@picture.show_on(element)}
    ></canvas>
    <p class="count">
      if @is_lit {
        "{@popped} of {@places.size} popped"
      } else {
        "{@places.size.with_noun("kernel is", "kernels are")} in the pan. Once popped they can’t be planted, but any that you’ve saved are safe in the tin."
      }
    </p>
    <footer>
      <label>
        <input
          type="checkbox"
          role="switch"
          checked={@has_sound.value}
          on.change={set_sound(checked)}
        />
        "Sound"
      </label>
      <button class="primary" disabled={@is_lit} on.click={light()}>"Light the stove"</button>
      <button autofocus on.click={on.close()}>
        if @is_lit { "Done" } else { "Keep the ear" }
      </button>
    </footer>
  </dialog.Dialog>
}
