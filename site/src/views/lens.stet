// One kernel under the lens, with the controls that replay its growth.
import browser
import icons { Icon }
import ../paint/family_tree { paint_family_tree }
import ../paint/kernel
import ../paint/lens { Scene, paint_lens }
import ../paint/pen
import ../replay { Replay }
import ../rules/cells { Cell }
import ../specimen { Specimen }
import ../words
import ./player { player }

pub view Lens(specimen: Specimen) {
  var canvas: HTMLCanvasElement? = none
  var chosen_jump: Cell? = none
  live film = player()
  live scene = Scene { moment: @film.moment, outlined: @chosen_jump }

  task paint {
    restart on @canvas is none, @scene

    paint_lens(pen.fresh(@canvas else return, lens.width), specimen, @scene)
  }

  fn choose_at(event: PointerEvent) {
    point = lens.to_tissue(pen.point_of(event, lens.width), @film.moment)
    choose(kernel.layouts[specimen.layout()].cell_at(point, @film.moment.cell_count()))
  }

  fn choose(cell: Cell?) {
    @chosen_jump = none
    if cell is some(found) and @film.moment.is_born(found) {
      @chosen_jump = specimen.skin.founder_of(found)
    }
  }

  fn choose_next(step: Int) {
    jumps = @film.moment.jumps_so_far(specimen.skin)
    if jumps.is_empty() { return }
    current = jumps.find_where(jump => @chosen_jump == jump) else (if step > 0 { -1 } else { 0 })
    @chosen_jump = jumps[(current + step).floor_mod(jumps.size)]
  }

  <div class="glass dark">
    <canvas
      id="lens"
      width="800"
      height="640"
      tabindex="0"
      role="application"
      aria-label="The kernel, magnified. The left and right arrows choose a mark."
      on.mount={@canvas = element}
      on.pointerup={choose_at(event)}
      on.keydown.left.prevent={choose_next(-1)}
      on.keydown.right.prevent={choose_next(1)}
    ></canvas>
    <p class="progress">{words.progress(@film.moment, specimen.skin)}</p>
    <Controls film={@film}/>
    <FamilyTree specimen={specimen} scene={@scene} on.choose={choose(value)}/>
  </div>
  <p class="story" role="status">
    if @chosen_jump is some(jump) {
      "{words.story_of(jump)} "
      <button class="link" on.click={@film.stop_at(replay.birth_of(jump))}>
        "Rewind to that jump"
      </button>
    } else {
      {words.census(specimen.skin)}
      if not specimen.skin.jumps.is_empty() { " Choose any mark to read it." }
    }
  </p>
}

view FamilyTree(specimen: Specimen, scene: Scene, on.choose: Cell?) {
  var canvas: HTMLCanvasElement? = none

  task paint {
    restart on @canvas is none, scene

    paint_family_tree(pen.fresh(@canvas else return, family_tree.width), specimen, scene)
  }

  <figure>
    <canvas
      id="tree"
      width="800"
      height="244"
      role="img"
      aria-label="The cells’ family tree"
      on.mount={@canvas = element}
      on.pointerup={on.choose(family_tree.cell_at(pen.point_of(event, family_tree.width)))}
    ></canvas>
    <figcaption>"The family tree: each round’s cells, above their daughters"</figcaption>
  </figure>
}

view Controls(film: player) {
  live tenths = (film.moment.elapsed_rounds() * 10.0).round().to_int_clamped(0, 100)

  <div class="controls">
    <button class="play" on.click={film.toggle()}>
      if film.is_playing {
        <Icon name={icons.pause}/>
        "Pause"
      } else {
        <Icon name={icons.play}/>
        if film.moment.is_ripe() { "Replay" } else { "Play" }
      }
    </button>
    <button class="icon ghost" aria-label="One cell back" on.click={film.step_back()}>
      <Icon name={icons.step_back}/>
    </button>
    <input
      type="range"
      aria-label="Growth"
      aria-valuetext="Round {film.moment.round()}"
      min="0"
      max="100"
      value={@tenths}
      on.input={film.stop_at(replay.after_rounds(F64(value) / 10.0))}
    />
    <button class="icon ghost" aria-label="One cell on" on.click={film.step_on()}>
      <Icon name={icons.step_forward}/>
    </button>
  </div>
}
