// One kernel under the lens, with the controls that replay its growth.
import browser
import icons { Icon }
import random
import ../paint/close_up as enlarged { paint_close_up }
import ../paint/family_tree { paint_family_tree }
import ../paint/kernel
import ../paint/lens { Scene, paint_lens }
import ../paint/pen
import ../replay { Replay }
import ../rules/cells { Cell, Round }
import ../shapes/close_up
import ../specimen { Specimen }
import ../words/kernels
import ./player { PlayButton, player }
import ./reading { Focus, Reading }

pub view Lens(specimen: Specimen, film: player) {
  var canvas: HTMLCanvasElement? = none
  var focus = Focus.whole_kernel
  live scene = Scene { moment: film.moment, outlined: @focus.jump() }

  task paint {
    restart on @canvas is none, @scene

    pen.keep_painted(@canvas else return, lens.width, it => paint_lens(it, specimen, @scene))
  }

  // The enlarged mark pushes the question down. If they don't both fit, the pictures come first.
  task show_question {
    run while @focus is :asking(_)

    await next_draw()
    loop {
      for id in ["reading", "pictures"] { Window.scroll_into_view(id) }
      await next_turn_of_the_phone()
    }
  }

  fn choose_at(event: PointerEvent) {
    point = lens.to_tissue(pen.point_of(event, lens.width), film.moment)
    choose(kernel.layouts[specimen.layout()].cell_at(point, film.moment.cell_count()))
  }

  fn choose(cell: Cell?) {
    @focus = :whole_kernel
    if cell is some(found) and film.moment.is_born(found) {
      @focus = :reading(specimen.skin.founder_of(found) else return)
    }
  }

  fn choose_next(step: Int) {
    jumps = film.moment.jumps_so_far(specimen.skin)
    if jumps.is_empty() { return }
    current = jumps.find_where(jump => @focus.jump() == jump) else (if step > 0 { -1 } else { 0 })
    @focus = :reading(jumps[(current + step).floor_mod(jumps.size)])
  }

  // Each size of mark is as likely to be asked about as any other, though most marks are specks.
  fn ask() {
    others = specimen.skin.jumps.filter(jump => @focus.jump() != jump)
    jumps = if others.is_empty() { specimen.skin.jumps } else { others }
    var rng = random.new(Random.below(1_000_000))
    round = rng.choice(Set.of(jumps.map(cells.round_of)).keys()) else return
    @focus = :asking(rng.choice(jumps.filter(jump => cells.round_of(jump) == round)) else return)
    film.stop_at(replay.ripe())
  }

  fn guess(round: Round) {
    if @focus is :asking(jump) { @focus = :answered(jump, round) }
  }

  <div class="glass dark">
    <div id="pictures" class.quiz={@focus.quizzed() is not none}>
      <div class="whole">
        <canvas
          id="lens"
          width="800"
          height="640"
          tabindex="0"
          role="application"
          aria-label="The kernel, magnified. The left and right arrows choose a mark."
          on.mount={@canvas = element}
          on.pointerup={choose_at(event)}
          on.keydown.left.prevent={choose_next(-1)}
          on.keydown.right.prevent={choose_next(1)}
        ></canvas>
      </div>
      if @focus.quizzed() is some(jump) { <CloseUp key={jump} specimen={specimen} jump={jump}/> }
    </div>
    <p class="progress">{kernels.progress(film.moment, specimen.skin)}</p>
    <Controls film={film}/>
    <Reading
      skin={specimen.skin}
      focus={@focus}
      on.quiz={ask()}
      on.guess={guess(value)}
      on.rewind={film.stop_at(replay.birth_of(value))}
    />
    <FamilyTree
      specimen={specimen}
      scene={@scene}
      is_covered={@focus is :asking(_)}
      on.choose={choose(value)}
    />
  </div>
}

// Scrolling can resize a phone's window too, as its bars come and go.
fn next_turn_of_the_phone() {
  query = "(orientation: landscape)"
  was_on_its_side = Window.matches_media(query)
  while Window.matches_media(query) == was_on_its_side { await Window.wait_for(["resize"]) }
}

view CloseUp(specimen: Specimen, jump: Cell) {
  <canvas
    id="close-up"
    width="660"
    height="1200"
    role="img"
    aria-label="The outlined mark, ripe and enlarged"
    on.mount={pen.keep_painted(element, close_up.width, it => paint_close_up(it, specimen, jump))}
  ></canvas>
}

view FamilyTree(specimen: Specimen, scene: Scene, is_covered: Bool, on.choose: Cell?) {
  var canvas: HTMLCanvasElement? = none

  task paint {
    restart on @canvas is none, scene

    tree = @canvas else return
    pen.keep_painted(tree, family_tree.width, it => paint_family_tree(it, specimen, scene))
  }

  <figure class.covered={is_covered}>
    <canvas
      id="tree"
      width="800"
      height="244"
      role="img"
      aria-label="The cells’ family tree"
      on.mount={@canvas = element}
      on.pointerup={on.choose(family_tree.cell_at(pen.point_of(event, family_tree.width)))}
    ></canvas>
    <figcaption>
      if is_covered {
        "The family tree is covered until you answer."
      } else {
        "The family tree: each round’s cells, above their daughters"
      }
    </figcaption>
  </figure>
}

view Controls(film: player) {
  live tenths = (film.moment.elapsed_rounds() * 10.0).round().to_int_clamped(0, 100)

  <div class="controls">
    <PlayButton film={film}/>
    <button class="icon ghost" aria-label="One cell back" on.click={film.step_back()}>
      <Icon name={icons.step_back}/>
    </button>
    <input
      type="range"
      aria-label="Growth"
      aria-valuetext="Round {film.moment.round()}"
      min="0"
      max="100"
      value={@tenths}
      on.input={film.stop_at(replay.after_rounds(F64(value) / 10.0))}
    />
    <button class="icon ghost" aria-label="One cell on" on.click={film.step_on()}>
      <Icon name={icons.step_forward}/>
    </button>
  </div>
}
