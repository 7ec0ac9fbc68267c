// One plot of the bed: its plant, and what has been done to its ear.
import browser
import icons { Icon }
import ../gardener
import ../paint/pen
import ../paint/plant as painting { Scene, paint_plant }
import ../rules/bed { Plant, Plot }
import ./frames

pub view EmptyPlot() {
  <li class="plot">
    <div class="scenery"><span class="mound"></span></div>
    <div class="tag"><small>"Empty plot"</small></div>
  </li>
}

pub view PlantedPlot(plot: Plot, plant: Plant) {
  name = gardener.nicknames.name_of(plant.parent.name)
  is_source = gardener.pollen_plot == plot

  <li class="plot" aria-label={name.as_typed()}>
    <div class="scenery" class.breezy={not plant.is_bagged}>
      <Stalk plot={plot} plant={plant}/>
      <button
        class="small pill tassel"
        aria-label="Take pollen from {name.as_typed()}"
        aria-pressed={is_source}
        on.click={if is_source { gardener.drop_pollen() } else { gardener.take_pollen(plot) }}
      >
        if is_source { "On the brush" } else { "Take pollen" }
      </button>
      if gardener.pollen_plant is not none {
        <button
          class="small pill silks"
          aria-label="Dust the silks of {name.as_typed()}"
          on.click={gardener.dust(plot)}
        >
          "Dust the silks"
        </button>
      }
    </div>
    <Tag plot={plot} plant={plant}/>
  </li>
}

view Tag(plot: Plot, plant: Plant) {
  name = gardener.nicknames.name_of(plant.parent.name)

  <div class="tag">
    <h3>"{name}"</h3>
    <label>
      <input
        type="checkbox"
        role="switch"
        aria-label="Bag the ear of {name.as_typed()}"
        checked={plant.is_bagged}
        on.change={gardener.set_bagged(plot, checked)}
      />
      "Bag the ear"
    </label>
    <ul class="pollen" aria-label="Pollen on {name.as_typed()}">
      for from in plant.dusted_by {
        source = gardener.garden.bed.plots[from] else continue
        father = gardener.nicknames.name_of(source.parent.name)
        <li class="carried">
          <span>
            if from == plot { "Its own pollen" } else { "{father}" }
          </span>
          <button
            class="plain"
            aria-label="Brush {father.as_typed()} off {name.as_typed()}"
            on.click={gardener.brush_off(from, plot)}
          >
            <Icon name={icons.x}/>
          </button>
        </li>
      }
      if not plant.is_bagged {
        <li class="muted"><Icon name={icons.wind}/>"Wind pollen"</li>
      } else if plant.dusted_by.is_empty() {
        <li class="warning">"No pollen yet"</li>
      }
    </ul>
    <button
      class="link pull"
      aria-label="Pull up {name.as_typed()}"
      on.click={gardener.pull_up(plot)}
    >
      "Pull up"
    </button>
  </div>
}

view Stalk(plot: Plot, plant: Plant) {
  var canvas: HTMLCanvasElement? = none
  var grown = 0.0
  var settled = 1.0
  var dustings = plant.dusted_by.size
  live scene = Scene {
    shape: u32(plot),
    grown: @grown,
    is_bagged: plant.is_bagged,
    dustings: @dustings,
    settled: @settled,
  }

  task shoot_up {
    await frames.animate(0.9, part => @grown = 1.0 - (1.0 - part).powi(2))
  }

  task settle_pollen {
    restart on plant.dusted_by.size

    is_new = plant.dusted_by.size > @dustings
    @dustings = plant.dusted_by.size
    @settled = 1.0
    if is_new { await frames.animate(0.8, part => @settled = part) }
  }

  task paint {
    restart on @canvas is none, @scene

    pen.keep_painted(@canvas else return, painting.width, it => paint_plant(it, @scene))
  }

  <canvas
    width="320"
    height="740"
    aria-hidden="true"
    style.animation-delay="{-700 * plot}ms"
    on.mount={@canvas = element}
  ></canvas>
}
