// The garden: the bed of plants, and the tin of seed to sow in it.
import widgets/dialog
import ../bench
import ../gardener
import ../screens
import ../words
import ./plot { EmptyPlot, PlantedPlot }
import ./tin { Tin }

action harvest() {
  skip if running

  barren = gardener.garden.crop().filter(ear => ear.cross.pollen.is_empty())
  if not barren.is_empty() {
    names = words.listed(barren.map(ear => ear.cross.mother.name))
    detail = "No pollen has been carried to {names}. Inside a bag, that means no kernels."
    if not await dialog.confirm(
      "Harvest a bare cob?",
      detail: detail,
      accept: "Harvest anyway",
      decline: "Go back",
    ) {
      return
    }
  }

  // An ear that was pollinated with care is the one that the gardener is waiting to see.
  crop = gardener.harvest()
  planned = crop.find_where(ear => ear.was_bagged and not ear.cross.pollen.is_empty())
  bench.show(crop.get(planned else 0) else return)
  screens.show(:bench)
}

pub view GardenScreen() {
  <div class="two-up">
    <section class="sheet" aria-label="The bed">
      <header>
        <hgroup>
          <h2>"Summer {gardener.garden.summer}"</h2>
          <p role="status">
            if gardener.pollen_plant is some(plant) {
              "The brush has {plant.parent.name}’s pollen. Choose an ear to dust."
            } else {
              "A bagged ear gets only the pollen that you carry to it."
            }
          </p>
        </hgroup>
        <button
          class="primary"
          disabled={gardener.garden.bed.plant_count() == 0}
          on.click={harvest()}
        >
          "Ripen and harvest"
        </button>
      </header>
      <ul class="bed" tabindex="-1">
        for plot, growing in gardener.garden.bed.plots key plot {
          if growing is some(plant) {
            <PlantedPlot key={plant.parent.name} plot={plot} plant={plant}/>
          } else {
            <EmptyPlot/>
          }
        }
      </ul>
    </section>
    <Tin/>
  </div>
}
