// The garden: the bed of plants, and the tin of seed to sow in it.
import widgets/toasts
import ../bench
import ../gardener
import ../rules/ribbons { Award }
import ../screens
import ../words/lists
import ./plot { EmptyPlot, PlantedPlot }
import ./tin { Tin }

action harvest() {
  skip if running

  if not await accepts_bare_cobs() { return }
  won_before = gardener.garden.awards.size
  crop = gardener.harvest() else return
  announce(gardener.garden.awards[won_before..])

  // An ear that was pollinated with care is the one that the gardener is waiting to see.
  planned = crop.find_where(ear => ear.was_bagged and not ear.cross.pollen.is_empty())
  bench.show(crop.get(planned else 0) else return)
  screens.show(:bench)
}

fn accepts_bare_cobs() -> Bool {
  bare = gardener.garden.crop().filter(ear => ear.cross.pollen.is_empty())
  if bare.is_empty() { return true }
  names = lists.listed(bare.map(ear => "{gardener.nicknames.name_of(ear.cross.mother.name)}"))
  await gardener.confirm(
    "Harvest a bare cob?",
    detail: "No pollen has been carried to {names}. Inside a bag, that means no kernels.",
    accept: "Harvest anyway",
    decline: "Go back",
  )
}

fn announce(awards: [Award]) {
  if awards.is_empty() { return }
  titles = lists.listed(awards.map(award => "{award.ribbon.title}"))
  toasts.show("You won {titles} at the county fair!", kind: :success, duration: 8s)
}

pub view GardenScreen() {
  <div class="two-up">
    <section class="sheet" aria-label="The bed">
      <header>
        <hgroup>
          <h2>"Summer {gardener.garden.summer}"</h2>
          <p role="status">
            if gardener.pollen_plant is some(plant) {
              name = gardener.nicknames.name_of(plant.parent.name)
              "The brush has {name}’s pollen. Choose an ear to dust."
            } else if gardener.garden.bed.plant_count() == 0 {
              "The bed is empty. Plant something from the seed tin."
            } else {
              "A bagged ear gets only the pollen that you carry to it."
            }
          </p>
        </hgroup>
        <button
          class="primary"
          disabled={gardener.garden.bed.plant_count() == 0}
          on.click={harvest()}
        >
          "Ripen and harvest"
        </button>
      </header>
      <ul class="bed" tabindex="-1">
        for plot, growing in gardener.garden.bed.plots key plot {
          if growing is some(plant) {
            <PlantedPlot key={plant.parent.name} plot={plot} plant={plant}/>
          } else {
            <EmptyPlot/>
          }
        }
      </ul>
    </section>
    <Tin/>
  </div>
}
