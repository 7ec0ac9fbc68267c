// The garden: the bed of plants, and the tin of seed to sow in it.
import ../gardener
import ./plot { EmptyPlot, PlantedPlot }
import ./tin { Tin }

pub view GardenScreen() {
  <div class="two-up">
    <section class="sheet" aria-label="The bed">
      <header>
        <hgroup>
          <h2>"Summer {gardener.garden.summer}"</h2>
          <p role="status">
            if gardener.pollen_plant is some(plant) {
              "The brush has {plant.parent.name}’s pollen. Choose an ear to dust."
            } else {
              "A bagged ear gets only the pollen that you carry to it."
            }
          </p>
        </hgroup>
      </header>
      <ul class="bed" tabindex="-1">
        for plot, growing in gardener.garden.bed.plots key plot {
          if growing is some(plant) {
            <PlantedPlot key={plant.parent.name} plot={plot} plant={plant}/>
          } else {
            <EmptyPlot/>
          }
        }
      </ul>
    </section>
    <Tin/>
  </div>
}
