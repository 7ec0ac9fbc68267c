// The bench: an ear on the stage, and one of its kernels under the lens.
import icons { Icon }
import ../bench
import ../color_count as counts
import ../gardener
import ../reader
import ../rules/ear { Ear }
import ../rules/keepsake
import ../seed_message
import ../specimen { Specimen }
import ../words/hints
import ../words/kernels
import ../words/titles
import ./lens { Lens }
import ./player { PlayButton, player }
import ./rack { Rack }
import ./stage { Stage }
import ./stove { Stove }
import ./tally { Tally }

pub view Workbench() {
  var in_the_pan: Ear? = none

  // A bare cob has nothing to pop, and nothing to lose.
  fn pop_leftovers() {
    if bench.ear.leftovers().is_empty() { bench.pop(bench.ear.id) } else { @in_the_pan = bench.ear }
  }

  if @in_the_pan is some(ear) {
    <Stove key={ear.id} ear={ear} on.close={@in_the_pan = none}/>
  }
  <div class="two-up workbench" class.has-rack={not gardener.garden.rack.is_empty()} tabindex="-1">
    if not gardener.garden.rack.is_empty() { <Rack/> }
    <EarAndKernel key={bench.ear.id} on.pop={pop_leftovers()}/>
    if bench.chosen is not none { <Tally/> }
  </div>
}

// The two share one replay, which lasts for as long as this ear is on the bench.
view EarAndKernel(on.pop) {
  live film = player()

  <EarCard ear={bench.ear} film={@film} on.pop={on.pop()}/>
  if bench.chosen is some(specimen) {
    <KernelCard key={bench.place} specimen={specimen} film={@film}/>
  } else {
    <section class="sheet kernel">
      <h2>"No kernels"</h2>
      <p>
        "The bag kept the wind out, and no pollen was carried in. Each kernel needs a grain of its own."
      </p>
    </section>
  }
}

view EarCard(ear: Ear, film: player, on.pop) {
  live moment = film.moment.whole_cells()
  live count = counts.color_count(bench.specimens, ear.picked, @moment)

  <section class="sheet ear" aria-label="The ear">
    <header>
      <hgroup>
        <h2>{titles.of_ear(ear, gardener.nicknames)}</h2>
        <p>
          if ear == keepsake.last_ear {
            "Far too old to sprout, but it shows what this corn can do."
          } else {
            "Summer {ear.summer}, {bench.specimens.size} kernels"
            if not ear.picked.is_empty() { ", {ear.picked.size} saved" }
          }
        </p>
      </hgroup>
      if ear != keepsake.last_ear {
        <button on.click={on.pop()}>
          <Icon name={icons.popcorn}/>
          if bench.specimens.is_empty() { "Compost the cob" } else { "Pop the leftovers" }
        </button>
      }
    </header>
    <Stage moment={@moment}/>
    if @count.kernels > 0 {
      <div class="growth">
        <p class="color-count">"{@count.colored} of {@count.kernels} kernels show color"</p>
        <PlayButton film={film} subject="the ear"/>
      </div>
    }
  </section>
}

view KernelCard(specimen: Specimen, film: player) {
  father = bench.ear.cross.father_of(specimen.kernel)

  <section class="sheet kernel" aria-label="The kernel">
    <header>
      <hgroup>
        <h2>{kernels.looks(specimen)}</h2>
        <p>"Pollen parent: " <b>"{gardener.nicknames.name_of(father.name)}"</b></p>
      </hgroup>
      if bench.ear != keepsake.last_ear { <SaveButton/> }
    </header>
    <Lens specimen={specimen} film={film}/>
    <p class="inference">{hints.inference(specimen, bench.cross, reader.findings)}</p>
  </section>
}

view SaveButton() {
  is_saved = bench.ear.picked.has(bench.place)

  <button class="primary" disabled={is_saved} on.click={save_kernel()}>
    if is_saved { "Saved" } else { "Save seed" }
  </button>
}

fn save_kernel() {
  if gardener.pick(bench.ear.id, bench.place) is some(given) { seed_message.show(given) }
}
