// The bench: an ear on the stage, and one of its kernels under the lens.
import widgets/toasts
import ../bench
import ../gardener
import ../rules/garden { Ear }
import ../rules/keepsake
import ../specimen { Specimen }
import ../words
import ./lens { Lens }
import ./rack { Rack }
import ./stage { Stage }
import ./tally { Tally }

pub view Workbench() {
  if not gardener.garden.rack.is_empty() { <Rack/> }
  <div class="two-up workbench" key={bench.ear.id}>
    <EarCard ear={bench.ear}/>
    if bench.chosen is some(specimen) {
      <KernelCard key={bench.place} specimen={specimen}/>
      <Tally/>
    } else {
      <section class="sheet kernel">
        <h2>"No kernels"</h2>
        <p>
          "The bag kept the wind out, and no pollen was carried in. Each kernel needs a grain of its own."
        </p>
      </section>
    }
  </div>
}

view EarCard(ear: Ear) {
  <section class="sheet ear" aria-label="The ear">
    <header>
      <hgroup>
        <h2>{words.title(ear)}</h2>
        <p>
          if ear == keepsake.last_ear {
            "Far too old to sprout, but it shows what this corn can do."
          } else {
            "Summer {ear.summer}, {bench.specimens.size} kernels"
          }
        </p>
      </hgroup>
    </header>
    <Stage/>
  </section>
}

view KernelCard(specimen: Specimen) {
  <section class="sheet kernel" aria-label="The kernel">
    <header>
      <hgroup>
        <h2>{words.looks(specimen)}</h2>
        <p>"Pollen parent: " <b>{bench.ear.cross.pollen[specimen.kernel.father].father.name}</b></p>
      </hgroup>
      if bench.ear != keepsake.last_ear { <SaveButton/> }
    </header>
    <Lens specimen={specimen}/>
    <p class="inference">{words.inference(specimen.skin)}</p>
  </section>
}

view SaveButton() {
  is_saved = bench.ear.picked.has(bench.place)

  <button class="primary" disabled={is_saved} on.click={save_kernel()}>
    if is_saved { "Saved" } else { "Save seed" }
  </button>
}

fn save_kernel() {
  name = gardener.pick(bench.ear.id, bench.place) else return
  toasts.show("This kernel is in the seed tin as {name}.", kind: :success)
}
