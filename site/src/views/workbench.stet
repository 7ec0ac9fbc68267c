// The bench: an ear on the stage, and one of its kernels under the lens.
import ../bench
import ../rules/keepsake
import ../specimen { Specimen }
import ../words
import ./lens { Lens }
import ./stage { Stage }

pub view Workbench() {
  <div class="two-up">
    <section class="sheet ear" aria-label="The ear">
      <h2>"Gran’s last ear"</h2>
      <Stage/>
    </section>
    if bench.specimens.get(bench.place) is some(specimen) {
      <KernelCard key={bench.place} specimen={specimen}/>
    }
  </div>
}

view KernelCard(specimen: Specimen) {
  <section class="sheet kernel" aria-label="The kernel">
    <hgroup>
      <h2>{words.looks(specimen)}</h2>
      <p>"Pollen parent: " <b>{keepsake.cross.pollen[specimen.kernel.father].father.name}</b></p>
    </hgroup>
    <Lens specimen={specimen}/>
    <p class="inference">{words.inference(specimen.skin)}</p>
  </section>
}
