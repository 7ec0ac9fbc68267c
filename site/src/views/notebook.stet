// Gran's notebook, which explains the genetics and shows each kind of kernel.
import browser
import ../gardener
import ../paint/kernel
import ../rules/ear { Kernel }
import ../rules/genes { Dose, Gamete, Genes }
import ../rules/marks { Mark }
import ../screens
import ../specimen

pub view Notebook() {
  <div class="pages">
    <section class="sheet">
      <h2>"Reading a kernel"</h2>
      <p>
        "A kernel’s skin starts as one cell, and doubles ten times. Whenever the blocker jumps out of a cell’s color gene, that cell and all of its descendants make pigment. So a mark’s size tells you when it happened: half the size, one round later."
      </p>
      <ul>
        for mark in Mark.all { <li>"A " <b>{mark.noun}</b> " is a jump {mark.when}."</li> }
      </ul>
      <p>"Marks that touch can look like one. The lens will tell them apart."</p>
    </section>
    <section class="sheet">
      <h2>"The activator"</h2>
      <p>
        "The blocker can’t move without it. A skin has two sets of genes from the ear and one from the pollen, so there can be up to three doses. Oddly, more doses make the jumps come later."
      </p>
      <div class="examples">
        <Example dose={0} caption="None"/>
        <Example dose={1} caption="One, from the pollen"/>
        <Example dose={2} caption="Two, from the ear"/>
        <Example dose={3} caption="Three, from both"/>
      </div>
    </section>
    <section class="sheet">
      <h2>"Bags and pollen"</h2>
      <p>
        "Every kernel has its own silk, and every silk takes one grain of pollen. Neighbors share a mother, but can have different fathers."
      </p>
      <p>
        "An open ear gets pollen from the whole bed, its own tassel included. A bagged ear gets only what you carry. Dust it from several plants, and they’ll share it about equally."
      </p>
    </section>
    <section class="sheet">
      <h2>"The colors"</h2>
      <p>
        "The strangers’ color genes are broken, not blocked, so no jump can mend them. More blocked copies mean more marks. One copy of purple hides red, and each dose of yellow deepens the starch from pearl to cream, butter and gold."
      </p>
      <p>
        "A jump in the skin isn’t passed on. Even a solid kernel’s plant still has its blocker."
      </p>
    </section>
    <section class="sheet wide">
      <h2>"It really happens"</h2>
      <p>
        "Barbara McClintock found jumping genes in the 1940s by reading kernels like these, and won a Nobel Prize for it in 1983. She called the blocker "
        <i>"Dissociation"</i>
        " and the second gene "
        <i>"Activator"</i>
        ". This patch is simpler than her fields: a real skin has far more cells, and a real blocker can also jump in the plant, or land in another gene."
      </p>
    </section>
  </div>
  <p class="muted">
    "Your garden is kept in this browser. "
    <button class="link" on.click={await start_over()}>"Start a new garden"</button>
  </p>
}

fn start_over() {
  is_sure = await gardener.confirm(
    "Start a new garden?",
    detail: "Your plants, ears, saved seed and ribbons will be lost, and the stud book will be emptied. The activator may be in another packet.",
    accept: "Start over",
    is_destructive: true,
  )
  if is_sure and gardener.start_over() { screens.show(:garden) }
}

view Example(dose: Dose, caption: Str) {
  genes = Genes {
    egg: Gamete { blocked_color: true, activator: dose >= 2, purple: true },
    pollen: Gamete { blocked_color: true, activator: dose % 2 == 1, yellow: true },
  }

  example = Kernel { place: 0, father: 0, genes, seed: 4 }

  <figure>
    <canvas
      width="208"
      height="240"
      aria-hidden="true"
      on.mount={kernel.paint_portrait(element, specimen.of(example))}
    ></canvas>
    <figcaption>{caption}</figcaption>
  </figure>
}
