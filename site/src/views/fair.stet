// The ribbons that have been won at the county fair, and those that are still to win.
import browser
import ../gardener
import ../paint/kernel
import ../rules/ribbons { Award, Ribbon }
import ../specimen

pub view Fair() {
  awards = gardener.garden.awards

  <section class="sheet" aria-label="Ribbons">
    <hgroup>
      <h2>"The county fair"</h2>
      <p>
        "Every ear is judged at harvest. You’ve won {awards.size} of the {Ribbon.all.size} ribbons."
      </p>
    </hgroup>
    <ul>
      for ribbon in Ribbon.all {
        <Rosette ribbon={ribbon} award={awards.first_where(award => award.ribbon == ribbon)}/>
      }
    </ul>
  </section>
}

view Rosette(ribbon: Ribbon, award: Award?) {
  <li class={ribbon.name} class.won={award is not none}>
    <div class="rosette" aria-hidden="true">
      <div class="pleats"></div>
      <div class="medal">
        if award is some(won) {
          <canvas
            width="156"
            height="180"
            on.mount={kernel.paint_portrait(element, specimen.of(won.kernel))}
          ></canvas>
        } else {
          "?"
        }
      </div>
    </div>
    <h3>{ribbon.title}</h3>
    <p>{ribbon.task}</p>
    <small>
      if award is some(won) {
        "Won by {gardener.nicknames.name_of(won.mother)} in summer {won.summer}"
      } else {
        "Not won yet"
      }
    </small>
  </li>
}
