import browser
import ./paint/ear { paint_ear }
import ./paint/pen
import ./rules/keepsake
import ./shapes/cob { Camera }
import ./specimen

view Page() {
  <main>
    <h1>"The Speckled Popcorn Patch"</h1>
    <canvas
      class="stage"
      width="1680"
      height="720"
      role="img"
      aria-label="Gran’s last ear"
      on.mount={paint_ear(
        pen.fresh(element, cob.stage_width),
        Camera(),
        specimen.all_of(keepsake.cross),
      )}
    ></canvas>
  </main>
}
