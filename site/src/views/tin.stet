// The seed tin, from which the bed is sown.
import ../gardener
import ../rules/packets { Packet }

pub view Tin() {
  is_full = gardener.garden.bed.free_plot() is none

  <section class="sheet tin" aria-label="The seed tin">
    <hgroup>
      <h2>"The seed tin"</h2>
      <p>
        if is_full {
          "The bed is full. Pull up a plant to make room."
        } else {
          "Gran’s packets never run out."
        }
      </p>
    </hgroup>
    <ul>
      for packet in Packet.all {
        <li>
          <span class="packet {packet.name}"></span>
          <div><b>{packet.title}</b><small>{packet.note}</small></div>
          <button
            aria-label="Plant {packet.title}"
            disabled={is_full}
            on.click={gardener.sow_packet(packet)}
          >
            "Plant"
          </button>
        </li>
      }
    </ul>
  </section>
}
