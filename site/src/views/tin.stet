// The seed tin, from which the bed is sown.
import ../gardener
import ../reader
import ../rules/garden { Saved }
import ../rules/names { GivenName }
import ../specimen
import ../words/kernels
import ../rules/packets { Packet }
import ./findings { Findings }
import ./portrait { Portrait }

pub view Tin() {
  is_full = gardener.garden.bed.free_plot() is none

  <section class="sheet tin" aria-label="The seed tin">
    <hgroup>
      <h2>"The seed tin"</h2>
      <p>
        if is_full {
          "The bed is full. Pull up a plant to make room."
        } else {
          "Gran’s packets never run out."
        }
      </p>
    </hgroup>
    <ul aria-label="Packets">
      for packet in Packet.all {
        <li>
          <Portrait name={GivenName(packet.title)} kernel={none}/>
          <div><b>{packet.title}</b><small>{packet.note}</small></div>
          <button
            aria-label="Plant {packet.title}"
            disabled={is_full}
            on.click={gardener.sow_packet(packet)}
          >
            "Plant"
          </button>
          <div class="shown"><Findings name={GivenName(packet.title)}/></div>
        </li>
      }
    </ul>
    <ul class="kernels" aria-label="Saved kernels" tabindex="-1">
      for saved in gardener.garden.tin row_height 80 {
        <SavedRow saved={saved} is_bed_full={is_full}/>
      }
    </ul>
  </section>
}

view SavedRow(saved: Saved, is_bed_full: Bool) {
  live seed = specimen.of(saved.kernel)
  is_growing = gardener.garden.is_growing(saved.name)
  name = gardener.nicknames.name_of(saved.name)
  mother = gardener.nicknames.name_of(saved.mother)
  father = gardener.nicknames.name_of(saved.father)

  <li class="saved">
    <button
      class="plain seed"
      title="Open in the stud book"
      on.click={reader.open(:kernel(saved.name))}
    >
      <Portrait name={saved.name} kernel={saved.kernel}/>
      <span>
        <b>"{name}"</b>
        <small>{kernels.looks(@seed)}</small>
        <small class="muted">"{mother} × {father}"</small>
      </span>
    </button>
    if not is_growing {
      <button
        class="ghost small"
        aria-label="Pop {name.as_typed()}"
        on.click={await pop(saved.name)}
      >
        "Pop"
      </button>
    }
    <button
      aria-label="Plant {name.as_typed()}"
      disabled={is_bed_full or is_growing}
      on.click={gardener.sow_saved(saved.name)}
    >
      if is_growing { "Growing" } else { "Plant" }
    </button>
    <div class="shown"><Findings name={saved.name}/></div>
  </li>
}

fn pop(given: GivenName) {
  name = gardener.nicknames.name_of(given)
  if await gardener.confirm("Pop {name}?", detail: "Popcorn doesn’t sprout.", accept: "Pop it") {
    gardener.pop_saved(given)
  }
}
