// One entry of the stud book.
import icons { Icon }
import ../gardener
import ../reader
import ../rules/book { PlantRecord }
import ../rules/ear { Kernel }
import ../rules/entries { Entry, Relative }
import ../specimen
import ../words/records
import ../words/titles
import ./findings { Findings }
import ./lens { Lens }
import ./pedigree { Pedigree, RelativeCard }
import ./player { player }
import ./portrait { Portrait }
import ./rename { RenameButton }
import ./tally { RecordedTally }

pub view EntryPage(entry: Entry, on.close) {
  <article class="entry" aria-labelledby="entry">
    <section class="sheet about">
      <Heading entry={entry} on.close={on.close()}/>
      <h3>"What’s been shown"</h3>
      <Findings name={entry.name()} gives_reasons={true}/>
    </section>
    <section class="sheet family">
      <h3>"Pedigree"</h3>
      <Pedigree entry={entry}/>
      <h3>"Children"</h3>
      <Children entry={entry}/>
    </section>
    if entry.birth is some(birth) { <UnderTheLens kernel={birth.kernel}/> }
    if entry.plant is some(plant) { <ItsEar plant={plant}/> }
  </article>
}

view Heading(entry: Entry, on.close) {
  live looks = records.looks_of(entry)

  <header>
    <Portrait name={entry.name()} kernel={entry.birth?.kernel}/>
    <hgroup>
      <h2 id="entry" tabindex="-1">"{entry.id.title(gardener.nicknames)}"</h2>
      if @looks is some(text) { <p>{text}</p> }
      <p class="fate">{records.status(entry.status(gardener.garden))}</p>
    </hgroup>
    <div class="buttons">
      <button class="small" on.click={on.close()}>
        <Icon name={icons.arrow_left}/>"All entries"
      </button>
      if entry.id is :kernel(given) { <RenameButton given={given}/> }
    </div>
  </header>
}

view Children(entry: Entry) {
  live children = entries.children_of(reader.all, entry.id)

  if @children.is_empty() {
    <p class="muted">"No saved kernel is recorded as its child."</p>
  } else {
    <ul class="children" aria-label="Children">
      for child in @children key child.id.key() {
        <li><RelativeCard relative={Relative { name: child.name(), id: child.id }}/></li>
      }
    </ul>
  }
}

view UnderTheLens(kernel: Kernel) {
  live film = player()
  live seed = specimen.of(kernel)

  <section class="sheet kernel" aria-label="The kernel">
    <h3>"Under the lens"</h3>
    <Lens specimen={@seed} film={@film}/>
  </section>
}

view ItsEar(plant: PlantRecord) {
  <section class="sheet its-ear" aria-label="Its ear">
    <h3>"Its ear"</h3>
    if plant.ear is some(ear) {
      fathers = ear.tally.map(row => row.name)
      <p><b>{titles.of_cross(plant.name, fathers, ear.was_bagged, gardener.nicknames)}</b></p>
      if ear.tally.is_empty() {
        <p class="muted">"A bare cob. It was bagged, and no pollen was carried in."</p>
      } else {
        <RecordedTally
          rows={ear.tally}
          on.choose={reader.open(entries.id_of(value.name, plant.summer))}
        />
      }
    } else {
      <p class="muted">{records.not_recorded}</p>
    }
  </section>
}
