// The stud book: a list of every saved kernel and harvested plant.
import ../gardener
import ../reader
import ../rules/entries { Entry }
import ../words
import ./portrait { Portrait }

pub view StudBook() {
  <section class="sheet index" aria-label="The stud book">
    <hgroup>
      <h2>"The stud book"</h2>
      <p role="status">
        if reader.all.is_empty() {
          "The book is empty. Harvest a plant or save a kernel, and it gets an entry here."
        } else if reader.search.is_blank() {
          "{reader.all.size.with_noun("entry", "entries")}, newest first"
        } else if reader.found.is_empty() {
          "No entry has that name."
        } else {
          "{reader.found.size} of {reader.all.size.with_noun("entry", "entries")}"
        }
      </p>
    </hgroup>
    if not reader.all.is_empty() {
      <input
        type="search"
        aria-label="Search by name"
        placeholder="Search by name"
        value={reader.search}
        on.input={reader.search_for(value)}
      />
      <ul id="entries" aria-label="Entries">
        for entry in reader.found key entry.id.title() row_height 80 { <EntryRow entry={entry}/> }
      </ul>
    }
  </section>
}

view EntryRow(entry: Entry) {
  live looks = words.looks_of(entry)

  <li class="entry-row">
    <Portrait name={entry.name()} kernel={entry.birth?.kernel}/>
    <span>
      <b>{entry.id.title()}</b>
      if @looks is some(text) { <small>{text}</small> }
      <small class="muted">{words.parents(entry)}</small>
      if entry.id is :kernel(_) {
        <small class="fate">{words.status(entry.status(gardener.garden))}</small>
      }
    </span>
  </li>
}
