// The stud book: a list of every saved kernel and harvested plant, beside the entry that's open.
import ../gardener
import ../reader
import ../rules/entries { Entry }
import ../words/records
import ./entry { EntryPage }
import ./portrait { Portrait }

pub view StudBook() {
  <div class="book" class.is-open={reader.current is not none}>
    <Index/>
    if reader.current is some(entry) {
      <EntryPage key={entry.id.key()} entry={entry} on.close={return_to_row(entry)}/>
    } else if not reader.all.is_empty() {
      <p class="hint muted">"Choose an entry to trace its line."</p>
    }
  </div>
}

// The search may have left the entry out of the list.
fn return_to_row(entry: Entry) {
  reader.close()
  position = reader.found.find_where(it => it.id == entry.id) else return Window.focus("entries")
  Window.reveal_row("entries", entry.id.key())
  Window.focus("entry-{position}")
}

view Index() {
  <section class="sheet index" aria-label="The stud book">
    <hgroup>
      <h2>"The stud book"</h2>
      <p role="status">
        if reader.all.is_empty() {
          "The book is empty. Harvest a plant or save a kernel, and it gets an entry here."
        } else if reader.search.is_blank() {
          "{reader.all.size.with_noun("entry", "entries")}, newest first"
        } else if reader.found.is_empty() {
          "No entry has that name."
        } else {
          "{reader.found.size} of {reader.all.size.with_noun("entry", "entries")}"
        }
      </p>
    </hgroup>
    if not reader.all.is_empty() {
      <input
        type="search"
        dir="auto"
        aria-label="Search by name"
        placeholder="Search by name"
        value={reader.search}
        on.input={reader.search_for(value)}
      />
      <ul id="entries" aria-label="Entries" tabindex="-1">
        for position, entry in reader.found key entry.id.key() row_height 80 {
          <EntryRow entry={entry} position={position}/>
        }
      </ul>
    }
  </section>
}

view EntryRow(entry: Entry, position: Int) {
  live looks = records.looks_of(entry)

  <li class="entry-row">
    <button
      id="entry-{position}"
      class="plain"
      aria-current={reader.current?.id == entry.id}
      on.click={reader.open(entry.id)}
    >
      <Portrait name={entry.name()} kernel={entry.birth?.kernel}/>
      <span>
        <b>"{entry.id.title(gardener.nicknames)}"</b>
        if @looks is some(text) { <small>{text}</small> }
        <small class="muted">{records.parents(entry, gardener.nicknames)}</small>
        if entry.id is :kernel(_) {
          <small class="fate">{records.status(entry.status(gardener.garden))}</small>
        }
      </span>
    </button>
  </li>
}
