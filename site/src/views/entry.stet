// One entry of the stud book.
import icons { Icon }
import ../gardener
import ../reader
import ../rules/entries { Entry, Relative }
import ../words
import ./pedigree { Pedigree, RelativeCard }
import ./portrait { Portrait }

pub view EntryPage(entry: Entry, on.close) {
  <article class="entry" aria-labelledby="entry">
    <section class="sheet about">
      <Heading entry={entry} on.close={on.close()}/>
    </section>
    <section class="sheet family">
      <h3>"Pedigree"</h3>
      <Pedigree entry={entry}/>
      <h3>"Children"</h3>
      <Children entry={entry}/>
    </section>
  </article>
}

view Heading(entry: Entry, on.close) {
  live looks = words.looks_of(entry)

  <header>
    <Portrait name={entry.name()} kernel={entry.birth?.kernel}/>
    <hgroup>
      <h2 id="entry" tabindex="-1">{entry.id.title()}</h2>
      if @looks is some(text) { <p>{text}</p> }
      <p class="fate">{words.status(entry.status(gardener.garden))}</p>
    </hgroup>
    <button class="small" on.click={on.close()}><Icon name={icons.arrow_left}/>"All entries"</button>
  </header>
}

view Children(entry: Entry) {
  live children = entries.children_of(reader.all, entry.id)

  if @children.is_empty() {
    <p class="muted">"No kernel in the book is linked to it."</p>
  } else {
    <ul class="children" aria-label="Children">
      for child in @children key child.id.title() {
        <li><RelativeCard relative={Relative { name: child.name(), id: child.id }}/></li>
      }
    </ul>
  }
}
