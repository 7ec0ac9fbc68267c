// The stud book's entries, and which of them the gardener is looking for or reading.
import text_search
import ./gardener
import ./rules/direction
import ./rules/entries { Entry, Id, Relative }
import ./rules/nicknames { as_read }
import ./screens

// The entries and the findings are only worked out again when the book itself changes.
live book = gardener.garden.book
pub live findings = @book.findings()
pub live all = entries.all_of(@book)

pub fn entry_of(relative: Relative) -> Entry? { entries.find(@all, try relative.id) }

pub var search = ""

// Any apostrophe has to find both Miller’s Gold and a name that was typed with a keyboard's. A
// name that was copied from the page comes with the marks that isolate it, which don't count.
fn as_searched(text: Str) -> Text { as_read(direction.without_isolates(text)) }

live wanted = as_searched(@search)

pub live found: List<Entry> = @all.filter(entry => {
  @wanted.is_empty()
    or text_search.contains(as_searched(entry.id.title(gardener.nicknames).as_typed()), @wanted)
})

pub fn search_for(text: Str) { @search = text }

pub fn is_listed(id: Id) -> Bool { entries.find(@found, id) is not none }

// Drops the search if it leaves this entry out.
pub fn keep_listed(id: Id) {
  if is_listed(id) { return }
  @search = ""
  Window.reveal_row("entries", id.key())
}

var open_id: Id? = none
pub live current: Entry? = if @open_id is some(id) { entries.find(@all, id) } else { none }

// Whatever was pressed may go with the last entry or screen, so the focus moves to the new one.
pub fn open(id: Id) {
  @open_id = id
  screens.show(:stud_book)
  Window.focus("entry")
}

pub fn close() { @open_id = none }

// The garden may be started over here or in another tab, and its new entries reuse the old names.
task clear_for_a_new_garden {
  restart on gardener.garden.luck

  @search = ""
  close()
}
