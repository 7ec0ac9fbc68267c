// The stud book's entries, and which of them the gardener is looking for or reading.
import text_search
import ./gardener
import ./rules/entries { Entry, Id, Relative }
import ./screens

// The entries and the findings are only worked out again when the book itself changes.
live book = gardener.garden.book
pub live findings = @book.findings()
pub live all = entries.all_of(@book)

pub fn entry_of(relative: Relative) -> Entry? { entries.find(@all, try relative.id) }

pub var search = ""

// A keyboard's apostrophe has to find Miller’s Gold.
pub live found: List<Entry> =
  @all.filter(entry => text_search.contains(entry.id.title(), @search.trim().replace("'", "’")))

pub fn search_for(text: Str) { @search = text }

var open_id: Id? = none
pub live current: Entry? = if @open_id is some(id) { entries.find(@all, id) } else { none }

// Whatever was pressed may go with the last entry or screen, so the focus moves to the new one.
pub fn open(id: Id) {
  @open_id = id
  screens.show(:stud_book)
  Window.focus("entry")
}

pub fn close() { @open_id = none }

// The garden may be started over here or in another tab, and its new entries reuse the old names.
task clear_for_a_new_garden {
  restart on gardener.garden.luck

  @search = ""
  close()
}
