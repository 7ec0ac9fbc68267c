// The stud book's entries, and which of them the gardener is looking for.
import text_search
import ./gardener
import ./rules/entries { Entry }

// The entries are only worked out again when the book itself changes.
live book = gardener.garden.book
pub live all = entries.all_of(@book)

pub var search = ""

// A keyboard's apostrophe has to find Miller’s Gold.
pub live found: List<Entry> = @all.filter(
  entry => text_search.contains(entry.id.title(), @search.trim().replace("'", "’"))
)

pub fn search_for(text: Str) { @search = text }

// The garden may be started over here or in another tab, and its new entries reuse the old names.
task clear_for_a_new_garden {
  restart on gardener.garden.luck

  @search = ""
}
