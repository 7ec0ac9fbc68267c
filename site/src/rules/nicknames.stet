// The names that a gardener chooses for kernels. The bed, the rack, the tin and the book go on
// knowing a kernel by the name that it was given when it was saved, which is only swapped for its
// nickname as it's shown. So no record is rewritten, and the screens can't disagree.
import json { Json }
import unicode
import ./bed { plot_count }
import ./names { GivenName, Name }
import ./packets { Packet }

pub const most_characters = 24

// One letter can be piled with any number of accents. This has room for 24 of the longest emoji.
const most_bytes = 1000

// `chosen` has each renamed kernel's nickname, by its given name.
pub type Nicknames { pub readonly chosen: Map<GivenName, Name> = Map() }

pub Nicknames is Json

pub fn Nicknames.new() -> Nicknames { Nicknames {} }

// What the page calls the kernel or the plant that has this given name.
pub fn Nicknames.name_of(self, given: GivenName) -> Name {
  @chosen.get(given) else Name(Str(given))
}

pub fn Nicknames.set(edit self, given: GivenName, name: Name) {
  claim every other: GivenName {
    @name_of(other) == (if other == given { name } else { old @name_of(other) })
  }

  @chosen[given] = name
}

// A page draws a run of spaces as one, and keyboards differ in their apostrophes.
pub fn as_read(name: Str) -> Text {
  unicode.split_where(unicode.words(name).join(" "), is_apostrophe).join("’")
}

fn is_apostrophe(c: Char) -> Bool { c is '\u{27}' | '\u{2018}' | '\u{2019}' | '\u{2bc}' }

// Names that have the same key would be taken for each other. Folding a letter's case can bring out
// an apostrophe, so that comes first.
pub fn key_of(name: Str) -> Text {
  as_read(unicode.name_key(unicode.split_where(name, unicode.is_default_ignorable).join("")))
}

pub type Refusal = blank | too_long | like_a_packets_plant | like_the_pages_words | taken(by: Name)

// Why no kernel could have this name, whatever else is in the garden.
pub fn fault_of(name: Str) -> Refusal? {
  claim if result is none { 1 <= unicode.grapheme_count(name) <= 24 }

  length = unicode.grapheme_count(name)
  if length == 0 or unicode.trim_where(name, shows_nothing).is_empty() { return :blank }
  if length > most_characters or name.size > most_bytes { return :too_long }
  key = key_of(name)
  if is_like_a_packets_plant(key) { return :like_a_packets_plant }
  if pages_words.any(phrase => key_of(phrase) == key) { :like_the_pages_words } else { none }
}

// U+2800 is a braille cell with no dots, which Unicode doesn't count as a space.
fn shows_nothing(c: Char) -> Bool {
  c.is_space() or unicode.is_default_ignorable(c) or c == '\u{2800}'
}

// What the page writes where a name could be, and the parents of Gran's ear.
const pages_words = [
  "itself", "2 plants", "3 plants", "4 plants", "5 plants", "6 plants", "Its own pollen",
  "Wind pollen", "Empty plot", "Not recorded", "Gran’s last ear", "Harlequin", "Ember",
]

// Such as "moonshine", "moonshine 2" or "moonshine 2, summer 3".
fn is_like_a_packets_plant(key: Str) -> Bool {
  (plant, summer) = key.cut_text(", summer ")
  if summer is some(digits) and digits.parse_digits(10) is none { return false }
  Packet.all.any(packet => {
    suffix = plant.strip_prefix(key_of(packet.title)) else return false
    suffix.is_empty() or List.filled_by(plot_count - 1, extra => " {extra + 2}").has(suffix)
  })
}
