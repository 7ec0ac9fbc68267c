// A kernel gets a name when it's saved, so that it can be told apart as a parent. The records know
// it by that for good, and `Nicknames.name_of` turns that into the name that the page shows.
import ./direction

// The name that the page picked for a kernel or a plant. It's for records, and not for showing.
pub type GivenName = distinct Text

// What the page calls a kernel or a plant, just as it was typed. To draw it, put it in a string, as
// in "Pop {name}?", which keeps a right-to-left name from reordering the words around it.
pub type Name = distinct Text

pub Name is Shown {
  fn text(self) -> Text { direction.isolated(Str(self)) }
}

// For whatever isn't drawn among other words, such as a field, a search or a control's label.
pub fn Name.as_typed(self) -> Text { Text(self) }

const names = [
  "Poppy", "Barbara", "Pip", "Maisie", "Cobb", "Dot", "Juniper", "Otto", "Wren", "Tansy", "Fig",
  "Hazel", "Bramble", "Olive", "Jasper", "Clover", "Mabel", "Rufus", "Sorrel", "Posy", "Linnet",
  "Basil", "Damson", "Nell",
]

// `number` is how many names came before this one.
pub fn of_saved(number: Size) -> GivenName {
  claim number_of(result) == number

  (name, lap) = (names[number % names.size], number / names.size)
  GivenName(if lap == 0 { name } else { "{name} {lap + 1}" })
}

// Reads a name back to its number, which shows that no two kernels are given the same name.
pub fn number_of(name: GivenName) -> Int? {
  (word, suffix) = Str(name).cut(' ')
  position = try names.find_where(it => it == word)
  lap = if suffix is some(digits) { try Size.of(try digits.to_int()) } else { 1 }
  (lap - 1) * names.size + position
}

expect Set.of(List.filled_by(500, number => of_saved(number))).size == 500
