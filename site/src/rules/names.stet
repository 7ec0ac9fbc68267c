// A kernel gets a name when it's saved, so that it can be told apart as a parent.

const names = [
  "Poppy", "Barbara", "Pip", "Maisie", "Cobb", "Dot", "Juniper", "Otto", "Wren", "Tansy", "Fig",
  "Hazel", "Bramble", "Olive", "Jasper", "Clover", "Mabel", "Rufus", "Sorrel", "Posy", "Linnet",
  "Basil", "Damson", "Nell",
]

// `number` is how many names came before this one.
pub fn of_saved(number: Size) -> Text {
  claim number_of(result) == number

  (name, lap) = (names[number % names.size], number / names.size)
  if lap == 0 { name } else { "{name} {lap + 1}" }
}

// Reads a name back to its number, which shows that no two kernels are given the same name.
pub fn number_of(name: Str) -> Int? {
  (word, suffix) = name.cut(' ')
  position = try names.find_where(it => it == word)
  lap = if suffix is some(digits) { try Size.of(try digits.to_int()) } else { 1 }
  (lap - 1) * names.size + position
}

expect Set.of(List.filled_by(500, number => of_saved(number))).size == 500
