// A kernel gets a name when it's saved, so that it can be told apart as a parent.

const names = [
  "Poppy", "Barbara", "Pip", "Maisie", "Cobb", "Dot", "Juniper", "Otto", "Wren", "Tansy", "Fig",
  "Hazel", "Bramble", "Olive", "Jasper", "Clover", "Mabel", "Rufus", "Sorrel", "Posy", "Linnet",
  "Basil", "Damson", "Nell",
]

// `number` is how many kernels were saved before this one.
pub fn of_saved(number: Size) -> Text {
  (name, lap) = (names[number % names.size], number / names.size)
  if lap == 0 { name } else { "{name} {lap + 1}" }
}

expect Set.of(List.filled_by(500, number => of_saved(number))).size == 500
