import ../helpers/gardens {
  after_poppys_summer, after_test_cross, first_release_text, pop_every_ear, without_book,
}
import ./garden { Garden }

test "a harvest writes down each plant with its tally, and pulling one up writes nothing" {
  var garden = Garden(5)
  expect garden.sow_packet(:moonshine)
  garden.bed.pull_up(0)
  garden.harvest()
  expect garden.book == Book()

  plants = after_test_cross(5).book.plants
  expect plants.map(plant => "{plant.name} {plant.summer}")
    == ["Sleeping Pearl 1", "Miller’s Gold 1", "Moonshine 1", "Buttercup 1"]
  rows = (plants[0].ear else panic("it's recorded")).tally
  expect rows.map(
    it => "{it.name} {it.kernels} {it.plain} {it.freckled} {it.streaked} {it.patched}"
  ) == ["Miller’s Gold 95 40 0 21 34", "Moonshine 81 81 0 0 0", "Buttercup 104 104 0 0 0"]
}

test "a kernel's parents are those of its own ear's summer, and popping loses neither" {
  var garden = after_test_cross(5)
  expect garden.sow_packet(:moonshine)
  garden.harvest()
  expect garden.pick(8, 2) == "Poppy"
  birth = garden.book.kernels[0].birth else panic("it's recorded")
  expect (birth.mother, birth.father) == ("Moonshine", "Buttercup") and birth.summer == 1

  before = garden.book
  pop_every_ear(edit garden)
  garden.pop_saved("Poppy")
  expect garden.tin.is_empty() and garden.book == before
}

fn parents_in(book: Book) -> List<Text> {
  book.kernels.map(record => {
    birth = record.birth else return "{record.name}: not recorded"
    "{record.name}: {birth.mother} × {birth.father}, {birth.summer.map(it => "{it}") else "unlinked"}"
  })
}

fn plants_in(book: Book) -> List<Text> {
  book.plants.map(it => "{it.name} {it.summer}{if it.ear is none { ", no ear" } else { "" }}")
}

test "the first release's garden gets a book of what its rack and its tin tell, and keeps it" {
  var garden = json.decode<Garden>(first_release_text())
  expect without_book(garden) == first_release_text().trim()
  expect parents_in(garden.book) == [
    "Poppy: not recorded",
    "Barbara: Sleeping Pearl × Buttercup, 1",
    "Pip: Sleeping Pearl × Buttercup, 1",
  ]
  expect plants_in(garden.book) == [
    "Sleeping Pearl 1",
    "Moonshine 1",
    "Miller’s Gold 1, no ear",
    "Buttercup 1, no ear",
    "Poppy 2",
  ]

  begun = garden.book
  pop_every_ear(edit garden)
  expect json.decode<Garden>(json.encode(garden)).book == begun
}

test "an older kernel is linked by its own ear, and never by another with the same parents" {
  var garden = Garden(5)
  for _ in 0..3 {
    expect garden.sow_packet(:moonshine)
    garden.harvest()
    expect garden.pick(garden.rack[0].id, 0) is not none
  }

  garden.pop_ear(garden.rack[1].id)
  expect parents_in(json.decode<Garden>(without_book(garden)).book) == [
    "Poppy: Moonshine × Moonshine, 1",
    "Barbara: Moonshine × Moonshine, unlinked",
    "Pip: Moonshine × Moonshine, 3",
  ]
}

test "an older kernel that's only named as a father is in the book once" {
  var garden = after_poppys_summer()
  garden.pop_ear(garden.rack[0].id)
  begun = json.decode<Garden>(without_book(garden)).book
  expect parents_in(begun)
    == ["Poppy: not recorded", "Barbara: Poppy × Poppy, unlinked", "Pip: Moonshine × Poppy, 2"]
  expect plants_in(begun)[4..] == ["Moonshine 2", "Poppy 2, no ear"]
}
