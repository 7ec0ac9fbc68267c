import ../helpers { after_test_cross }
import ./garden { Garden }

test "a harvest writes down each plant with its tally, and pulling one up writes nothing" {
  var garden = Garden(5)
  expect garden.sow_packet(:moonshine)
  garden.bed.pull_up(0)
  garden.harvest()
  expect garden.book == Book()

  plants = after_test_cross(5).book.plants
  expect plants.map(plant => "{plant.name} {plant.summer}")
    == ["Sleeping Pearl 1", "Miller’s Gold 1", "Moonshine 1", "Buttercup 1"]
  rows = (plants[0].ear else panic("it's recorded")).tally
  expect rows.map(
    it => "{it.name} {it.kernels} {it.plain} {it.freckled} {it.streaked} {it.patched}"
  ) == ["Miller’s Gold 95 40 0 21 34", "Moonshine 81 81 0 0 0", "Buttercup 104 104 0 0 0"]
}

test "a kernel's parents are those of its own ear's summer, and popping loses neither" {
  var garden = after_test_cross(5)
  expect garden.sow_packet(:moonshine)
  garden.harvest()
  expect garden.pick(8, 2) == "Poppy"
  birth = garden.book.kernels[0].birth else panic("it's recorded")
  expect (birth.mother, birth.father) == ("Moonshine", "Buttercup") and birth.summer == 1

  before = garden.book
  for id in garden.rack.map(ear => ear.id) { garden.pop_ear(id) }
  garden.pop_saved("Poppy")
  expect garden.tin.is_empty() and garden.book == before
}
