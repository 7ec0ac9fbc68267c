import ../helpers/gardens { after_test_cross, without_book }

test "a test cross gives the carrier away, and speckles about half of its kernels" {
  luck = u32(each(0..6))
  cross = after_test_cross(luck).rack[0].cross
  for father, pollen in cross.pollen {
    own = cross.kernels().filter(kernel => kernel.father == father)
    speckled = own.count(kernel => not kernel.skin().jumps.is_empty())
    if Str(pollen.father.name) == packets.carrier(luck).title {
      expect own.size / 3 < speckled < own.size * 2 / 3
    } else {
      expect speckled == 0 and own.size > 60
    }
  }
}

test "a harvest clears the bed and ends the summer, and a second one does nothing" {
  var garden = after_test_cross(1)
  garden.harvest()
  expect garden.summer == 2 and garden.bed.plant_count() == 0
  expect garden.rack.map(ear => ear.was_bagged) == [true, false, false, false]
  expect garden.sow_packet(:moonshine)
  garden.harvest()
  expect garden.rack.map(ear => ear.summer) == [2, 1, 1, 1, 1]
  expect Set.of(garden.rack.map(ear => ear.id)).size == 5
  expect Set.of(garden.rack.map(ear => ear.cross.seed)).size == 5
}

test "plants from one packet get different names" {
  var garden = Garden(0)
  for _ in 0..3 { expect garden.sow_packet(:moonshine) }
  garden.bed.pull_up(1)
  expect garden.sow_packet(:moonshine)
  expect garden.crop().map(ear => ear.cross.mother.name)
    == ["Moonshine", "Moonshine 2", "Moonshine 3"]
}

test "a garden reads back as it was saved" {
  var garden = after_test_cross(7)
  expect garden.sow_packet(:buttercup)
  garden.bed.dust(0, 0)
  expect json.decode<Garden>(json.encode(garden)) == garden
}

test "a saved kernel is picked once, planted once, and used up by the harvest" {
  var garden = after_test_cross(1)
  ear = copy garden.rack[0]
  expect garden.pick(ear.id, 5) == "Poppy" and garden.pick(ear.id, 5) is none
  expect garden.pick(ear.id, 6) == "Barbara" and garden.pick(999, 7) is none
  expect garden.sow_saved("Poppy") and not garden.sow_saved("Poppy")
  garden.bed.pull_up(0)
  expect garden.sow_saved("Poppy")
  garden.harvest()
  expect ear.cross.kernel_at(5)?.genes == garden.rack[0].cross.mother.genes
  expect garden.tin.map(saved => saved.name) == ["Barbara"]
  expect not garden.sow_saved("Poppy")
}

test "each kernel is popped at most once, and never once it's planted" {
  var garden = after_test_cross(1)
  id = garden.rack[0].id
  expect garden.pick(id, 0) == "Poppy" and garden.pick(id, 1) == "Barbara"
  expect garden.sow_saved("Poppy")
  for _ in 0..2 {
    garden.pop_ear(id)
    garden.pop_saved("Poppy")
    garden.pop_saved("Barbara")
  }

  expect garden.popped_count == 279 and garden.rack.size == 3
  expect garden.tin.map(saved => saved.name) == ["Poppy"]
}

test "any kernel in the tin grows into a plant with its own genes" {
  var garden = after_test_cross(1)
  ear = copy garden.rack[0]
  places: List<Place> = [0, 1, 4]
  genes = places.map(place => ear.cross.kernels()[place].genes)
  expect Set.of(genes).size == 3
  saved = places.map(place => garden.pick(ear.id, place) else panic("it's on the ear"))
  chosen = each(0..3)
  expect garden.sow_saved(saved[chosen])
  expect garden.bed.plots[0]?.parent == Parent { name: saved[chosen], genes: genes[chosen] }
}

// With only a few plots, ears and places to choose from, steps often meet at the same one.
type Few = Int where 0 <= it < 3

type Step =
  | sow_packet(Packet)
  | sow_saved(Few)
  | bag(Few)
  | dust(Few, Few)
  | pull_up(Few)
  | harvest
  | pick(ear: Few, place: Few)
  | pop_ear(Few)
  | pop_saved(Few)
  | rename(kernel: Few, name: Few)

type Steps = List<Step> where it.size <= 30

fn take_step(edit garden: Garden, step: Step) {
  ids = garden.rack.map(ear => ear.id)
  saved = garden.tin.map(it => it.name)
  match step {
    :sow_packet(packet) => _ = garden.sow_packet(packet)
    :sow_saved(i) => _ = garden.sow_saved(saved.get(i) else "Nobody")
    :bag(plot) => garden.bed.set_bagged(plot, true)
    :dust(from, to) => garden.bed.dust(from, to)
    :pull_up(plot) => garden.bed.pull_up(plot)
    :harvest => garden.harvest()
    :pick(i, place) => _ = garden.pick(ids.get(i) else 0, place)
    :pop_ear(i) => garden.pop_ear(ids.get(i) else 0)
    :pop_saved(i) => garden.pop_saved(saved.get(i) else "Nobody")
    :rename(i, name) =>
      _ = garden.rename(saved.get(i) else "Nobody", ["Poppy", "barbara", "Moonshine Baby"][name])
  }
}

fn kernels_accounted_for(garden: Garden) -> Int {
  garden.rack.sum(ear => ear.leftovers().size) + garden.tin.size + garden.popped_count
}

test "whatever a gardener does, every kernel is accounted for and the garden reads back" (
  steps: Steps,
) {
  set_time_limit(120s)
  var garden = Garden(1), expected = 280
  expect garden.sow_packet(:moonshine)
  garden.harvest()
  expect garden.pick(garden.rack[0].id, 0) is not none
  for step in steps {
    plants = garden.bed.plots.filter_map(plot => plot)
    if step == :harvest {
      expected += 280 * plants.count(plant => not plant.is_bagged or not plant.dusted_by.is_empty())
      expected -= plants.count(
        plant => Packet.all.all(it => not Str(plant.parent.name).starts_with(it.title))
      )
    }

    take_step(edit garden, step)
    growing = garden.bed.plots.filter_map(plot => plot?.parent.name)
    expect Set.of(growing).size == growing.size
    expect kernels_accounted_for(garden) == expected
    expect json.try_decode<Garden>(json.encode(garden)) == garden
  }
}

test "a saved garden in which two ears or two kernels could be confused isn't read" {
  var garden = after_test_cross(1)
  expect garden.pick(6, 0) == "Poppy" and garden.pick(6, 1) == "Barbara"
  text = each(json.encode(garden), without_book(garden))
  (right, wrong) = each((`"id":7`, `"id":6`), (`"id":7`, `"id":0`), ("Barbara", "Poppy"))
  expect json.try_decode<Garden>(text) == garden
  expect json.try_decode<Garden>(text.replace(right, wrong)) is none
}

test "however its kernels are renamed, a garden grows the same, and no two share a name" (
  steps: Steps,
) {
  set_time_limit(120s)
  var garden = Garden(1)
  expect garden.sow_packet(:moonshine)
  garden.harvest()
  expect garden.pick(garden.rack[0].id, 0) is not none
  var twin = copy garden
  for step in steps {
    take_step(edit garden, step)
    if step is not :rename(_, _) { take_step(edit twin, step) }
    called =
      garden.book.kernels.map(it => garden.nicknames.name_of(it.name).as_typed().lower_ascii())
    expect Set.of(called).size == called.size
  }

  expect garden.tin.map(saved => saved.kernel) == twin.tin.map(saved => saved.kernel)
  expect garden.rack.map(ear => ear.cross.kernels()) == twin.rack.map(ear => ear.cross.kernels())
}
