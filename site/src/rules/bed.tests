import ./genes { Gamete, true_breeding }
import ./names { GivenName }

fn named(name: GivenName) -> Parent { Parent { name, genes: true_breeding(Gamete {}) } }

fn bed_of(names: [GivenName]) -> Bed {
  var bed = Bed()
  for name in names { expect bed.sow(named(name)) }
  bed
}

fn pollen_on(bed: Bed, plot: Plot) -> List<Text> {
  cross = bed.cross_at(plot, 0) else panic("the plot has a plant")
  cross.pollen.map(pollen => "{pollen.father.name} {pollen.share}")
}

test "the wind brings pollen from every plant, and most from the nearest" {
  var bed = bed_of(["A", "B", "C", "D", "E", "F"])
  expect pollen_on(bed, 0) == ["A 3", "B 3", "C 2", "D 2", "E 1", "F 1"]
  bed.dust(5, 0)
  expect pollen_on(bed, 0) == ["A 3", "B 3", "C 2", "D 2", "E 1", "F 9"]
  expect not bed.sow(named("G"))
}

test "a bagged ear gets only what's carried to it, and carrying twice adds nothing" {
  var bed = bed_of(["A", "B", "C"])
  bed.set_bagged(1, true)
  expect pollen_on(bed, 1).is_empty()
  for from in [2, 1, 2, 4] { bed.dust(from, 1) }
  expect pollen_on(bed, 1) == ["B 8", "C 8"]
  bed.brush_off(1, 1)
  expect pollen_on(bed, 1) == ["C 8"]
}

test "a new plant isn't taken for the one that was pulled from its plot" {
  var bed = bed_of(["A", "B", "C"])
  bed.set_bagged(0, true)
  bed.dust(1, 0)
  bed.dust(2, 0)
  bed.pull_up(1)
  expect bed.sow(named("D")) and bed.plots[1]?.parent == named("D")
  expect pollen_on(bed, 0) == ["C 8"]
}
