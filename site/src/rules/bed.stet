// The bed of six plots, and where each ear's pollen comes from. The gardener carries pollen by
// hand, and then the wind brings some from every tassel to each ear that isn't bagged.
import json { Json }
import ./dice { Seed }
import ./ear { Cross, Parent, Pollen, Share }

pub const plot_count = 6

const carried_share = 8
const nearest_wind_share = 3

pub type Plot = Int where 0 <= it < plot_count

// `dusted_by` has the plots whose pollen was carried to this plant's ear.
pub data Plant { parent: Parent, is_bagged: Bool = false, dusted_by: List<Plot> = [] }
pub Plant is Json

pub type Bed { pub readonly plots: List<Plant?> }
  claim @plots.size == plot_count
  // No ear has pollen from a plant that has been pulled up, so a new plant can't be taken for it.
  claim every plot in @plots {
    if plot is some(plant) {
      every from in plant.dusted_by { @plots[from] is not none }
    }
  }
  // Tending never swaps one plant for another, which the stud book's findings rest on.
  claim every method except [sow] {
    every plot: Plot {
      @plots[plot] is none or @plots[plot]?.parent == (old @plots[plot])?.parent
    }
  }

pub Bed is Json

pub fn Bed.new() -> Bed {
  claim every plot in result.plots { plot is none }

  Bed { plots: List.filled(plot_count, none) }
}

pub fn Bed.plant_count(self) -> Int { @plots.count(plot => plot is not none) }

pub fn Bed.free_plot(self) -> Plot? {
  claim if result is some(plot) { @plots[plot] is none } else { not @plots.has(none) }

  @plots.find_where(plot => plot is none)
}

// Whether the two beds are alike in every plot but this one.
spec fn only_differ_at(before: Bed, after: Bed, plot: Int) -> Bool {
  every other in 0..plot_count { other == plot or after.plots[other] == before.plots[other] }
}

// Whether a plot that was empty now has this plant, with no bag and no pollen, and that's all.
pub spec fn was_sown(before: Bed, after: Bed, parent: Parent) -> Bool {
  before.free_plot() is some(plot)
    and after.plots[plot] == Plant { parent, is_bagged: false, dusted_by: [] }
    and only_differ_at(before, after, plot)
}

// Returns false if the bed is full.
pub fn Bed.sow(edit self, parent: Parent) -> Bool {
  claim result == (old @plots).has(none)
  claim if result { was_sown(old self, self, parent) } else { identical(self, old self) }

  plot = @free_plot() else return false
  @plots[plot] = Plant { parent }
  true
}

pub fn Bed.pull_up(edit self, plot: Plot) {
  claim @plots[plot] is none

  // The other plants lose its pollen, and nothing else.
  claim every other in 0..plot_count {
    other == plot or only_lost_pollen(old @plots[other], @plots[other], plot)
  }

  @plots = List.filled_by(plot_count, other => {
    if other == plot { none } else { @plots[other].map(plant => plant.without_pollen(plot)) }
  })
}

// Whether a plot is as it was, except that its ear has no pollen that was carried from `lost`.
spec fn only_lost_pollen(before: Plant?, after: Plant?, lost: Plot) -> Bool {
  was = before else return after is none
  after is some(now)
    and now.parent == was.parent
    and now.is_bagged == was.is_bagged
    and (every from: Plot {
      now.dusted_by.has(from) == (from != lost and was.dusted_by.has(from))
    })
}

fn Plant.without_pollen(self, from: Plot) -> Plant {
  Plant { ..self, dusted_by: @dusted_by.filter(other => other != from) }
}

pub fn Bed.set_bagged(edit self, plot: Plot, is_bagged: Bool) {
  claim only_differ_at(old self, self, plot)
  claim @plots[plot] == (old @plots[plot]).map(plant => Plant { ..plant, is_bagged })

  if edit @plots[plot] is some(plant) { plant.is_bagged = is_bagged }
}

pub fn Bed.dust(edit self, from: Plot, to: Plot) {
  claim only_differ_at(old self, self, to)

  // The ear gains that pollen, once however often it's carried, and keeps its bag and the rest.
  claim if old @plots[from] is not none
      and old @plots[to] is some(was)
      and not was.dusted_by.has(from) {
    @plots[to] == Plant { ..was, dusted_by: was.dusted_by + [from] }
  } else {
    identical(self, old self)
  }

  if @plots[from] is none { return }
  if edit @plots[to] is some(plant) and not plant.dusted_by.has(from) { plant.dusted_by.push(from) }
}

pub fn Bed.brush_off(edit self, from: Plot, to: Plot) {
  claim only_differ_at(old self, self, to)
  claim only_lost_pollen(old @plots[to], @plots[to], from)

  if @plots[to] is some(plant) { @plots[to] = plant.without_pollen(from) }
}

// Returns none if none of that plot's pollen reaches this plant.
fn Plant.share_from(self, from: Plot, here: Plot) -> Share? {
  carried = if @dusted_by.has(from) { carried_share } else { 0 }
  windblown = if @is_bagged { 0 } else { max(1, nearest_wind_share - (from - here).abs() / 2) }
  Share.of(carried + windblown)
}

// What the ear in this plot will be, once the wind has blown.
pub fn Bed.cross_at(self, plot: Plot, seed: Seed) -> Cross? {
  claim (result is none) == (@plots[plot] is none)
  claim if result is some(cross) and @plots[plot] is some(mother) {
    cross.mother == mother.parent
      and cross.seed == seed
      // A bag keeps out all pollen but what was carried to it.
      and (every pollen in cross.pollen {
        any from in 0..plot_count {
          @plots[from]?.parent == pollen.father
            and (not mother.is_bagged or mother.dusted_by.has(from))
        }
      })
      // No pollen that was carried is lost.
      and (every from in mother.dusted_by {
        any pollen in cross.pollen { @plots[from]?.parent == pollen.father }
      })
  }

  // The wind brings every plant's pollen to an ear that has no bag, so that ear is never bare.
  claim if result is some(cross) and @plots[plot] is some(mother) and not mother.is_bagged {
    cross.pollen.map(pollen => pollen.father) == @plots.filter_map(it => it?.parent)
  }

  mother = try @plots[plot]
  var pollen = List<Pollen>()
  for from in 0..plot_count {
    invariant every carried in mother.dusted_by {
      carried >= from or (any grains in pollen { @plots[carried]?.parent == grains.father })
    }

    father = @plots[from] else continue
    share = mother.share_from(from, plot) else continue
    pollen.push(Pollen { father: father.parent, share })
  }

  Cross { mother: mother.parent, pollen, seed }
}
