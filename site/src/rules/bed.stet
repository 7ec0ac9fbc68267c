// The bed of six plots, and where each ear's pollen comes from. The gardener carries pollen by
// hand, and then the wind brings some from every tassel to each ear that isn't bagged.
import json { Json }
import ./dice { Seed }
import ./ear { Cross, Parent, Pollen, Share }

pub const plot_count = 6

const carried_share = 8
const nearest_wind_share = 3

pub type Plot = Int where 0 <= it < plot_count

// `dusted_by` has the plots whose pollen was carried to this plant's ear.
pub data Plant { parent: Parent, is_bagged: Bool = false, dusted_by: List<Plot> = [] }
pub Plant is Json

pub type Bed { pub readonly plots: List<Plant?> }
  claim @plots.size == plot_count
  // No ear has pollen from a plant that has been pulled up, so a new plant can't be taken for it.
  claim every plot in @plots {
    if plot is some(plant) {
      every from in plant.dusted_by { @plots[from] is not none }
    }
  }

pub Bed is Json

pub fn Bed.new() -> Bed {
  claim every plot in result.plots { plot is none }

  Bed { plots: List.filled(plot_count, none) }
}

pub fn Bed.plant_count(self) -> Int { @plots.count(plot => plot is not none) }

pub fn Bed.free_plot(self) -> Plot? { @plots.find_where(plot => plot is none) }

// Returns false if the bed is full.
pub fn Bed.sow(edit self, parent: Parent) -> Bool {
  plot = @free_plot() else return false
  @plots[plot] = Plant { parent }
  true
}

pub fn Bed.pull_up(edit self, plot: Plot) {
  claim @plots[plot] is none

  @plots = List.filled_by(plot_count, other => {
    if other == plot { none } else { @plots[other].map(plant => plant.without_pollen(plot)) }
  })
}

fn Plant.without_pollen(self, from: Plot) -> Plant {
  Plant { ..self, dusted_by: @dusted_by.filter(other => other != from) }
}

pub fn Bed.set_bagged(edit self, plot: Plot, is_bagged: Bool) {
  if edit @plots[plot] is some(plant) { plant.is_bagged = is_bagged }
}

pub fn Bed.dust(edit self, from: Plot, to: Plot) {
  if @plots[from] is none { return }
  if edit @plots[to] is some(plant) and not plant.dusted_by.has(from) { plant.dusted_by.push(from) }
}

pub fn Bed.brush_off(edit self, from: Plot, to: Plot) {
  if @plots[to] is some(plant) { @plots[to] = plant.without_pollen(from) }
}

// Returns none if none of that plot's pollen reaches this plant.
fn Plant.share_from(self, from: Plot, here: Plot) -> Share? {
  carried = if @dusted_by.has(from) { carried_share } else { 0 }
  windblown = if @is_bagged { 0 } else { max(1, nearest_wind_share - (from - here).abs() / 2) }
  Share.of(carried + windblown)
}

// What the ear in this plot will be, once the wind has blown.
pub fn Bed.cross_at(self, plot: Plot, seed: Seed) -> Cross? {
  claim (result is none) == (@plots[plot] is none)
  claim if result is some(cross) and @plots[plot] is some(mother) {
    cross.mother == mother.parent
      // A bag keeps out all pollen but what was carried to it.
      and (every pollen in cross.pollen {
        any from in 0..plot_count {
          @plots[from]?.parent == pollen.father
            and (not mother.is_bagged or mother.dusted_by.has(from))
        }
      })
      // No pollen that was carried is lost.
      and (every from in mother.dusted_by {
        any pollen in cross.pollen { @plots[from]?.parent == pollen.father }
      })
  }

  mother = try @plots[plot]
  var pollen = List<Pollen>()
  for from in 0..plot_count {
    father = @plots[from] else continue
    share = mother.share_from(from, plot) else continue
    pollen.push(Pollen { father: father.parent, share })
  }

  Cross { mother: mother.parent, pollen, seed }
}
