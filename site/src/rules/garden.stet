// Everything that's saved between visits, and the steps that take it from summer to summer.
import json { Json }
import ./bed { Bed, Plot, plot_count }
import ./dice { Seed }
import ./ear { Cross, Parent }
import ./packets { Packet }

pub data Ear { key id: Int, summer: Int, cross: Cross, was_bagged: Bool }
pub Ear is Json

// `luck` decides all that's left to chance. The rack has the newest summer's ears first.
pub type Garden {
  pub readonly luck: Seed,
  pub readonly summer: Int = 1,
  pub bed: Bed = Bed(),
  pub readonly rack: List<Ear> = [],
}

pub Garden is Json

pub fn Garden.new(luck: Seed) -> Garden { Garden { luck } }

pub fn Garden.is_growing(self, name: Str) -> Bool {
  @bed.plots.any(plot => plot is some(plant) and plant.parent.name == name)
}

// A second plant from one packet is numbered, so that a kernel's father can be told by name.
pub fn Garden.sow_packet(edit self, packet: Packet) -> Bool {
  var name: Text = packet.title, number = 1
  while @is_growing(name) {
    number += 1
    name = "{packet.title} {number}"
  }

  @bed.sow(Parent { name, genes: packet.genes(@luck) })
}

fn Garden.ear_from(self, plot: Plot) -> Ear? {
  id = @summer * plot_count + plot
  cross = try @bed.cross_at(plot, dice.branch(@luck, id))
  Ear { id, summer: @summer, cross, was_bagged: (try @bed.plots[plot]).is_bagged }
}

// The ears that the bed would give now.
pub fn Garden.crop(self) -> List<Ear> {
  var ears = List<Ear>()
  for plot in 0..plot_count {
    if @ear_from(plot) is some(ear) { ears.push(ear) }
  }

  ears
}

// Ends the summer, unless nothing is growing.
pub fn Garden.harvest(edit self) {
  claim @rack == old @crop() + old @rack

  ears = @crop()
  if ears.is_empty() { return }
  @rack = ears + @rack
  @bed = Bed()
  @summer += 1
}

pub fn Garden.ear(self, id: Int) -> read Ear? { @rack.first_where(ear => ear.id == id) }
