// Sowing the bed, and harvesting it.
part of garden

// A second plant from one packet is numbered, so that a kernel's father can be told by name.
pub fn Garden.sow_packet(edit self, packet: Packet) -> Bool {
  claim stays_true(old self, self)
  claim result == (old @bed.plots).has(none)
  claim if not result { identical(self, old self) }
  claim identical(self, Garden { ..old self, bed: @bed })

  // The new plant has that packet's genes, and a name that no other plant has.
  claim if result and old @bed.free_plot() is some(plot) {
    @bed.plots[plot] is some(plant)
      and not (old self).is_growing(plant.parent.name)
      and was_sown(old @bed, @bed, Parent { name: plant.parent.name, genes: packet.genes(@luck) })
  }

  // Nor is it taken for a kernel in the tin, which the harvest would then use up.
  claim every saved in @tin { @is_growing(saved.name) == (old self).is_growing(saved.name) }

  var name = GivenName(packet.title), number = 1
  while @is_growing(name) {
    invariant names.number_of(name) is none
    invariant packets.of_plant(name) == packet

    number += 1
    name = GivenName("{packet.title} {number}")
  }

  @bed.sow(Parent { name, genes: packet.genes(@luck) })
}

// One kernel only makes one plant.
pub fn Garden.sow_saved(edit self, name: GivenName) -> Bool {
  claim stays_true(old self, self)
  claim result
    == (@tin.any(saved => saved.name == name)
      and not old @is_growing(name)
      and (old @bed.plots).has(none))
  claim if not result { identical(self, old self) }
  claim identical(self, Garden { ..old self, bed: @bed })

  // The new plant has the genes of the very kernel that was chosen.
  claim if result {
    any saved in @tin {
      saved.name == name and was_sown(old @bed, @bed, Parent { name, genes: saved.kernel.genes })
    }
  }

  saved = @tin.first_where(it => it.name == name) else return false
  not @is_growing(name) and @bed.sow(Parent { name, genes: saved.kernel.genes })
}

fn Garden.ear_from(self, plot: Plot) -> Ear? {
  claim if result is some(ear) { @bears(plot, ear) } else { @bed.plots[plot] is none }

  id = @summer * plot_count + plot
  cross = try @bed.cross_at(plot, dice.branch(@luck, id))
  Ear { id, summer: @summer, cross, was_bagged: (try @bed.plots[plot]).is_bagged }
}

// Whether this is the whole ear of the plant that's in this plot now.
spec fn Garden.bears(self, plot: Plot, ear: Ear) -> Bool {
  @bed.plots[plot] is some(plant)
    and @bed.cross_at(plot, ear.cross.seed) == ear.cross
    and ear.was_bagged == plant.is_bagged
    and ear.summer == @summer
    and ear.id == @summer * plot_count + plot
    and ear.picked.is_empty()
}

// The ears that the bed would give now.
pub fn Garden.crop(self) -> List<Ear> {
  claim result.size == @bed.plant_count()
  claim every ear in result {
    any plot in 0..plot_count { @bears(plot, ear) }
  }

  // Each plant gives one of them, and no plant gives two, since an ear's id names its plot.
  claim every plot in 0..plot_count {
    @bed.plots[plot] is none or (any ear in result { @bears(plot, ear) })
  }

  claim every later in 0..result.size {
    every earlier in 0..later { result[earlier].id < result[later].id }
  }

  var ears = List<Ear>()
  for plot in 0..plot_count {
    if @ear_from(plot) is some(ear) { ears.push(ear) }
  }

  ears
}

// Ends the summer, unless nothing is growing.
pub fn Garden.harvest(edit self) {
  claim stays_true(old self, self)
  claim @rack == old @crop() + old @rack

  // Just the kernels that have borne ears are used up, and no bag or pollen is left for next
  // summer.
  claim @tin == (old @tin).filter(saved => not (old self).is_growing(saved.name))
  claim every plot in @bed.plots { plot is none }
  claim @summer == old @summer + (if old @bed.plant_count() == 0 { 0 } else { 1 })

  // No ribbon is taken back, and the activator stays in its packet.
  claim (old @awards).is_prefix_of(@awards)
  claim @luck == old @luck
    and @nicknames == old @nicknames
    and @saved_count == old @saved_count
    and @popped_count == old @popped_count

  // Each new ribbon is one that hadn't been won, and goes to a kernel of this crop.
  claim every award in @awards[old @awards.size..] {
    not ribbons.has(old @awards, award.ribbon) and ribbons.is_from(old @crop(), award)
  }

  // Each plant goes in the book, with its ear's tally.
  claim @book.plants == old @book.plants + (old @crop()).map(book.plant_of)
  claim @book.kernels == old @book.kernels

  ears = @crop()
  if ears.is_empty() { return }
  proof truth.a_crops_tallies_are_true(ears)
  @book.add_harvest(ears)
  @awards = @awards + ribbons.judge(ears, @awards)
  @tin = @tin.filter(saved => not @is_growing(saved.name))
  @rack = ears + @rack
  @bed = Bed()
  @summer += 1
}
