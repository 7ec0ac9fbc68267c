// Everything that's saved between visits, and the steps that take it from summer to summer.
import json { Json }
import unicode
import ./bed { Bed, Plot, plot_count, was_sown }
import ./book { Birth, Book, KernelRecord }
import ./dice { Seed }
import ./ear { Cross, Ear, Kernel, Parent, Place }
import ./names { GivenName, Name }
import ./nicknames { Nicknames, Refusal, key_of }
import ./packets { Packet }
import ./ribbons { Award }
import ./truth { stays_true }

// A kernel in the tin. It stays there while it's growing, so that it can be pulled up again.
pub data Saved { key name: GivenName, kernel: Kernel, mother: GivenName, father: GivenName }
pub Saved is Json

// `luck` decides all that's left to chance. The rack has the newest summer's ears first.
// `saved_count` is how many of the page's names have been given out or passed over.
pub type Garden {
  pub readonly luck: Seed,
  pub readonly summer: Int = 1,
  pub bed: Bed = Bed(),
  pub readonly rack: List<Ear> = [],
  pub readonly tin: List<Saved> = [],
  pub readonly saved_count: Size = 0,
  pub readonly popped_count: Int = 0,
  pub readonly awards: List<Award> = [],
  pub readonly book: Book = Book(),
  pub readonly nicknames: Nicknames = Nicknames(),
}
  // Whatever a gardener does, no pedigree or tally in the book is changed or lost.
  claim every method { @book.keeps(old @book) }
  // Ears are picked and popped by id, so no two share one, and none has the 0 of Gran's ear.
  // allow(slow-guard): a summer adds at most six ears, and each costs far more to paint.
  claim every later in 0..@rack.size {
    every earlier in 0..later { @rack[earlier].id != @rack[later].id }
  }
  claim @summer >= 1
  claim every ear in @rack { 0 < ear.id < @summer * plot_count }
  // Saved kernels are planted and popped by name, so no two share one.
  // allow(slow-guard): kernels are saved one click at a time, and each costs far more to paint.
  claim every later in 0..@tin.size {
    every earlier in 0..later { @tin[earlier].name != @tin[later].name }
  }
  claim every saved in @tin {
    names.number_of(saved.name) is some(number) and number < @saved_count
  }
  // No packet's plant has a nickname, and nor has a kernel that's still to be saved.
  claim every given, _ in @nicknames.chosen { was_given_out(given, @saved_count) }
  // A nickname is no other kernel's nickname, nor the given name of one that still goes by that.
  // allow(slow-guard): kernels are renamed by hand, one at a time.
  claim every given, name in @nicknames.chosen {
    every other, others_name in @nicknames.chosen { name != others_name or given == other }
  }
  // allow(slow-guard): kernels are renamed by hand, one at a time.
  claim every _, name in @nicknames.chosen {
    @nicknames.chosen.has(GivenName(Str(name)))
      or (every record in @book.kernels { Str(record.name) != Str(name) })
  }

fn was_given_out(name: GivenName, saved_count: Size) -> Bool {
  names.number_of(name) is some(number) and number < saved_count
}

pub Garden is Json {
  is_saved = true
  version = 2

  fn upgrade(take old: GardenV1) -> Garden {
    begun = book.begin(old.rack, old.tin, old.summer)
    GardenV1 { luck, summer, bed, rack, tin, saved_count, popped_count, awards } = take old
    Garden { luck, summer, bed, rack, tin, saved_count, popped_count, awards, book: begun }
  }
}

// A garden as it was saved before there was a stud book.
type GardenV1 {
  luck: Seed,
  summer: Int = 1,
  bed: Bed = Bed(),
  rack: List<Ear> = [],
  tin: List<Saved> = [],
  saved_count: Size = 0,
  popped_count: Int = 0,
  awards: List<Award> = [],
}
  // allow(slow-guard): it's read once, and each ear costs far more to tally.
  claim every later in 0..@rack.size {
    every earlier in 0..later { @rack[earlier].id != @rack[later].id }
  }
  claim @summer >= 1
  claim every ear in @rack { 0 < ear.id < @summer * plot_count }
  // allow(slow-guard): kernels are saved one click at a time, and each costs far more to paint.
  claim every later in 0..@tin.size {
    every earlier in 0..later { @tin[earlier].name != @tin[later].name }
  }
  claim every saved in @tin {
    names.number_of(saved.name) is some(number) and number < @saved_count
  }

pub GardenV1 is Json

pub fn Garden.new(luck: Seed) -> Garden { Garden { luck } }

pub fn Garden.is_growing(self, name: GivenName) -> Bool {
  // The claims about planting, popping and harvesting a saved kernel all rest on this.
  claim result == (any plot: Plot { @bed.plots[plot]?.parent.name == name })

  @bed.plots.any(plot => plot is some(plant) and plant.parent.name == name)
}

pub fn Garden.has_plant_from(self, packet: Packet) -> Bool {
  @bed.plots.any(plot => plot is some(plant) and Str(plant.parent.name).starts_with(packet.title))
}

// A second plant from one packet is numbered, so that a kernel's father can be told by name.
pub fn Garden.sow_packet(edit self, packet: Packet) -> Bool {
  claim stays_true(old self, self)
  claim result == (old @bed.plots).has(none)
  claim if not result { identical(self, old self) }
  claim identical(self, Garden { ..old self, bed: @bed })

  // The new plant has that packet's genes, and a name that no other plant has.
  claim if result and old @bed.free_plot() is some(plot) {
    @bed.plots[plot] is some(plant)
      and not (old self).is_growing(plant.parent.name)
      and was_sown(old @bed, @bed, Parent { name: plant.parent.name, genes: packet.genes(@luck) })
  }

  // Nor is it taken for a kernel in the tin, which the harvest would then use up.
  claim every saved in @tin { @is_growing(saved.name) == (old self).is_growing(saved.name) }

  var name = GivenName(packet.title), number = 1
  while @is_growing(name) {
    invariant names.number_of(name) is none
    invariant packets.of_plant(name) == packet

    number += 1
    name = GivenName("{packet.title} {number}")
  }

  @bed.sow(Parent { name, genes: packet.genes(@luck) })
}

// One kernel only makes one plant.
pub fn Garden.sow_saved(edit self, name: GivenName) -> Bool {
  claim stays_true(old self, self)
  claim if old @is_growing(name) { not result and identical(self, old self) }
  claim result
    == (@tin.any(saved => saved.name == name)
      and not old @is_growing(name)
      and (old @bed.plots).has(none))
  claim if not result { identical(self, old self) }
  claim identical(self, Garden { ..old self, bed: @bed })

  // The new plant has the genes of the very kernel that was chosen.
  claim if result {
    any saved in @tin {
      saved.name == name and was_sown(old @bed, @bed, Parent { name, genes: saved.kernel.genes })
    }
  }

  saved = @tin.first_where(it => it.name == name) else return false
  not @is_growing(name) and @bed.sow(Parent { name, genes: saved.kernel.genes })
}

fn Garden.ear_from(self, plot: Plot) -> Ear? {
  claim if result is some(ear) { @bears(plot, ear) } else { @bed.plots[plot] is none }

  id = @summer * plot_count + plot
  cross = try @bed.cross_at(plot, dice.branch(@luck, id))
  Ear { id, summer: @summer, cross, was_bagged: (try @bed.plots[plot]).is_bagged }
}

// Whether this is the whole ear of the plant that's in this plot now.
spec fn Garden.bears(self, plot: Plot, ear: Ear) -> Bool {
  @bed.plots[plot] is some(plant)
    and @bed.cross_at(plot, ear.cross.seed) == ear.cross
    and ear.was_bagged == plant.is_bagged
    and ear.summer == @summer
    and ear.id == @summer * plot_count + plot
    and ear.picked.is_empty()
}

// The ears that the bed would give now.
pub fn Garden.crop(self) -> List<Ear> {
  claim result.size == @bed.plant_count()
  claim every ear in result {
    any plot in 0..plot_count { @bears(plot, ear) }
  }

  // Each plant gives one of them, and no plant gives two, since an ear's id names its plot.
  claim every plot in 0..plot_count {
    @bed.plots[plot] is none or (any ear in result { @bears(plot, ear) })
  }

  claim every later in 0..result.size {
    every earlier in 0..later { result[earlier].id < result[later].id }
  }

  var ears = List<Ear>()
  for plot in 0..plot_count {
    if @ear_from(plot) is some(ear) { ears.push(ear) }
  }

  ears
}

// Ends the summer, unless nothing is growing.
pub fn Garden.harvest(edit self) {
  claim stays_true(old self, self)
  claim @rack == old @crop() + old @rack
  claim every saved in old @tin { (old self).is_growing(saved.name) or @tin.has(saved) }

  // A kernel that has borne its ear is used up, and no bag or pollen is left for next summer.
  claim @tin == (old @tin).filter(saved => not (old self).is_growing(saved.name))
  claim every plot in @bed.plots { plot is none }
  claim @summer == old @summer + (if old @bed.plant_count() == 0 { 0 } else { 1 })

  // No ribbon is taken back, and the activator stays in its packet.
  claim (old @awards).is_prefix_of(@awards)
  claim @luck == old @luck
    and @nicknames == old @nicknames
    and @saved_count == old @saved_count
    and @popped_count == old @popped_count

  // Each new ribbon is one that hadn't been won, and goes to a kernel of this crop.
  claim every award in @awards[old @awards.size..] {
    not ribbons.has(old @awards, award.ribbon) and ribbons.is_from(old @crop(), award)
  }

  // Each plant goes in the book, with its ear's tally.
  claim @book.plants == old @book.plants + (old @crop()).map(book.plant_of)
  claim @book.kernels == old @book.kernels

  ears = @crop()
  if ears.is_empty() { return }
  proof truth.a_crops_tallies_are_true(ears)
  @book.add_harvest(ears)
  @awards = @awards + ribbons.judge(ears, @awards)
  @tin = @tin.filter(saved => not @is_growing(saved.name))
  @rack = ears + @rack
  @bed = Bed()
  @summer += 1
}

pub fn Garden.ear(self, id: Int) -> read Ear? { @rack.first_where(ear => ear.id == id) }

// Moves a kernel from an ear to the tin, and returns its name. Returns none if it isn't there.
pub fn Garden.pick(edit self, ear_id: Int, place: Place) -> GivenName? {
  claim stays_true(old self, self)
  spec source = old @ear(ear_id)
  claim (result is not none)
    == (source is some(ear) and not ear.cross.pollen.is_empty() and not ear.picked.has(place))
  claim if result is none { identical(self, old self) }

  // What goes in the tin is the very kernel that was chosen, under its own father's name.
  claim if result is not none and source is some(ear) {
    @tin.size == old @tin.size + 1
      and @tin[1..] == old @tin
      and ear.cross.kernel_at(place) == @tin[0].kernel
      and result == @tin[0].name
      and @tin[0].mother == ear.cross.mother.name
      and @tin[0].father == ear.cross.pollen[@tin[0].kernel.father].father.name
  }

  // The book has that same kernel and its parents, with the summer that they grew in.
  claim if result is some(name) and source is some(ear) {
    (kernel, mother, father) = (@tin[0].kernel, @tin[0].mother, @tin[0].father)
    birth = Birth { kernel, mother, father, summer: ear.summer }
    @book.kernels == old @book.kernels + [KernelRecord { name, saved_in: @summer, birth }]
  }

  claim @book.plants == old @book.plants
  claim if result is not none { @ear(ear_id) is some(ear) and ear.picked.has(place) }

  // No other kernel leaves an ear, and none that was picked before comes back.
  claim @rack.size == old @rack.size
  claim if result is not none {
    every i, was in old @rack {
      @rack[i] == Ear { ..was, picked: @rack[i].picked }
        and (every other: Place {
          @rack[i].picked.has(other)
            == (was.picked.has(other) or (was.id == ear_id and other == place))
        })
    }
  }

  // The new kernel goes by the name that's returned, which is like no nickname.
  claim if result is some(name) {
    Str(@nicknames.name_of(name)) == Str(name)
      and (every _, nickname in @nicknames.chosen { key_of(Str(nickname)) != key_of(Str(name)) })
  }

  claim identical(self, Garden {
    ..old self,
    rack: @rack,
    tin: @tin,
    saved_count: @saved_count,
    book: @book,
  })

  index = try @rack.find_where(ear => ear.id == ear_id)
  if @rack[index].picked.has(place) { return none }
  cross = @rack[index].cross
  kernel = try cross.kernel_at(place)
  taken = @nicknames.chosen.values().map(nickname => key_of(Str(nickname)))
  while taken.has(key_of(Str(names.of_saved(@saved_count)))) { @saved_count += 1 }
  name = names.of_saved(@saved_count)
  (mother, father) = (cross.mother.name, cross.pollen[kernel.father].father.name)
  birth = Birth { kernel, mother, father, summer: @rack[index].summer }
  @book.add_kernel(KernelRecord { name, saved_in: @summer, birth })
  @tin.insert(0, Saved { name, kernel, mother, father })
  @rack[index].picked.add(place)
  @saved_count += 1
  name
}

// Takes an ear off the rack, and pops the kernels that are still on it.
pub fn Garden.pop_ear(edit self, ear_id: Int) {
  claim stays_true(old self, self)
  claim @rack == (old @rack).filter(ear => ear.id != ear_id)
  claim if old @ear(ear_id) is some(ear) {
    @popped_count == old @popped_count + ear.leftovers().size
  } else {
    identical(self, old self)
  }

  // Popping never costs the gardener a saved kernel or a plant.
  claim identical(self, Garden { ..old self, rack: @rack, popped_count: @popped_count })

  if @ear(ear_id) is some(ear) { @popped_count += ear.leftovers().size }
  @rack = @rack.filter(ear => ear.id != ear_id)
}

// Pops one kernel from the tin, unless it has already sprouted.
pub fn Garden.pop_saved(edit self, name: GivenName) {
  claim stays_true(old self, self)
  claim if old @is_growing(name) {
    identical(self, old self)
  } else {
    @tin == (old @tin).filter(saved => saved.name != name)
  }

  claim @popped_count == old @popped_count + (old @tin.size - @tin.size)
  claim identical(self, Garden { ..old self, tin: @tin, popped_count: @popped_count })

  if @is_growing(name) { return }
  _ = @tin.remove(@tin.find_where(saved => saved.name == name) else return)
  @popped_count += 1
}

// The harm that refusing a name rules out is that two kernels can't be told apart.
pub proof fn no_two_kernels_go_by_one_name(garden: Garden) {
  claim every one in garden.book.kernels {
    every other in garden.book.kernels {
      one.name == other.name
        or garden.nicknames.name_of(one.name) != garden.nicknames.name_of(other.name)
    }
  }
}

pub proof fn no_packets_plant_is_renamed(garden: Garden, name: GivenName) {
  claim if packets.of_plant(name) is not none { Str(garden.nicknames.name_of(name)) == Str(name) }
}

// The given names of all that the page speaks of. An older garden's pedigrees and ribbons may name
// a kernel that has no record of its own.
fn Garden.given_names(self) -> List<GivenName> {
  births = @book.kernels.filter_map(record => record.birth)
  @book.kernels.map(record => record.name)
    + @nicknames.chosen.keys()
    + births.map(birth => birth.mother)
    + births.map(birth => birth.father)
    + @awards.map(award => award.mother)
}

// Why the kernel that has this given name can't be called what was typed, or none if it can.
pub fn Garden.refusal(self, given: GivenName, typed: Str) -> Refusal? {
  // A name with no fault of its own is refused just when something else goes by one like it.
  spec wanted = unicode.trim(typed)
  claim (result is none)
    == (nicknames.fault_of(wanted) is none
      and (every other in @given_names() {
        other == given or key_of(@nicknames.name_of(other).as_typed()) != key_of(wanted)
      }))

  name = unicode.trim(typed)
  if nicknames.fault_of(name) is some(fault) { return fault }
  key = key_of(name)
  others = @given_names().filter(other => other != given).map(other => @nicknames.name_of(other))
  :taken(try others.first_where(other => key_of(other.as_typed()) == key))
}

// Returns false if the name is refused, or if no saved kernel has this given name.
pub fn Garden.rename(edit self, given: GivenName, typed: Str) -> Bool {
  claim stays_true(old self, self)
  claim result
    == (@book.kernels.any(record => record.name == given)
      and was_given_out(given, @saved_count)
      and old @refusal(given, typed) is none)
  claim if not result { identical(self, old self) }

  // That kernel goes by the new name, and all else by the name that it had.
  claim if result { @nicknames.name_of(given).as_typed() == unicode.trim(typed) }
  claim if result {
    1 <= unicode.grapheme_count(@nicknames.name_of(given).as_typed()) <= 24
  }

  claim every other: GivenName {
    other == given or @nicknames.name_of(other) == old @nicknames.name_of(other)
  }

  // No kernel's looks change, and nor does what any cross has grown or will grow.
  claim identical(self, Garden { ..old self, nicknames: @nicknames })

  is_kernel =
    @book.kernels.any(record => record.name == given) and was_given_out(given, @saved_count)
  if not is_kernel or @refusal(given, typed) is not none { return false }

  // Each nickname is among the names that this one was compared with.
  prove every other, name in @nicknames.chosen {
    @given_names().has(other) and @nicknames.name_of(other) == name
  }

  prove every other, name in @nicknames.chosen {
    other == given or name != Name(unicode.trim(typed))
  }

  @nicknames.set(given, Name(unicode.trim(typed)))
  true
}
