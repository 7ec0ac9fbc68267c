// Everything that's saved between visits, and the rules that hold of it whatever a gardener does.
// The steps that change it are in its parts.
import json { Json }
import unicode
import ./bed { Bed, Plot, plot_count, was_sown }
import ./book { Birth, Book, KernelRecord }
import ./dice { Seed }
import ./ear { Cross, Ear, Kernel, Parent, Place }
import ./names { GivenName, Name }
import ./nicknames { Nicknames, Refusal, key_of }
import ./packets { Packet }
import ./ribbons { Award }
import ./truth { stays_true }

part garden/growing, garden/picking, garden/renaming, garden/upgrade

// A kernel in the tin. It stays there while it's growing, so that it can be pulled up again.
pub data Saved { key name: GivenName, kernel: Kernel, mother: GivenName, father: GivenName }
pub Saved is Json

// `luck` decides all that's left to chance. The rack has the newest summer's ears first.
// `saved_count` is how many of the page's names have been given out or passed over.
pub type Garden {
  pub readonly luck: Seed,
  pub readonly summer: Int = 1,
  pub bed: Bed = Bed(),
  pub readonly rack: List<Ear> = [],
  pub readonly tin: List<Saved> = [],
  pub readonly saved_count: Size = 0,
  pub readonly popped_count: Int = 0,
  pub readonly awards: List<Award> = [],
  pub readonly book: Book = Book(),
  pub readonly nicknames: Nicknames = Nicknames(),
}
  // Whatever a gardener does, no pedigree or tally in the book is changed or lost.
  claim every method { @book.keeps(old @book) }
  // Ears are picked and popped by id, so no two share one, and none has the 0 of Gran's ear.
  // allow(slow-guard): a summer adds at most six ears, and each costs far more to paint.
  claim every later in 0..@rack.size {
    every earlier in 0..later { @rack[earlier].id != @rack[later].id }
  }
  claim @summer >= 1
  claim every ear in @rack { 0 < ear.id < @summer * plot_count }
  // Saved kernels are planted and popped by name, so no two share one.
  // allow(slow-guard): kernels are saved one click at a time, and each costs far more to paint.
  claim every later in 0..@tin.size {
    every earlier in 0..later { @tin[earlier].name != @tin[later].name }
  }
  claim every saved in @tin { was_given_out(saved.name, @saved_count) }
  // No packet's plant has a nickname, and nor has a kernel that's still to be saved.
  claim every given, _ in @nicknames.chosen { was_given_out(given, @saved_count) }
  // A nickname is no other kernel's nickname, nor the given name of one that still goes by that.
  // allow(slow-guard): kernels are renamed by hand, one at a time.
  claim every given, name in @nicknames.chosen {
    every other, others_name in @nicknames.chosen { name != others_name or given == other }
  }
  // allow(slow-guard): kernels are renamed by hand, one at a time.
  claim every _, name in @nicknames.chosen {
    @nicknames.chosen.has(GivenName(Str(name)))
      or (every record in @book.kernels { Str(record.name) != Str(name) })
  }

// Whether this is one of the page's names for kernels, and its turn has come.
fn was_given_out(name: GivenName, saved_count: Size) -> Bool {
  names.number_of(name) is some(number) and number < saved_count
}

pub fn Garden.new(luck: Seed) -> Garden { Garden { luck } }

pub fn Garden.is_growing(self, name: GivenName) -> Bool {
  // The claims about planting, popping and harvesting a saved kernel all rest on this.
  claim result == (any plot: Plot { @bed.plots[plot]?.parent.name == name })

  @bed.plots.any(plot => plot is some(plant) and plant.parent.name == name)
}

pub fn Garden.has_plant_from(self, packet: Packet) -> Bool {
  @bed.plots.any(plot => plot is some(plant) and packets.of_plant(plant.parent.name) == packet)
}

pub fn Garden.ear(self, id: Int) -> read Ear? { @rack.first_where(ear => ear.id == id) }
