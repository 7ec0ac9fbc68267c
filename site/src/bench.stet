// What's on the bench: one ear, and the kernel of it that's under the lens.
import ./gardener
import ./rules/ear { Ear, Place }
import ./rules/keepsake
import ./specimen { Specimen }

// This kernel of Gran's ear has a mark of every size.
const opening_place = 13

// A gardener who comes back finds the rack's first ear on the bench.
var ear_id = gardener.garden.rack.first()?.id else keepsake.last_ear.id
pub var place: Place = first_place(gardener.garden.rack.first() else keepsake.last_ear)

// The luck of the garden whose ears these are.
var luck = gardener.garden.luck

// The pollen parent whose kernels are lit up. It doesn't carry over to an ear that stands in.
var lit_father: Size? = none
pub live spotlight: Size? = if @ear.id == @ear_id { @lit_father } else { none }

// Gran's ear stands in for one that has gone from the rack.
pub live ear: Ear = gardener.garden.ear(@ear_id) else keepsake.last_ear

// The kernels are only grown again when the cross itself changes.
pub live cross = @ear.cross
pub live specimens = specimen.all_of(@cross)
pub live chosen: Specimen? = @specimens.get(@place)

// An ear comes to the bench with its first speckled kernel under the lens, if it has one.
fn first_place(next: Ear) -> Place {
  if next.id == keepsake.last_ear.id { return opening_place }
  next.cross.kernels().first_where(kernel => kernel.pattern() != :plain)?.place else opening_place
}

pub fn show(next: Ear) {
  @ear_id = next.id
  @lit_father = none
  @place = first_place(next)
}

// The next ear on the rack takes the place of the one that's popped. Returns false if none was.
pub fn pop(id: Int) -> ignorable Bool {
  position = gardener.garden.rack.find_where(it => it.id == id) else return false
  if not gardener.pop_ear(id) { return false }
  rack = gardener.garden.rack
  show(rack.get(position) else (rack.last() else keepsake.last_ear))
  true
}

// The garden may be started over here or in another tab, and its new ears reuse the old ids.
task clear_for_a_new_garden {
  restart on gardener.garden.luck

  if @luck == gardener.garden.luck { return }
  @luck = gardener.garden.luck
  show(keepsake.last_ear)
}

pub fn toggle_spotlight(father: Size) {
  @lit_father = if @spotlight == father { none } else { father }
  @ear_id = @ear.id
}

pub fn select(next: Place) { @place = next }
