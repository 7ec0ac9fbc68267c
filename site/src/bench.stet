// What's on the bench: one ear, and the kernel of it that's under the lens.
import ./gardener
import ./rules/ear { Place }
import ./rules/garden { Ear }
import ./rules/keepsake
import ./specimen { Specimen }

// This kernel of Gran's ear has a mark of every size.
const opening_place = 13

var ear_id = keepsake.last_ear.id
pub var place: Place = opening_place

// The pollen parent whose kernels are lit up.
pub var spotlight: Size? = none

// Gran's ear stands in for one that has gone from the rack.
pub live ear: Ear = gardener.garden.ear(@ear_id) else keepsake.last_ear

// The kernels are only grown again when the cross itself changes.
live cross = @ear.cross
pub live specimens = specimen.all_of(@cross)
pub live chosen: Specimen? = @specimens.get(@place)

// An ear comes to the bench with its first speckled kernel under the lens, if it has one.
pub fn show(next: Ear) {
  @ear_id = next.id
  @spotlight = none
  speckled = @specimens.find_where(it => not it.skin.jumps.is_empty())
  @place = if next.id == keepsake.last_ear.id { opening_place } else { speckled else opening_place }
}

pub fn toggle_spotlight(father: Size) {
  @spotlight = if @spotlight == father { none } else { father }
}

pub fn select(next: Place) { @place = next }
