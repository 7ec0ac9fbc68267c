// What's on the bench: one ear, and the kernel of it that's under the lens.
import ./rules/ear { Place }
import ./rules/keepsake
import ./specimen

pub live specimens = specimen.all_of(keepsake.cross)

// This kernel of Gran's ear has a mark of every size.
pub var place: Place = 13

pub fn select(chosen: Place) { @place = chosen }
