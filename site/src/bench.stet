// What's on the bench: one ear, and the kernel of it that's under the lens.
import ./rules/ear { Place }
import ./rules/keepsake
import ./specimen

pub live specimens = specimen.all_of(keepsake.cross)
pub var place: Place = 8

pub fn select(chosen: Place) { @place = chosen }
