// A kernel with all that's needed to draw it and to read it.
import ./rules/ear { Cross, Kernel }
import ./rules/skin { Skin }
import ./shapes/tissue { Tissue }

// Laying out cells is slow, so the kernels share a few layouts. Their jumps are all their own.
const layout_count = 8

pub type Specimen { pub readonly kernel: Kernel, pub readonly skin: Skin }
  // Whatever is drawn or read as a kernel's skin is the one that its own genes grew.
  claim @skin == @kernel.skin()

pub fn of(kernel: Kernel) -> Specimen {
  claim result.kernel == kernel

  Specimen { kernel, skin: kernel.skin() }
}

// The result is indexed by place, or empty if the ear is barren.
pub fn all_of(cross: Cross) -> List<Specimen> {
  claim result.map(specimen => specimen.kernel) == cross.kernels()

  cross.kernels().map(of)
}

pub fn layouts() -> List<Tissue> { List.filled_by(layout_count, seed => Tissue(u32(seed))) }

pub fn Specimen.layout(self) -> Int { Int(@kernel.seed) % layout_count }
