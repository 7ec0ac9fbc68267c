// An ear, and how its kernels are fathered. Each kernel has a silk of its own, and each silk takes
// one grain of all the pollen that fell on the ear.
import json { Json }
import ./dice { Seed }
import ./genes { Genes, can_give }
import ./marks { Pattern }
import ./names { GivenName }
import ./skin { Skin }

pub const row_count = 14
pub const row_length = 20
pub const place_count = row_count * row_length

// Places are numbered along each row in turn, from the butt of the ear to its tip.
pub type Place = Int where 0 <= it < place_count

pub data Parent { name: GivenName, genes: Genes }
pub Parent is Json

pub type Share = Int where 1 <= it <= 100

// One plant's part of the pollen on an ear.
pub data Pollen { father: Parent, share: Share }
pub Pollen is Json

// Everything that decides an ear's kernels. They're worked out from this, and never saved.
pub data Cross { mother: Parent, pollen: List<Pollen>, seed: Seed }
pub Cross is Json

// `father` is a position in its cross's list of pollen.
pub data Kernel { place: Place, father: Size, genes: Genes, seed: Seed }

pub fn Kernel.skin(self) -> Skin {
  // It's grown from all of this kernel's genes, so it has every jump that they allow.
  claim result == skin.grow(@genes, @seed)
  claim if not @genes.egg.activator and not @genes.pollen.activator { result.jumps.is_empty() }
  claim if not @genes.egg.blocked_color and not @genes.pollen.blocked_color {
    result.jumps.is_empty()
  }

  // A broad patch means that the activator came in the pollen alone, and a streak from one parent.
  claim if result.jumps.any(jump => marks.mark_of(jump) == :patch) {
    @genes.pollen.activator and not @genes.egg.activator
  }

  claim if result.jumps.any(jump => marks.mark_of(jump) == :streak) {
    @genes.pollen.activator != @genes.egg.activator
  }

  skin.grow(@genes, @seed)
}

// This is far quicker than growing the skin.
pub fn Kernel.pattern(self) -> Pattern {
  claim result == marks.pattern_of(@skin())

  marks.pattern_from(skin.first_jump(@genes, @seed))
}

// Returns none if no pollen reached the ear.
pub fn Cross.kernel_at(self, place: Place) -> Kernel? {
  claim (result is none) == @pollen.is_empty()

  // All that a kernel has comes from its mother and from the one father that it names.
  claim if result is some(kernel) {
    kernel.place == place
      and kernel.father < @pollen.size
      and can_give(@mother.genes, kernel.genes.egg)
      and can_give(@pollen[kernel.father].father.genes, kernel.genes.pollen)
  }

  if @pollen.is_empty() { return none }
  seed = dice.branch(@seed, place)
  father = first_grain(@pollen, dice.branch(seed, 0))
  egg = @mother.genes.gamete(dice.branch(seed, 1))
  pollen = @pollen[father].father.genes.gamete(dice.branch(seed, 2))
  Kernel { place, father, genes: Genes { egg, pollen }, seed: dice.branch(seed, 3) }
}

// The plant whose pollen fathered this kernel of the cross.
pub fn Cross.father_of(self, kernel: Kernel) -> read Parent {
  require kernel.father < @pollen.size

  // Other claims share this with the code that they check, so it needs one of its own.
  claim result == @pollen[kernel.father].father

  @pollen[kernel.father].father
}

// Picks whose grain reaches a silk first, in proportion to their shares.
fn first_grain(pollen: [Pollen], seed: Seed) -> Size {
  require not pollen.is_empty()
  claim result < pollen.size

  var grain = dice.below(seed, 0, pollen.sum(it => Int(it.share)))
  for index in 0..pollen.size - 1 {
    grain -= pollen[index].share
    if grain < 0 { return index }
  }

  pollen.size - 1
}

pub fn Cross.kernels(self) -> List<Kernel> {
  claim result.size == (if @pollen.is_empty() { 0 } else { place_count })
  claim every place in 0..result.size { @kernel_at(place) == result[place] }

  var kernels = List<Kernel>()
  for place in 0..place_count {
    invariant kernels.size == (if @pollen.is_empty() { 0 } else { place })

    if @kernel_at(place) is some(kernel) { kernels.push(kernel) }
  }

  kernels
}

// `picked` has the places whose kernels have been saved for planting.
pub data Ear {
  key id: Int,
  summer: Int,
  cross: Cross,
  was_bagged: Bool,
  picked: Set<Place> = Set(),
}

pub Ear is Json

pub fn Ear.leftovers(self) -> List<Kernel> {
  claim every kernel in result { not @picked.has(kernel.place) }
  claim every kernel in @cross.kernels() { @picked.has(kernel.place) or result.has(kernel) }

  @cross.kernels().filter(kernel => not @picked.has(kernel.place))
}

// The harm that one father to a kernel rules out is that a neighbor's father sets off its jumping.
pub proof fn only_its_own_parents_can_speckle_a_kernel(cross: Cross, place: Place) {
  claim if cross.kernel_at(place) is some(kernel) and not kernel.skin().jumps.is_empty() {
    cross.mother.genes.activator_dose() > 0 or cross.father_of(kernel).genes.activator_dose() > 0
  }
}
