// The four genes of this corn, and how they're handed down. They're on different chromosomes, so
// each is inherited independently of the others.
import json { Json }
import ./dice { Seed }

// One copy of each gene, as an egg or a pollen grain carries them.
pub data Gamete {
  // The color gene is either blocked by the jumping piece, or broken for good.
  blocked_color: Bool = false,
  activator: Bool = false,
  // Without this gene, the pigment is red.
  purple: Bool = false,
  // Without this gene, the starch under the skin is white.
  yellow: Bool = false,
}

pub Gamete is Json

// The genes of a kernel, and of the plant that grows from it.
pub data Genes { egg: Gamete, pollen: Gamete }
pub Genes is Json

// How many copies of a gene are in each cell of a kernel's skin.
pub type Dose = Int where 0 <= it <= 3

pub fn true_breeding(gamete: Gamete) -> Genes { Genes { egg: gamete, pollen: gamete } }

pub spec fn can_give(parent: Genes, gamete: Gamete) -> Bool {
  (a, b) = (parent.egg, parent.pollen)
  (gamete.blocked_color == a.blocked_color or gamete.blocked_color == b.blocked_color)
    and (gamete.activator == a.activator or gamete.activator == b.activator)
    and (gamete.purple == a.purple or gamete.purple == b.purple)
    and (gamete.yellow == a.yellow or gamete.yellow == b.yellow)
}

pub fn Genes.gamete(self, seed: Seed) -> Gamete {
  claim can_give(self, result)

  Gamete {
    blocked_color: @either_copy(seed, 0).blocked_color,
    activator: @either_copy(seed, 1).activator,
    purple: @either_copy(seed, 2).purple,
    yellow: @either_copy(seed, 3).yellow,
  }
}

fn Genes.either_copy(self, seed: Seed, chromosome: Int) -> Gamete {
  if dice.flip(seed, chromosome) { @egg } else { @pollen }
}

// A kernel's skin has two sets of genes from the mother, and one from the pollen.
fn dose(in_egg: Bool, in_pollen: Bool) -> Dose {
  (if in_egg { 2 } else { 0 }) + (if in_pollen { 1 } else { 0 })
}

pub fn Genes.activator_dose(self) -> Dose { dose(@egg.activator, @pollen.activator) }

pub fn Genes.blocked_dose(self) -> Dose { dose(@egg.blocked_color, @pollen.blocked_color) }

pub fn Genes.yellow_dose(self) -> Dose { dose(@egg.yellow, @pollen.yellow) }

pub type Pigment = purple | red

pub fn Genes.pigment(self) -> Pigment {
  if @egg.purple or @pollen.purple { :purple } else { :red }
}
