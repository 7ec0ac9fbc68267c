// Chance that can be repeated. A roll depends only on its seed and its number, so a saved ear needs
// just one seed, and any kernel can be grown again without growing its neighbors first.

pub type Seed = u32

// This is the "lowbias32" integer hash, by Chris Wellons.
fn scramble(bits: u32) -> u32 {
  first = (bits ^ (bits >> 16)) *% 0x7feb352d
  second = (first ^ (first >> 15)) *% 0x846ca68b
  second ^ (second >> 16)
}

// Returns one of a seed's many independent offshoots.
pub fn branch(seed: Seed, number: Int) -> Seed {
  scramble(scramble(seed) +% (u32.wrap(number) *% 0x9e3779b9))
}

pub fn below(seed: Seed, number: Int, limit: Int) -> Int {
  require limit > 0
  claim 0 <= result < limit

  Int(branch(seed, number)) % limit
}

pub fn flip(seed: Seed, number: Int) -> Bool { below(seed, number, 2) == 1 }

pub fn between(seed: Seed, number: Int, low: F64, high: F64) -> F64 {
  low + (high - low) * F64(branch(seed, number)) / 4294967296.0
}

test "every face of a die comes up about as often as the others" {
  seed = each(0, 1, 77)
  rolls = List.filled_by(6000, number => below(u32(seed), number, 6))
  for face in 0..6 { expect 900 < rolls.count(roll => roll == face) < 1100 }
}

test "a fraction stays in its range" (seed: Seed, number: Int) {
  expect -2.0 <= between(seed, number, -2.0, 3.0) < 3.0
}
