// A kernel's skin grows from one cell, in rounds. In each round every cell divides in two. The
// first cell is number 1, and the daughters of cell n are 2n and 2n + 1.

pub const rounds = 10

// A ripe skin has this many cells, and this is also the number of the first of them.
pub const ripe_count = 1024

pub type Cell = Int where 1 <= it < 2 * ripe_count
pub type Round = Int where 0 <= it <= rounds

// A cell counts as one of its own descendants.
pub spec fn descends(cell: Int, ancestor: Int) -> Bool {
  claim if result { ancestor <= cell }

  cell == ancestor or (cell > 1 and descends(cell / 2, ancestor))
}

pub fn is_descendant(cell: Cell, ancestor: Cell) -> Bool {
  claim result == descends(cell, ancestor)

  cell == ancestor or (cell > 1 and is_descendant(cell / 2, ancestor))
}

// The round that a cell is born in, and how many cells of the ripe skin descend from it.
pub table birth(cell: Cell) -> (Round, Int) {
  1          => (0, 1024)
  2..=3      => (1, 512)
  4..=7      => (2, 256)
  8..=15     => (3, 128)
  16..=31    => (4, 64)
  32..=63    => (5, 32)
  64..=127   => (6, 16)
  128..=255  => (7, 8)
  256..=511  => (8, 4)
  512..=1023 => (9, 2)
  else       => (10, 1)
}

pub fn round_of(cell: Cell) -> Round {
  claim cell >> result == 1  // That many mothers lead back to the first cell.

  birth(cell).0
}

pub fn patch_size(cell: Cell) -> Int { birth(cell).1 }

// A cell's descendants in the ripe skin are one run of numbers, as long as `patch_size` says.
pub proof fn patch_size_counts_descendants(ancestor: Cell, ripe: Cell) {
  require ripe >= ripe_count

  spec size = patch_size(ancestor)
  claim descends(ripe, ancestor) == (ancestor * size <= ripe < ancestor * size + size)
}

pub fn ripe_descendants(ancestor: Cell) -> List<Cell> {
  claim every cell: Cell {
    result.has(cell) == (cell >= ripe_count and descends(cell, ancestor))
  }

  // There's one for round 10, and twice as many for each round earlier.
  claim result.size == 1 << (rounds - round_of(ancestor))

  size = patch_size(ancestor)
  first = ancestor * size
  run: List<Cell> = List.filled_by(size, i => first + i)
  prove every cell in ripe_count..2 * ripe_count {
    not descends(cell, ancestor) or run[cell - first] == cell
  }

  run
}

pub proof fn earlier_jumps_leave_broader_patches(early: Cell, late: Cell) {
  claim (round_of(early) < round_of(late)) == (patch_size(early) > patch_size(late))
}

test "each cell is born a round after its mother, and shares her descendants with its sister" {
  expect round_of(1) == 0 and patch_size(1) == ripe_count
  for cell in 2..2 * ripe_count {
    expect round_of(cell) == round_of(cell / 2) + 1
    expect patch_size(cell) * 2 == patch_size(cell / 2)
  }
}
