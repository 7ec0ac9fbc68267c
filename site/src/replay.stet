// How far a replay of a kernel's growth has got. The cells divide in the order of their numbers, so
// when there are n of them, they're cells n to 2n - 1, and cell n is the next to divide.
import ./rules/cells { Cell, Round, descends, ripe_count, rounds }
import ./rules/skin { Skin }

const seconds_per_round = 1.2

// The fraction of `count` is how much of its wall the dividing cell has built.
pub type Replay { count: F64 }

pub fn at_count(count: Int) -> Replay { Replay { count: F64(count.clamp(1, ripe_count)) } }

pub fn ripe() -> Replay { at_count(ripe_count) }

pub fn after_rounds(elapsed: F64) -> Replay {
  Replay { count: elapsed.clamp(0.0, F64(rounds)).exp2() }
}

// The moment just after this cell was born.
pub fn birth_of(cell: Cell) -> Replay { at_count(cell / 2 + 1) }

pub fn Replay.cell_count(self) -> Cell { @count.floor().to_int_clamped(1, ripe_count) }

pub fn Replay.wall_part(self) -> F64 { @count - @count.floor() }

// The same cells without the wall that's being built, so it only changes when a cell divides.
pub fn Replay.whole_cells(self) -> Replay { at_count(@cell_count()) }

pub fn Replay.elapsed_rounds(self) -> F64 { @count.log2() }

pub fn Replay.is_ripe(self) -> Bool { @cell_count() == ripe_count }

// The round of the youngest cell.
pub fn Replay.round(self) -> Round { cells.round_of(2 * @cell_count() - 1) }

pub fn Replay.is_born(self, cell: Cell) -> Bool { cell < 2 * @cell_count() }

pub fn Replay.later(self, seconds: F64) -> Replay {
  Replay { count: min(@count * (seconds / seconds_per_round).exp2(), F64(ripe_count)) }
}

pub fn Replay.jumps_so_far(self, skin: Skin) -> List<Cell> {
  spec count = @cell_count()

  // A jump has happened once its cell's mother has divided.
  claim every jump in skin.jumps { result.has(jump) == (jump / 2 < count) }
  claim every jump in result { skin.jumps.has(jump) }

  // The ear paints these jumps' patches, and the lens the living cells that have color. They agree.
  claim every cell in count..2 * count {
    skin.is_colored(cell) == result.any(jump => descends(cell, jump))
  }

  skin.jumps.filter(jump => @is_born(jump))
}

pub fn Replay.shows_color(self, skin: Skin) -> Bool {
  spec count = @cell_count()
  claim result == any cell in count..2 * count { skin.is_colored(cell) }

  prove every jump in skin.jumps {
    not @is_born(jump) or any cell in count..2 * count { skin.is_colored(cell) }
  } by {
    if @is_born(jump) { color_lives_on(skin, jump, count) }
  }

  skin.jumps.any(jump => @is_born(jump))
}

// A colored cell that has been born is either alive, or has left a colored daughter.
proof fn color_lives_on(skin: Skin, born: Cell, count: Cell) {
  require skin.is_colored(born) and born < 2 * count and count <= ripe_count
  claim any cell in count..2 * count { skin.is_colored(cell) }

  decreases 2 * ripe_count - born

  if born < count { color_lives_on(skin, 2 * born, count) }
}

// How many of the cells that are alive now have color.
pub fn Replay.colored_count(self, skin: Skin) -> Int {
  List.filled_by(@cell_count(), i => @cell_count() + i).count(cell => skin.is_colored(cell))
}

test "a cell isn't there one division before its birth" (cell: Cell) {
  birth = birth_of(cell)
  expect birth.is_born(cell) and birth.round() == cells.round_of(cell)
  expect cell == 1 or not at_count(birth.cell_count() - 1).is_born(cell)
}

test "the cells double in each round, and stop when the kernel is ripe" {
  expect after_rounds(3.0).cell_count() == 8 and after_rounds(3.0).round() == 3
  expect at_count(9).round() == 4
  expect at_count(1).later(2.5).cell_count() == 4
  expect at_count(1).later(1000.0) == ripe()
}
