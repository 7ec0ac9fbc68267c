// What a gardener calls the marks on a kernel, by how early the blocker jumped.
import ./cells { Cell, Round }
import ./skin { Skin }

pub table Mark | noun: Str     | plural: Str     | when: Str {
  patch        | "broad patch" | "broad patches" | "by round 3"
  streak       | "streak"      | "streaks"       | "in rounds 4 to 6"
  freckle      | "freckle"     | "freckles"      | "in round 7 or 8"
  speck        | "speck"       | "specks"        | "in round 9 or 10"
}

table mark_in(round: Round) -> Mark {
  0..=3 => :patch
  4..=6 => :streak
  7..=8 => :freckle
  else  => :speck
}

pub fn mark_of(jump: Cell) -> Mark { mark_in(cells.round_of(jump)) }

pub fn count(skin: Skin, mark: Mark) -> Int { skin.jumps.count(jump => mark_of(jump) == mark) }

// A kernel as a whole is named for its biggest mark.
pub table Pattern | label: Str {
  plain           | "Plain"
  freckled        | "Freckled"
  streaked        | "Streaked"
  patched         | "Patched"
}

pub fn pattern_of(skin: Skin) -> Pattern {
  claim (result == :plain) == skin.jumps.is_empty()
  claim (result == :patched) == skin.jumps.any(jump => mark_of(jump) == :patch)
  claim if result == :streaked { skin.jumps.any(jump => mark_of(jump) == :streak) }
  claim if result == :freckled { skin.jumps.all(jump => cells.round_of(jump) >= 7) }

  pattern_from(skin.jumps.first())
}

pub fn pattern_from(first_jump: Cell?) -> Pattern {
  match mark_of(first_jump else return :plain) {
    :patch => :patched
    :streak => :streaked
    :freckle | :speck => :freckled
  }
}

expect [1, 15, 16, 127, 128, 511, 512, 2047].map(cell => mark_of(cell).name)
  == ["patch", "patch", "streak", "streak", "freckle", "freckle", "speck", "speck"]
