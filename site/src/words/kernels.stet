// How the page describes kernels and their marks.
import ../replay { Replay }
import ../rules/cells { Cell, Round }
import ../rules/genes { Genes }
import ../rules/marks { Mark }
import ../rules/skin { Skin }
import ../specimen { Specimen }
import ./lists { listed }

pub fn starch(genes: Genes) -> Str {
  match genes.yellow_dose() {
    0 => "pearl"
    1 => "cream"
    2 => "butter"
    else => "gold"
  }
}

// Such as "Purple streaks on cream".
pub fn looks(specimen: Specimen) -> Text {
  genes = specimen.kernel.genes
  color = if genes.pigment() == :red { "Red" } else { "Purple" }
  if specimen.skin.is_colored(1) { return "Solid {genes.pigment().name}" }
  match marks.pattern_of(specimen.skin) {
    :plain => "Plain {starch(genes)}"
    :freckled => "{color} freckles on {starch(genes)}"
    :streaked => "{color} streaks on {starch(genes)}"
    :patched => "{color} patches on {starch(genes)}"
  }
}

pub fn census(skin: Skin) -> Text {
  if skin.jumps.is_empty() {
    return "The blocker never jumped, or there was none to jump."
  }

  found = Mark.all.filter(mark => marks.count(skin, mark) > 0)
  counts = found.map(mark => marks.count(skin, mark).with_noun(mark.noun, mark.plural))
  "{skin.jumps.size.with_noun("jump", "jumps")} left {listed(counts)}."
}

pub fn progress(moment: Replay, skin: Skin) -> Text {
  stage = if moment.is_ripe() { "Ripe" } else { "Round {moment.round()}" }
  cell_count = Int(moment.cell_count()).with_noun("cell", "cells")
  "{stage}: {cell_count}, {moment.colored_count(skin).with_commas()} colored"
}

pub fn story_of(jump: Cell) -> Text {
  size = cells.patch_size(jump)
  born = "The blocker left a cell in round {cells.round_of(jump)}"
  match size {
    1 => "{born}, the last one. That cell never divided, so this speck is just itself."
    cells.ripe_count =>
      "The blocker left the very first cell, so all 1,024 of its descendants have color."
    else => "{born}. This {marks.mark_of(jump).noun} is that cell’s {size} descendants."
  }
}

// What the quiz says of a guess.
pub fn feedback(jump: Cell, guess: Round) -> Text {
  miss = guess - cells.round_of(jump)
  if miss == 0 { return "Just right!" }
  "{miss.abs().with_noun("round", "rounds")} too {if miss < 0 { "early" } else { "late" }}."
}
