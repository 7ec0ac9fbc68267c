import ./genes { Gamete }

fn with_activators(dose: Dose, blocked_pollen: Bool = false) -> Genes {
  Genes {
    egg: Gamete { blocked_color: true, activator: dose >= 2 },
    pollen: Gamete { blocked_color: blocked_pollen, activator: dose % 2 == 1 },
  }
}

fn litter(genes: Genes) -> List<Skin> { List.filled_by(100, seed => grow(genes, u32(seed))) }

fn mean_patch_size(skins: [Skin]) -> Int {
  skins.sum(skin => skin.colored_count()) / skins.sum(skin => skin.jumps.size)
}

test "a cell is colored if the blocker was tempted in it or in any ancestor" (seed: Seed) {
  genes = with_activators(each(1, 2, 3))
  skin = grow(genes, seed)
  for ripe in ripe_count..2 * ripe_count by 7 {
    line = List.filled_by(cells.rounds + 1, round => ripe >> (cells.rounds - round))
    expect skin.founder_of(ripe) == line.first_where(cell => is_tempted(genes, seed, cell))
  }
}

test "the patches add up to the colored cells" (genes: Genes, seed: Seed) {
  skin = grow(genes, seed)
  expect skin.jumps.sum(jump => cells.patch_size(jump)) == skin.colored_count()
}

test "with both genes every kernel has color, and more activator makes it finer" {
  coarse = litter(with_activators(1))
  medium = litter(with_activators(2))
  fine = litter(with_activators(3))
  expect (coarse + medium + fine).all(skin => skin.colored_count() > 0)
  expect mean_patch_size(coarse) > mean_patch_size(medium) > mean_patch_size(fine)
}

test "three blocked copies give about half as many jumps again as two" {
  two = litter(with_activators(3)).sum(skin => skin.jumps.size)
  three = litter(with_activators(3, blocked_pollen: true)).sum(skin => skin.jumps.size)
  expect 135 < three * 100 / two < 155
}

// A change of 1 in 10,000 is too small for a sample of ears to show, but would alter someone's.
test "the odds are still those that saved ears were grown with" {
  odds = List.filled_by(4, dose => List.filled_by(11, round => odds_per_copy(dose, round)))
  expect odds_out_of == 10_000
  expect odds[0] == [0; 11]
  expect odds[1] == [15, 150, 300, 400, 300, 220, 150, 100, 70, 40, 20]
  expect odds[2] == [0, 0, 0, 0, 110, 260, 300, 240, 150, 70, 30]
  expect odds[3] == [0, 0, 0, 0, 0, 0, 0, 110, 170, 150, 70]
}
