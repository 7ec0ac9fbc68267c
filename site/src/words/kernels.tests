import ../rules/ear { Kernel }
import ../rules/genes { Gamete }

// These kernels have one dose of the activator, so their blockers may jump at any time.
fn grown(seed: Int) -> Specimen {
  egg = Gamete { blocked_color: true }
  genes = Genes { egg, pollen: Gamete { ..egg, activator: true } }
  specimen.of(Kernel { place: 0, father: 0, genes, seed: u32(seed) })
}

test "a kernel is only called solid if all of its cells have color" {
  litter = List.filled_by(1000, seed => grown(seed))
  (first_jump, words) =
    each((1, "Solid red"), (2, "Red patches on pearl"), (16, "Red streaks on pearl"))
  example = litter.first_where(it => it.skin.jumps.first() == first_jump) else panic("one has it")
  expect looks(example) == words
}

test "each dose of yellow has its own word" {
  (white, yellow) = (Gamete {}, Gamete { yellow: true })
  pairs = [(white, white), (white, yellow), (yellow, white), (yellow, yellow)]
  expect pairs.map(((egg, pollen)) => "{starch(Genes { egg, pollen })}")
    == ["pearl", "cream", "butter", "gold"]
}
