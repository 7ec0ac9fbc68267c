import ../helpers/gardens { after_test_cross }
import ./ear { Cross, Ear, Parent, Pollen }
import ./genes { Gamete, Genes, true_breeding }

const jumper = Gamete { blocked_color: true, activator: true }

// The first of the gametes is the mother's, and `fathers` are positions among them.
fn ribbons_for(gametes: [Gamete], fathers: [Int], was_bagged: Bool = true) -> List<Text> {
  plants = List.filled_by(gametes.size, i => Parent {
    name: GivenName("{i}"),
    genes: true_breeding(gametes[i]),
  })

  pollen = fathers.map(i => Pollen { father: plants[i], share: 1 })
  entered = Ear {
    id: 1,
    summer: 1,
    was_bagged,
    cross: Cross { mother: plants[0], pollen, seed: 1 },
  }

  judge([entered, entered], []).map(award => award.ribbon.name)
}

test "a plain ear and a bare one win nothing" {
  expect ribbons_for([Gamete { blocked_color: true }], [0]).is_empty()
  expect ribbons_for([jumper], []).is_empty()
}

test "a true line has to be bagged and selfed, and best in show has to be red on pearl" {
  fine_red: List<Text> = ["first_spark", "rubies", "stardust"]
  expect ribbons_for([jumper], [0]) == fine_red + ["true_line", "strawberry_snow"]
  expect ribbons_for([jumper], [0], was_bagged: false) == fine_red
  expect ribbons_for([jumper, jumper], [1]) == fine_red
  expect ribbons_for([Gamete { ..jumper, yellow: true }], [0]) == fine_red + ["true_line"]
  expect ribbons_for([Gamete { ..jumper, purple: true }], [0])
    == ["first_spark", "stardust", "true_line"]
}

// The ribbons for a bagged ear that has only its own pollen.
fn ribbons_when_selfed(egg: Gamete, pollen: Gamete) -> List<Ribbon> {
  mother = Parent { name: "Hybrid", genes: Genes { egg, pollen } }
  cross = Cross { mother, pollen: [Pollen { father: mother, share: 1 }], seed: 1 }
  judge([Ear { id: 1, summer: 1, was_bagged: true, cross }], []).map(award => award.ribbon)
}

test "a line that still throws plain, purple or yellow kernels doesn't breed true for them" {
  for lacking in [Gamete { activator: true }, Gamete { blocked_color: true }] {
    won = ribbons_when_selfed(jumper, lacking)
    expect won.has(:first_spark) and not won.has(:true_line) and not won.has(:strawberry_snow)
  }

  for hidden in [Gamete { ..jumper, purple: true }, Gamete { ..jumper, yellow: true }] {
    won = ribbons_when_selfed(jumper, hidden)
    expect won.has(:true_line) and not won.has(:strawberry_snow)
  }
}

test "a twin's pollen spoils a true line, even beside the ear's own" {
  expect ribbons_for([jumper, jumper], [0, 1]) == ["first_spark", "rubies", "stardust"]
}

// Cell 128 is the first of round 7, where the freckles begin.
test "Stardust takes forty marks, and not one of them a streak" {
  var seen = Set<(Int, Bool)>()
  for pollen in [Gamete {}, Gamete { blocked_color: true }, Gamete { activator: true }, jumper] {
    for seed in 0..300 {
      kernel = Kernel { place: 0, father: 0, genes: Genes { egg: jumper, pollen }, seed: u32(seed) }
      skin = kernel.skin()
      is_fine = skin.jumps.all(jump => jump >= 128)
      seen.add((skin.jumps.size, is_fine))
      expect is_prize_kernel(:stardust, Exhibit { kernel, skin })
        == (skin.jumps.size >= 40 and is_fine)
    }
  }

  expect [(39, true), (40, true), (40, false)].all(edge => seen.has(edge))
}

test "a detective needs a bag, three suspects and one culprit" {
  plants = [Gamete { blocked_color: true }, Gamete {}, Gamete { activator: true }, jumper]
  expect ribbons_for(plants, [0, 1, 2]).has("detective")
  expect not ribbons_for(plants, [0, 1, 2], was_bagged: false).has("detective")
  expect not ribbons_for(plants, [1, 2]).has("detective")
  expect not ribbons_for(plants, [1, 2, 3]).has("detective")
}

// How promising a kernel looks, to a gardener who can't see its genes.
fn promise(kernel: Kernel) -> Int {
  skin = kernel.skin()
  if skin.jumps.is_empty() { return 0 }
  red = if kernel.genes.pigment() == :red { 400 } else { 0 }
  pearl = if kernel.genes.yellow_dose() == 0 { 200 } else { 0 }
  fine = if marks.pattern_of(skin) == :freckled { 100 } else { 0 }
  red + pearl + fine + skin.jumps.size
}

test "a gardener who goes by looks alone wins best in show within five summers" {
  set_time_limit(120s)
  var garden = after_test_cross(u32(each(0..6)))
  for _ in 2..=5 {
    latest = copy garden.rack[0]
    best = latest.leftovers().max_by(promise) else panic("the ear was pollinated")
    expect garden.sow_saved(garden.pick(latest.id, best.place) else panic("it's on the ear"))
    garden.bed.set_bagged(0, true)
    garden.bed.dust(0, 0)
    garden.harvest()
  }

  for ribbon in Ribbon.all {
    count = garden.awards.count(award => award.ribbon == ribbon)
    expect count == 1 or (count == 0 and ribbon == :blue_moon)
  }
}

test "Blue Moon goes to a kernel whose every cell is colored" {
  mother = Parent { name: "Sleeper", genes: true_breeding(Gamete { blocked_color: true }) }
  pollen: List<Pollen> = [
    Pollen { father: Parent { name: "Jumper", genes: true_breeding(jumper) }, share: 1 },
  ]
  ears = List.filled_by(4, id => Ear {
    id,
    summer: 1,
    was_bagged: true,
    cross: Cross { mother, pollen, seed: u32(id) },
  })

  winners = judge(ears, []).filter(award => award.ribbon == :blue_moon)
  expect winners.map(award => award.kernel.skin().colored_count()) == [1024]
}
