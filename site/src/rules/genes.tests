const everything = Gamete { blocked_color: true, activator: true, purple: true, yellow: true }

test "a plant with one copy of each gene gives all sixteen gametes about equally" {
  parent = Genes { egg: everything, pollen: Gamete {} }
  var counts = Map<Gamete, Int>()
  for seed in 0..3200 { counts.get_or_insert(parent.gamete(u32(seed)), 0) += 1 }
  expect counts.size == 16
  expect counts.all((_, count) => 150 < count < 250)
}

test "the mother's copy counts twice, and the pollen's once" {
  from_mother = Genes { egg: everything, pollen: Gamete {} }
  from_father = Genes { egg: Gamete {}, pollen: everything }
  expect from_mother.activator_dose() == 2 and from_father.activator_dose() == 1
  expect from_mother.blocked_dose() == 2 and from_father.blocked_dose() == 1
  expect from_mother.yellow_dose() == 2 and from_father.yellow_dose() == 1
  expect true_breeding(everything).activator_dose() == 3
  expect true_breeding(Gamete {}).activator_dose() == 0
}

test "one purple copy hides red" {
  expect Genes { egg: Gamete {}, pollen: Gamete { purple: true } }.pigment() == :purple
  expect Genes { egg: Gamete { purple: true }, pollen: Gamete {} }.pigment() == :purple
  expect true_breeding(Gamete {}).pigment() == :red
}
