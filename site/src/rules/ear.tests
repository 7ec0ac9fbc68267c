import ./genes { Gamete, true_breeding }

fn parent(name: GivenName, gamete: Gamete) -> Parent {
  Parent { name, genes: true_breeding(gamete) }
}

fn mixed_ear(seed: Seed) -> Cross {
  Cross {
    mother: parent("Sleeper", Gamete { blocked_color: true }),
    pollen: [
      Pollen { father: parent("Spark", Gamete { activator: true }), share: 3 },
      Pollen { father: parent("Gold", Gamete { yellow: true }), share: 1 },
    ],
    seed,
  }
}

test "an ear with no pollen has no kernels" {
  expect Cross { ..mixed_ear(1), pollen: [] }.kernels().is_empty()
}

test "a kernel shows its own father's genes, and never the other's" {
  kernels = mixed_ear(1).kernels()
  expect kernels.size == 280
  for kernel in kernels {
    expect kernel.skin().jumps.is_empty() == (kernel.father == 1)
    expect (kernel.genes.yellow_dose() > 0) == (kernel.father == 1)
  }
}

test "neighbors have different fathers, in proportion to the pollen" {
  kernels = List.filled_by(10, seed => mixed_ear(u32(seed))).flat_map(cross => cross.kernels())
  expect 620 < kernels.count(kernel => kernel.father == 1) < 780

  // Two independent draws at three to one differ 3 times in 8.
  changes = List.filled_by(2799, i => kernels[i].father != kernels[i + 1].father)
  expect 950 < changes.count(differs => differs) < 1150
}

test "a hybrid that pollinates itself gives Mendel's nine to seven" {
  hybrid = Parent {
    name: "Hybrid",
    genes: Genes { egg: Gamete { blocked_color: true }, pollen: Gamete { activator: true } },
  }

  pollen: List<Pollen> = [Pollen { father: hybrid, share: 1 }]
  ears = List.filled_by(4, seed => Cross { mother: hybrid, pollen, seed: u32(seed) })
  speckled = ears.flat_map(ear => ear.kernels()).count(kernel => not kernel.skin().jumps.is_empty())
  expect 580 < speckled < 680  // Nine sixteenths of 1,120 is 630.
}

test "a kernel's pattern is that of its whole skin" (kernel: Kernel) {
  expect kernel.pattern() == marks.pattern_of(kernel.skin())
}
