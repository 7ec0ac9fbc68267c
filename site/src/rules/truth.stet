// The proofs that the stud book's findings are never false, and are never taken back.
import ./book { Book }
import ./dice { Seed }
import ./ear { Cross, Ear, Kernel, Parent }
import ./findings { Fact, Sighting, Step, Subject, is_finished, subject_named }
import ./garden { Garden, Saved }
import ./genes { Gamete, Genes, can_give }
import ./marks
import ./names { GivenName }
import ./packets { Packet }
import ./tally

// All that's hidden from the gardener: where the activator is, and each saved kernel's genes.
pub data Truth { luck: Seed, kernels: Map<GivenName, Genes> }

spec fn Truth.genes(self, subject: Subject) -> Genes {
  match subject {
    :packet(packet) => packet.genes(@luck)
    :kernel(name) => @kernels.get(name) else genes.true_breeding(Gamete {})
  }
}

spec fn Truth.genes_of(self, name: GivenName) -> Genes { @genes(subject_named(name)) }

spec fn Truth.bears_out(self, fact: Fact) -> Bool {
  (egg, pollen) = (@genes(fact.subject).egg, @genes(fact.subject).pollen)
  fact.is_carried == match fact.gene {
    :blocked => egg.blocked_color or pollen.blocked_color
    :activator => egg.activator or pollen.activator
  }
}

// Whether this kernel could come of the parents that were seen, and would look as that one did.
spec fn Truth.shows_as(self, kernel: Kernel, seen: Sighting) -> Bool {
  can_give(@genes_of(seen.mother), kernel.genes.egg)
    and can_give(@genes_of(seen.father), kernel.genes.pollen)
    and marks.pattern_of(kernel.skin()) == seen.pattern
    and (if seen.name is some(name) { @genes_of(name) == kernel.genes })
}

spec fn Truth.explains(self, sightings: [Sighting]) -> Bool {
  every seen in sightings {
    any kernel: Kernel { @shows_as(kernel, seen) }
  }
}

spec fn Truth.explains_book(self, written: Book) -> Bool {
  (every record in written.kernels {
    if book.sighting_of(record) is some(seen) {
      any kernel: Kernel { @shows_as(kernel, seen) }
    }
  }) and (every plant in written.plants { @explains(book.sightings_on(plant)) })
}

spec fn Truth.knows(self, parent: Parent) -> Bool { @genes_of(parent.name) == parent.genes }

spec fn Truth.knows_cross(self, cross: Cross) -> Bool {
  @knows(cross.mother) and (every pollen in cross.pollen { @knows(pollen.father) })
}

spec fn Truth.knows_ears(self, ears: [Ear]) -> Bool {
  every ear in ears { @knows_cross(ear.cross) }
}

spec fn Truth.knows_tin(self, tin: [Saved]) -> Bool {
  every saved in tin { @genes_of(saved.name) == saved.kernel.genes }
}

// Whether these are the real genes of all that's in this garden, and could have grown all that's in
// its book. That's so of a new garden, and each of a gardener's steps `stays_true`.
spec fn Truth.fits(self, garden: Garden) -> Bool {
  @luck == garden.luck
    and (every plot in garden.bed.plots {
      if plot is some(plant) { @knows(plant.parent) }
    })
    and @knows_ears(garden.rack)
    and @knows_tin(garden.tin)
    and @explains_book(garden.book)
}

pub proof fn a_new_garden_fits(truth: Truth) { claim truth.fits(Garden(truth.luck)) }

// Whether any truth that fitted before a step still fits, if it knows the kernel that was just
// saved.
pub spec fn stays_true(before: Garden, after: Garden) -> Bool {
  every truth: Truth {
    if truth.fits(before) and truth.knows_tin(after.tin) { truth.fits(after) }
  }
}

// A harvest stays true because each pattern that a tally counts is that of a kernel on its ear.
proof fn a_counted_pattern_is_true(truth: Truth, cross: Cross, father: Size, seen: Sighting) {
  require truth.knows_cross(cross) and father < cross.pollen.size
  require seen.name is none
    and seen.mother == cross.mother.name
    and seen.father == cross.pollen[father].father.name
  require tally.count_by_skin(cross, father, seen.pattern) > 0
  claim any kernel: Kernel { truth.shows_as(kernel, seen) }

  prove any kernel in cross.kernels() { truth.shows_as(kernel, seen) }
}

proof fn an_ears_tally_is_true(truth: Truth, ear: Ear) {
  require truth.knows_cross(ear.cross)
  claim truth.explains(book.sightings_on(book.plant_of(ear)))

  prove every father, row in tally.rows(ear.cross) {
    if book.biggest_pattern(row) is some(pattern) {
      seen = Sighting {
        name: none,
        mother: ear.cross.mother.name,
        father: row.name,
        summer: ear.summer,
        pattern,
      }

      any kernel: Kernel { truth.shows_as(kernel, seen) }
    }
  } by {
    if book.biggest_pattern(row) is some(pattern) {
      seen = Sighting {
        name: none,
        mother: ear.cross.mother.name,
        father: row.name,
        summer: ear.summer,
        pattern,
      }

      a_counted_pattern_is_true(truth, ear.cross, father, seen)
    }
  }
}

pub proof fn a_crops_tallies_are_true(ears: [Ear]) {
  claim every truth: Truth {
    every ear in ears {
      if truth.knows_cross(ear.cross) { truth.explains(book.sightings_on(book.plant_of(ear))) }
    }
  }

  prove every truth: Truth {
    every ear in ears {
      if truth.knows_cross(ear.cross) { truth.explains(book.sightings_on(book.plant_of(ear))) }
    }
  } by {
    if truth.knows_cross(ear.cross) { an_ears_tally_is_true(truth, ear) }
  }
}

// Whether none of these steps could lead from true facts to a false one.
spec fn Truth.allows(self, steps: [Step]) -> Bool {
  every step in steps {
    @bears_out(step.shows) or not step.given.all(fact => @bears_out(fact))
  }
}

proof fn the_packets_rules_are_sound(truth: Truth, packet: Packet) {
  claim truth.allows(findings.packet_steps(packet))
}

proof fn a_sightings_rules_are_sound(truth: Truth, seen: Sighting) {
  require any kernel: Kernel { truth.shows_as(kernel, seen) }
  claim truth.allows(findings.sighting_steps(seen))
}

proof fn the_rules_are_sound(truth: Truth, sightings: [Sighting]) {
  require truth.explains(sightings)
  claim truth.allows(findings.steps_for(sightings))

  prove every packet: Packet { truth.allows(findings.packet_steps(packet)) } by {
    the_packets_rules_are_sound(truth, packet)
  }

  prove every seen in sightings { truth.allows(findings.sighting_steps(seen)) } by {
    a_sightings_rules_are_sound(truth, seen)
  }
}

proof fn sound_steps_show_only_the_truth(truth: Truth, steps: [Step]) {
  require truth.allows(steps)
  claim every fact, _ in findings.deduce(steps) { truth.bears_out(fact) }

  // The true ones among the findings are finished by themselves, so there are no others.
  prove is_finished(findings.deduce(steps).keys().filter(fact => truth.bears_out(fact)), steps)
}

// This holds for any genes at all that could have grown what the book has seen.
pub proof fn no_finding_is_false(book: Book, truth: Truth) {
  require truth.explains_book(book)
  claim every fact, _ in book.findings() { truth.bears_out(fact) }

  the_rules_are_sound(truth, book.sightings())
  sound_steps_show_only_the_truth(truth, findings.steps_for(book.sightings()))
}

pub proof fn no_finding_is_taken_back(earlier: Book, later: Book) {
  require later.keeps(earlier)
  claim every fact, _ in earlier.findings() { later.findings().has(fact) }

  prove every seen in earlier.sightings() { later.sightings().has(seen) }

  more_sightings_take_nothing_back(earlier.sightings(), later.sightings())
}

proof fn more_sightings_take_nothing_back(few: [Sighting], more: [Sighting]) {
  require every seen in few { more.has(seen) }

  spec before = findings.deduce(findings.steps_for(few))
  spec after = findings.deduce(findings.steps_for(more))
  claim every fact, _ in before { after.has(fact) }

  prove every step in findings.steps_for(few) { findings.steps_for(more).has(step) }
  prove is_finished(after.keys(), findings.steps_for(few))
}
