// The sentence under the lens, and the proof that it gives no hidden gene away.
import ../rules/ear { Cross }
import ../rules/findings { Findings, lacks_activator }
import ../rules/marks
import ../specimen { Specimen }

// What can be told about a kernel's genes from its looks, and from what the stud book has shown of
// its parents. `cross` is the one that it grew from.
pub fn inference(specimen: Specimen, cross: Cross, shown: Findings) -> Str {
  require specimen.kernel.father < cross.pollen.size

  spec genes = specimen.kernel.genes
  claim if result.contains("came in the pollen") {
    genes.pollen.activator and not genes.egg.activator
  }

  claim if result.contains("just one parent") { genes.pollen.activator != genes.egg.activator }

  // Three doses take the activator from both parents, so no sentence speaks of them once either
  // has been shown to lack it.
  spec parents = [cross.mother.name, cross.father_of(specimen.kernel).name]
  spec is_ruled_out = any fact, _ in shown {
    fact.gene == :activator
      and not fact.is_carried
      and (any name in parents { fact.subject == findings.subject_named(name) })
  }

  claim if is_ruled_out { not result.contains("three doses") }

  spec is_freckled = marks.pattern_of(specimen.skin) == :freckled
  claim result.contains("a sign of three doses") == (is_freckled and not is_ruled_out)
  claim result.contains("one parent lacks the activator") == (is_freckled and is_ruled_out)

  (mother, father) = (cross.mother.name, cross.father_of(specimen.kernel).name)
  match marks.pattern_of(specimen.skin) {
    :plain => "It almost surely lacks the activator or the blocked gene. A cross will tell which."
    :patched => "Jumps this early mean a single dose of the activator, which came in the pollen."
    :streaked => "Streaks mean one or two doses of the activator, so it came from just one parent."
    :freckled if lacks_activator(shown, mother) or lacks_activator(shown, father) =>
      "Only late jumps, by chance. The stud book shows that one parent lacks the activator."
    :freckled => "Only late jumps: a sign of three doses of the activator, and the thicker they lie, the surer."
  }
}

// Two kernels with one pattern, whose parents have the same names, get the same sentence, whatever
// genes they or their parents hide.
pub proof fn the_lens_keeps_secrets(
  one: Specimen,
  cross: Cross,
  other: Specimen,
  other_cross: Cross,
  shown: Findings,
) {
  require one.kernel.father < cross.pollen.size and other.kernel.father < other_cross.pollen.size
  require marks.pattern_of(one.skin) == marks.pattern_of(other.skin)
  require cross.mother.name == other_cross.mother.name
  require cross.father_of(one.kernel).name == other_cross.father_of(other.kernel).name
  claim inference(one, cross, shown) == inference(other, other_cross, shown)
}
