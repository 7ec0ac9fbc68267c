// What has been shown of each packet's and each saved kernel's genes, by the stud book's six rules.
// Nothing here is given a gene or the garden's luck, so it has no secret to give away.
import ./marks { Pattern }
import ./names { GivenName }
import ./packets { Packet }

pub table Gene | title: Str {
  blocked      | "Blocked gene"
  activator    | "Activator"
}

// A packet and all of its plants share their findings, so they're one subject.
pub type Subject = packet(Packet) | kernel(name: GivenName)

pub fn subject_named(name: GivenName) -> Subject {
  if packets.of_plant(name) is some(packet) { :packet(packet) } else { :kernel(name) }
}

pub data Fact { subject: Subject, gene: Gene, is_carried: Bool }

fn carries(subject: Subject, gene: Gene) -> Fact { Fact { subject, gene, is_carried: true } }

fn lacks(subject: Subject, gene: Gene) -> Fact { Fact { subject, gene, is_carried: false } }

// What a gardener can see of a kernel. It has a name if it was saved, and `summer` is its parents'.
pub data Sighting {
  name: GivenName?,
  mother: GivenName,
  father: GivenName,
  summer: Int?,
  pattern: Pattern,
}

pub type Reason =
  | grans_word
  | another_packet_carries(Packet)
  | child_of_sleeping_pearl
  | marked
  | fathered_a_patch(Sighting)
  | mother_lacks(Sighting)
  | father_lacks(Sighting)
  | on_both_sides(Sighting)
  | both_parents_lack(Sighting)

// One use of a rule. It shows a fact once all that it's `given` has been shown.
pub data Step { given: List<Fact> = [], shows: Fact, reason: Reason }

// Rules 1 and 2.
pub fn packet_steps(packet: Packet) -> List<Step> {
  subject = Subject.packet(packet)
  if packet == :sleeping_pearl {
    return [
      Step { shows: carries(subject, :blocked), reason: :grans_word },
      Step { shows: lacks(subject, :activator), reason: :grans_word },
    ]
  }

  others = Packet.all.filter(other => other != packet)
  [Step { shows: lacks(subject, :blocked), reason: :grans_word }] + others.map(other => Step {
    given: [carries(:packet(other), :activator)],
    shows: lacks(subject, :activator),
    reason: :another_packet_carries(other),
  })
}

// Rules 3, 1 and 6, which tell of the kernel itself.
fn kernel_steps(seen: Sighting, gene: Gene) -> List<Step> {
  kernel = subject_named(seen.name else return [])
  (mother, father) = (subject_named(seen.mother), subject_named(seen.father))
  shows = carries(kernel, gene)
  if seen.pattern != :plain { return [Step { shows, reason: :marked }] }
  if gene == :blocked
      and (mother == :packet(:sleeping_pearl) or father == :packet(:sleeping_pearl)) {
    return [Step { shows, reason: :child_of_sleeping_pearl }]
  }

  given: List<Fact> = [lacks(mother, gene), lacks(father, gene)]
  [Step { given, shows: lacks(kernel, gene), reason: :both_parents_lack(seen) }]
}

// Rules 4 and 5, which tell of its parents.
fn parent_steps(seen: Sighting, gene: Gene) -> List<Step> {
  (mother, father) = (subject_named(seen.mother), subject_named(seen.father))

  // A marked kernel carries both genes, but a plain one has to be shown to.
  given: List<Fact> = if seen.pattern != :plain {
    []
  } else {
    [carries(subject_named(seen.name else return []), gene)]
  }

  steps: List<Step> = if mother == father {
    [Step { given, shows: carries(mother, gene), reason: :on_both_sides(seen) }]
  } else {
    [
      Step {
        given: given + [lacks(mother, gene)],
        shows: carries(father, gene),
        reason: :mother_lacks(seen),
      },
      Step {
        given: given + [lacks(father, gene)],
        shows: carries(mother, gene),
        reason: :father_lacks(seen),
      },
    ]
  }

  if gene != :activator or seen.pattern != :patched { return steps }
  [Step { shows: carries(father, gene), reason: :fathered_a_patch(seen) }] + steps
}

pub fn sighting_steps(seen: Sighting) -> List<Step> {
  Gene.all.flat_map(gene => kernel_steps(seen, gene) + parent_steps(seen, gene))
}

pub fn steps_for(sightings: [Sighting]) -> List<Step> {
  Packet.all.flat_map(packet_steps) + sightings.flat_map(sighting_steps)
}

// Each fact that has been shown, with the step that first showed it.
pub type Findings = Map<Fact, Step>

// Whether these steps lead from these facts to no others.
pub spec fn is_finished(facts: [Fact], steps: [Step]) -> Bool {
  every step in steps {
    facts.has(step.shows) or not step.given.all(fact => facts.has(fact))
  }
}

// Takes the steps until nothing more follows. A step only rests on earlier ones, so no reason goes
// round in a circle.
pub fn deduce(steps: [Step]) -> Findings {
  claim is_finished(result.keys(), steps)

  // Nothing is shown that any other finished set of findings could do without.
  claim every other: List<Fact> {
    not is_finished(other, steps) or (every fact, _ in result { other.has(fact) })
  }

  // Each fact comes with a step that shows it, from facts that have been shown too.
  claim every fact, step in result {
    step.shows == fact and steps.has(step) and step.given.all(given => result.has(given))
  }

  var shown = Findings()
  loop {
    before = shown.size
    for at, step in steps {
      invariant shown.size >= before
      invariant shown.size > before or is_finished(shown.keys(), steps[..at])

      if not shown.has(step.shows) and step.given.all(fact => shown.has(fact)) {
        shown[step.shows] = step
      }
    }

    if shown.size == before { return shown }
  }
}

// Returns the step that shows that the subject carries the gene, or lacks it, if there is one.
pub fn about(shown: Findings, subject: Subject, gene: Gene) -> Step? {
  shown.get(carries(subject, gene)) else shown.get(lacks(subject, gene))
}

// Whether that has been shown of the plant that has this given name.
pub fn lacks_activator(shown: Findings, name: GivenName) -> Bool {
  shown.has(lacks(subject_named(name), :activator))
}
