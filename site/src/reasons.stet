// How the stud book puts a finding, and the reason for it, into words.
import ./gardener
import ./rules/entries
import ./rules/findings { Fact, Sighting, Step }
import ./rules/names { Name }

pub fn verdict(step: Step?) -> Str {
  if (step else return "Not known").shows.is_carried { "Carries" } else { "Lacks" }
}

pub fn explain(step: Step) -> Text {
  reason = match step.reason {
    :grans_word => return grans_word(step.shows)
    :another_packet_carries(other) =>
      return "Only one packet has the activator, and {other.title} has been shown to carry it."
    :child_of_sleeping_pearl => "Sleeping Pearl is one of its parents, and gives it to every child."
    :marked => "It’s marked, and a mark takes both genes."
    :fathered_a_patch(seen) => "{witness(seen)} has a broad patch, which only comes of an activator in the pollen. Its father is {father(seen)}."
    :mother_lacks(seen) => "{carrier(seen)}, but its mother, {mother(seen)}, lacks it. So it came from its father, {father(seen)}."
    :father_lacks(seen) => "{carrier(seen)}, but its father, {father(seen)}, lacks it. So it came from its mother, {mother(seen)}."
    :on_both_sides(seen) => if seen.mother == seen.father {
      "{carrier(seen)}, and has {mother(seen)} on both sides."
    } else {
      "{carrier(seen)}, and both of its parents are from this packet."
    }
    :both_parents_lack(seen) => if seen.mother == seen.father {
      "It has {mother(seen)} on both sides, and that plant lacks it."
    } else {
      "Its mother, {mother(seen)}, lacks it, and so does its father, {father(seen)}."
    }
  }

  // The plant that showed it may not be the one whose entry this is.
  if step.shows.subject is :packet(_) {
    "{reason} A packet’s plants are all alike."
  } else {
    reason
  }
}

fn grans_word(fact: Fact) -> Text {
  if fact.gene == :blocked { return "Of Gran’s four packets, just Sleeping Pearl has it." }
  "Gran’s activator is in one of the other three packets, and never in Sleeping Pearl."
}

fn mother(seen: Sighting) -> Name {
  entries.relative(seen.mother, seen.summer).title(gardener.nicknames)
}

fn father(seen: Sighting) -> Name {
  entries.relative(seen.father, seen.summer).title(gardener.nicknames)
}

fn witness(seen: Sighting) -> Text {
  given = seen.name else return "A kernel on the ear of {mother(seen)}"
  "{gardener.nicknames.name_of(given)}"
}

fn carrier(seen: Sighting) -> Text {
  if seen.pattern == :plain { return "{witness(seen)} has been shown to carry it" }
  "{witness(seen)} is marked and so carries it"
}
