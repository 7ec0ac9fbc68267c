// How the stud book puts a finding, and the reason for it, into words.
import ../rules/entries
import ../rules/findings { Fact, Sighting, Step }
import ../rules/names { Name }
import ../rules/nicknames { Nicknames }

pub fn verdict(step: Step?) -> Str {
  if (step else return "Not known").shows.is_carried { "Carries" } else { "Lacks" }
}

pub fn explain(step: Step, nicknames: Nicknames) -> Text {
  reason = match step.reason {
    :grans_word => return grans_word(step.shows)
    :another_packet_carries(other) =>
      return "Only one packet has the activator, and {other.title} has been shown to carry it."
    :child_of_sleeping_pearl => "Sleeping Pearl is one of its parents, and gives it to every child."
    :marked => "It’s marked, and a mark takes both genes."
    :fathered_a_patch(seen) => {
      (_, father) = parents(seen, nicknames)
      "{witness(seen, nicknames)} has a broad patch, which only comes of an activator in the pollen. Its father is {father}."
    }
    :mother_lacks(seen) => {
      (mother, father) = parents(seen, nicknames)
      "{carrier(seen, nicknames)}, but its mother, {mother}, lacks it. So it came from its father, {father}."
    }
    :father_lacks(seen) => {
      (mother, father) = parents(seen, nicknames)
      "{carrier(seen, nicknames)}, but its father, {father}, lacks it. So it came from its mother, {mother}."
    }
    :on_both_sides(seen) => {
      (mother, _) = parents(seen, nicknames)
      if seen.mother == seen.father {
        "{carrier(seen, nicknames)}, and has {mother} on both sides."
      } else {
        "{carrier(seen, nicknames)}, and both of its parents are from this packet."
      }
    }
    :both_parents_lack(seen) => {
      (mother, father) = parents(seen, nicknames)
      if seen.mother == seen.father {
        "It has {mother} on both sides, and that plant lacks it."
      } else {
        "Its mother, {mother}, lacks it, and so does its father, {father}."
      }
    }
  }

  // The plant that showed it may not be the one whose entry this is.
  if step.shows.subject is :packet(_) {
    "{reason} A packet’s plants are all alike."
  } else {
    reason
  }
}

fn grans_word(fact: Fact) -> Text {
  if fact.gene == :blocked { return "Of Gran’s four packets, just Sleeping Pearl has it." }
  "Gran’s activator is in one of the other three packets, and never in Sleeping Pearl."
}

// The mother, and then the father.
fn parents(seen: Sighting, nicknames: Nicknames) -> (Name, Name) {
  mother = entries.relative(seen.mother, seen.summer)
  father = entries.relative(seen.father, seen.summer)
  (mother.title(nicknames), father.title(nicknames))
}

fn witness(seen: Sighting, nicknames: Nicknames) -> Text {
  if seen.name is some(given) { return "{nicknames.name_of(given)}" }
  "A kernel on the ear of {entries.relative(seen.mother, seen.summer).title(nicknames)}"
}

fn carrier(seen: Sighting, nicknames: Nicknames) -> Text {
  if seen.pattern == :plain {
    return "{witness(seen, nicknames)} has been shown to carry it"
  }

  "{witness(seen, nicknames)} is marked and so carries it"
}
