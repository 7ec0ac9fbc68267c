// How the stud book puts an entry's looks, parents and fate into words.
import ../rules/entries { Entry, Status }
import ../rules/nicknames { Nicknames }
import ../rules/packets
import ../specimen
import ./kernels { looks }

// What the stud book says of whatever an older garden's save doesn't tell.
pub const not_recorded = "Not recorded"

pub fn status(now: Status) -> Text {
  match now {
    :in_the_tin => "In the tin"
    :growing => "Growing"
    :grown(summer) => "Grown in summer {summer}"
    :popped => "Popped"
  }
}

pub fn parents(entry: Entry, nicknames: Nicknames) -> Text {
  if packets.of_plant(entry.name()) is some(packet) { return "From the {packet.title} packet" }
  (mother, father) = entries.parents_of(entry.birth else return "Parents: {not_recorded}")
  "{mother.title(nicknames)} × {father.title(nicknames)}"
}

// A packet's plant was never a kernel under the lens, so it has no looks to tell.
pub fn looks_of(entry: Entry) -> Text? {
  if entry.id is not :kernel(_) { return none }
  looks(specimen.of((entry.birth else return "Looks: {not_recorded}").kernel))
}
