// How the page describes kernels and their marks.
import ./replay { Replay }
import ./rules/cells { Cell, Round, ripe_count }
import ./rules/ear { Cross, Ear }
import ./rules/entries { Entry, Status }
import ./rules/findings { Findings, lacks_activator }
import ./rules/keepsake
import ./rules/genes { Genes }
import ./rules/marks { Mark }
import ./rules/names { GivenName }
import ./rules/nicknames { Nicknames, Refusal, most_characters }
import ./rules/packets
import ./rules/skin { Skin }
import ./specimen { Specimen }

pub fn starch(genes: Genes) -> Str {
  match genes.yellow_dose() {
    0 => "pearl"
    1 => "cream"
    2 => "butter"
    else => "gold"
  }
}

// Such as "Purple streaks on cream".
pub fn looks(specimen: Specimen) -> Text {
  genes = specimen.kernel.genes
  color = if genes.pigment() == :red { "Red" } else { "Purple" }
  if specimen.skin.is_colored(1) { return "Solid {genes.pigment().name}" }
  match marks.pattern_of(specimen.skin) {
    :plain => "Plain {starch(genes)}"
    :freckled => "{color} freckles on {starch(genes)}"
    :streaked => "{color} streaks on {starch(genes)}"
    :patched => "{color} patches on {starch(genes)}"
  }
}

pub fn title(ear: Ear, nicknames: Nicknames) -> Text {
  if ear == keepsake.last_ear { return "Gran’s last ear" }
  fathers = ear.cross.pollen.map(it => it.father.name)
  cross_title(ear.cross.mother.name, fathers, ear.was_bagged, nicknames)
}

pub fn cross_title(
  mother: GivenName,
  fathers: [GivenName],
  was_bagged: Bool,
  nicknames: Nicknames,
) -> Text {
  name = nicknames.name_of(mother)
  if not was_bagged { return "{name}, open to the wind" }
  match fathers {
    [] => "{name}, bare"
    [only] => if only == mother { "{name} × itself" } else { "{name} × {nicknames.name_of(only)}" }
    else => "{name} × {fathers.size} plants"
  }
}

// Such as "a, b and c".
pub fn listed(items: [Text]) -> Text {
  last = items.last() else return ""
  if items.size == 1 { last } else { "{items[..items.size - 1].join(", ")} and {last}" }
}

pub fn census(skin: Skin) -> Text {
  if skin.jumps.is_empty() {
    return "The blocker never jumped, or there was none to jump."
  }

  found = Mark.all.filter(mark => marks.count(skin, mark) > 0)
  counts = found.map(mark => marks.count(skin, mark).with_noun(mark.noun, mark.plural))
  "{skin.jumps.size.with_noun("jump", "jumps")} left {listed(counts)}."
}

pub fn progress(moment: Replay, skin: Skin) -> Text {
  stage = if moment.is_ripe() { "Ripe" } else { "Round {moment.round()}" }
  cell_count = Int(moment.cell_count()).with_noun("cell", "cells")
  "{stage}: {cell_count}, {moment.colored_count(skin).with_commas()} colored"
}

pub fn story_of(jump: Cell) -> Text {
  size = cells.patch_size(jump)
  born = "The blocker left a cell in round {cells.round_of(jump)}"
  match size {
    1 => "{born}, the last one. That cell never divided, so this speck is just itself."
    cells.ripe_count =>
      "The blocker left the very first cell, so all 1,024 of its descendants have color."
    else => "{born}. This {marks.mark_of(jump).noun} is that cell’s {size} descendants."
  }
}

pub fn verdict(jump: Cell, guess: Round) -> Text {
  miss = guess - cells.round_of(jump)
  if miss == 0 { return "Just right!" }
  "{miss.abs().with_noun("round", "rounds")} too {if miss < 0 { "early" } else { "late" }}."
}

// What can be told about a kernel's genes from its looks, and from what the stud book has shown of
// its parents. `cross` is the one that it grew from.
pub fn inference(specimen: Specimen, cross: Cross, shown: Findings) -> Str {
  require specimen.kernel.father < cross.pollen.size

  spec genes = specimen.kernel.genes
  claim if result.contains("came in the pollen") {
    genes.pollen.activator and not genes.egg.activator
  }

  claim if result.contains("just one parent") { genes.pollen.activator != genes.egg.activator }

  // Three doses take the activator from both parents, so no sentence speaks of them once either
  // has been shown to lack it.
  spec parents = [cross.mother.name, cross.pollen[specimen.kernel.father].father.name]
  spec is_ruled_out = any fact, _ in shown {
    fact.gene == :activator
      and not fact.is_carried
      and (any name in parents { fact.subject == findings.subject_named(name) })
  }

  claim if is_ruled_out { not result.contains("three doses") }

  spec is_freckled = marks.pattern_of(specimen.skin) == :freckled
  claim result.contains("a sign of three doses") == (is_freckled and not is_ruled_out)
  claim result.contains("one parent lacks the activator") == (is_freckled and is_ruled_out)

  (mother, father) = (cross.mother.name, cross.pollen[specimen.kernel.father].father.name)
  match marks.pattern_of(specimen.skin) {
    :plain => "It almost surely lacks the activator or the blocked gene. A cross will tell which."
    :patched => "Jumps this early mean a single dose of the activator, which came in the pollen."
    :streaked => "Streaks mean one or two doses of the activator, so it came from just one parent."
    :freckled if lacks_activator(shown, mother) or lacks_activator(shown, father) =>
      "Only late jumps, by chance. The stud book shows that one parent lacks the activator."
    :freckled => "Only late jumps: a sign of three doses of the activator, and the thicker they lie, the surer."
  }
}

// Two kernels with one pattern, whose parents have the same names, get the same sentence, whatever
// genes they or their parents hide.
pub proof fn the_lens_keeps_secrets(
  one: Specimen,
  cross: Cross,
  other: Specimen,
  other_cross: Cross,
  shown: Findings,
) {
  require one.kernel.father < cross.pollen.size and other.kernel.father < other_cross.pollen.size
  require marks.pattern_of(one.skin) == marks.pattern_of(other.skin)
  require cross.mother.name == other_cross.mother.name
  require cross.pollen[one.kernel.father].father.name
    == other_cross.pollen[other.kernel.father].father.name
  claim inference(one, cross, shown) == inference(other, other_cross, shown)
}

// What the stud book says of whatever an older garden's save doesn't tell.
pub const not_recorded = "Not recorded"

pub fn status(now: Status) -> Text {
  match now {
    :in_the_tin => "In the tin"
    :growing => "Growing"
    :grown(summer) => "Grown in summer {summer}"
    :popped => "Popped"
  }
}

pub fn refusal(why: Refusal) -> Text {
  match why {
    :blank => "A name needs at least one character that isn’t a space."
    :too_long => "That’s too long. A name can have up to {most_characters} characters."
    :like_a_packets_plant => "That name is kept for one of Gran’s packets and its plants."
    :like_the_pages_words => "The page uses those words itself, so they can’t be a kernel’s name."
    :taken(name) => "Another kernel is already called {name}."
  }
}

pub fn parents(entry: Entry, nicknames: Nicknames) -> Text {
  if packets.of_plant(entry.name()) is some(packet) { return "From the {packet.title} packet" }
  (mother, father) = entries.parents_of(entry.birth else return "Parents: {not_recorded}")
  "{mother.title(nicknames)} × {father.title(nicknames)}"
}

// A packet's plant was never a kernel under the lens, so it has no looks to tell.
pub fn looks_of(entry: Entry) -> Text? {
  if entry.id is not :kernel(_) { return none }
  looks(specimen.of((entry.birth else return "Looks: {not_recorded}").kernel))
}
