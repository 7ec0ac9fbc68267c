// The county fair's ribbons, for which every ear is judged as it's harvested.
import json { Json }
import ./ear { Ear, Kernel }
import ./marks
import ./names { GivenName }
import ./skin { Skin }

pub table Ribbon  | title: Str        | task: Str {
  first_spark     | "First Spark"     | "Grow a kernel with any color on it."
  detective       | "Detective"       | "On one bagged ear with three or more pollen parents, have just one of them father speckled kernels."
  rubies          | "Rubies"          | "Grow a kernel that’s marked in red."
  stardust        | "Stardust"        | "Grow a kernel with 40 or more marks, all of them freckles or specks."
  blue_moon       | "Blue Moon"       | "Grow a solid kernel, whose blocker left its very first cell."
  true_line       | "True Line"       | "Bag an ear, give it only its own pollen, and get color on every kernel."
  strawberry_snow | "Strawberry Snow" | "Best in show: a true line whose every kernel is red on pearl."
}

pub Ribbon is Json

// `kernel` is the one that's put on show.
pub data Award { key ribbon: Ribbon, summer: Int, mother: GivenName, kernel: Kernel }
pub Award is Json

data Entry { kernel: Kernel, skin: Skin }

// Returns the awards that these ears win, apart from those that have been won before.
pub fn judge(ears: [Ear], won: [Award]) -> List<Award> {
  // No ribbon is won twice.
  claim every award in result { not has(won, award.ribbon) }
  claim every later in 0..result.size {
    every earlier in 0..later { result[earlier].ribbon != result[later].ribbon }
  }

  claim every award in result { is_from(ears, award) }

  var awards = List<Award>()
  for entered in ears {
    invariant every award in awards { is_from(ears, award) }

    entries = entered.cross.kernels().map(kernel => Entry { kernel, skin: kernel.skin() })
    speckled = entries.filter(entry => not entry.skin.jumps.is_empty())
    for ribbon in Ribbon.all {
      if has(won, ribbon) or has(awards, ribbon) { continue }
      best = speckled.find_where(entry => is_prize_kernel(ribbon, entry)) else continue
      if not is_prize_ear(ribbon, entered, speckled) { continue }
      mother = entered.cross.mother.name
      awards.push(Award { ribbon, summer: entered.summer, mother, kernel: speckled[best].kernel })
    }
  }

  awards
}

// Whether the kernel on show is a speckled one, from an ear of the plant and the summer it names.
pub spec fn is_from(ears: [Ear], award: Award) -> Bool {
  not award.kernel.skin().jumps.is_empty()
    and (any entered in ears {
      entered.cross.mother.name == award.mother
        and entered.summer == award.summer
        and entered.cross.kernels().has(award.kernel)
    })
}

pub fn has(awards: [Award], ribbon: Ribbon) -> Bool { awards.any(award => award.ribbon == ribbon) }

fn is_prize_kernel(ribbon: Ribbon, entry: Entry) -> Bool {
  match ribbon {
    :rubies => entry.kernel.genes.pigment() == :red
    :stardust => entry.skin.jumps.size >= 40 and marks.pattern_of(entry.skin) == :freckled
    :blue_moon => entry.skin.is_colored(1)
    else => true
  }
}

fn is_prize_ear(ribbon: Ribbon, entered: Ear, speckled: [Entry]) -> Bool {
  match ribbon {
    :detective => entered.was_bagged
      and entered.cross.pollen.size >= 3
      and speckled.all(entry => entry.kernel.father == speckled[0].kernel.father)
    :true_line => is_true_line(entered, speckled)
    :strawberry_snow => is_true_line(entered, speckled) and speckled.all(is_red_on_pearl)
    else => true
  }
}

fn is_true_line(entered: Ear, speckled: [Entry]) -> Bool {
  is_selfed = entered.cross.pollen.all(pollen => pollen.father == entered.cross.mother)
  entered.was_bagged and is_selfed and speckled.size == ear.place_count
}

fn is_red_on_pearl(entry: Entry) -> Bool {
  entry.kernel.genes.pigment() == :red and entry.kernel.genes.yellow_dose() == 0
}
