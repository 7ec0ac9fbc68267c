// The county fair's ribbons, for which every ear is judged as it's harvested.
import json { Json }
import ./ear { Ear, Kernel }
import ./marks
import ./names { GivenName }
import ./skin { Skin }

pub table Ribbon  | title: Str        | task: Str {
  first_spark     | "First Spark"     | "Grow a kernel with any color on it."
  detective       | "Detective"       | "On one bagged ear with three or more pollen parents, have just one of them father speckled kernels."
  rubies          | "Rubies"          | "Grow a kernel that’s marked in red."
  stardust        | "Stardust"        | "Grow a kernel with 40 or more marks, all of them freckles or specks."
  blue_moon       | "Blue Moon"       | "Grow a solid kernel, whose blocker left its very first cell."
  true_line       | "True Line"       | "Bag an ear, give it only its own pollen, and get color on every kernel."
  strawberry_snow | "Strawberry Snow" | "Best in show: a true line whose every kernel is red on pearl."
}

pub Ribbon is Json

// `kernel` is the one that's put on show.
pub data Award { key ribbon: Ribbon, summer: Int, mother: GivenName, kernel: Kernel }
pub Award is Json

// A kernel as the judge sees it, with its skin grown once for all of the ribbons.
data Exhibit { kernel: Kernel, skin: Skin }

// Returns the awards that these ears win, apart from those that have been won before.
pub fn judge(ears: [Ear], won: [Award]) -> List<Award> {
  // No ribbon is won twice.
  claim every award in result { not has(won, award.ribbon) }
  claim every later in 0..result.size {
    every earlier in 0..later { result[earlier].ribbon != result[later].ribbon }
  }

  claim every award in result { is_from(ears, award) }

  var awards = List<Award>()
  for entered in ears {
    invariant every award in awards { is_from(ears, award) }

    exhibits = entered.cross.kernels().map(kernel => Exhibit { kernel, skin: kernel.skin() })
    speckled = exhibits.filter(exhibit => not exhibit.skin.jumps.is_empty())
    for ribbon in Ribbon.all {
      if has(won, ribbon) or has(awards, ribbon) { continue }
      best = speckled.find_where(exhibit => is_prize_kernel(ribbon, exhibit)) else continue
      if not is_prize_ear(ribbon, entered, speckled) { continue }
      mother = entered.cross.mother.name
      awards.push(Award { ribbon, summer: entered.summer, mother, kernel: speckled[best].kernel })
    }
  }

  awards
}

// Whether the kernel on show is a speckled one, from an ear of the plant and the summer it names.
pub spec fn is_from(ears: [Ear], award: Award) -> Bool {
  not award.kernel.skin().jumps.is_empty()
    and (any entered in ears {
      entered.cross.mother.name == award.mother
        and entered.summer == award.summer
        and entered.cross.kernels().has(award.kernel)
    })
}

pub fn has(awards: [Award], ribbon: Ribbon) -> Bool { awards.any(award => award.ribbon == ribbon) }

fn is_prize_kernel(ribbon: Ribbon, exhibit: Exhibit) -> Bool {
  match ribbon {
    :rubies => exhibit.kernel.genes.pigment() == :red
    :stardust => exhibit.skin.jumps.size >= 40 and marks.pattern_of(exhibit.skin) == :freckled
    :blue_moon => exhibit.skin.is_colored(1)
    else => true
  }
}

fn is_prize_ear(ribbon: Ribbon, entered: Ear, speckled: [Exhibit]) -> Bool {
  match ribbon {
    :detective => entered.was_bagged
      and entered.cross.pollen.size >= 3
      and speckled.all(exhibit => exhibit.kernel.father == speckled[0].kernel.father)
    :true_line => is_true_line(entered, speckled)
    :strawberry_snow => is_true_line(entered, speckled) and speckled.all(is_red_on_pearl)
    else => true
  }
}

fn is_true_line(entered: Ear, speckled: [Exhibit]) -> Bool {
  is_selfed = entered.cross.pollen.all(pollen => pollen.father == entered.cross.mother)
  entered.was_bagged and is_selfed and speckled.size == ear.place_count
}

fn is_red_on_pearl(exhibit: Exhibit) -> Bool {
  exhibit.kernel.genes.pigment() == :red and exhibit.kernel.genes.yellow_dose() == 0
}
