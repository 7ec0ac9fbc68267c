// The seed packets in Gran's tin. All of them look plain. Sleeping Pearl has the blocked color
// gene, and just one of the three strangers has the activator. Which one differs from garden to
// garden.
import ./dice { Seed }
import ./genes { Gamete, Genes }
import ./names { GivenName }

pub table Packet | title: Str       | note: Str {
  sleeping_pearl | "Sleeping Pearl" | "“Has color in her, but it’s blocked.”"
  millers_gold   | "Miller’s Gold"  | "“From the mill. Pops big.”"
  moonshine      | "Moonshine"      | "“Swapped for a jar of plums.”"
  buttercup      | "Buttercup"      | "“Found in a coat pocket.”"
}

const strangers = [Packet.millers_gold, Packet.moonshine, Packet.buttercup]

pub fn carrier(luck: Seed) -> Packet {
  claim result != :sleeping_pearl

  strangers[dice.below(luck, -1, strangers.size)]
}

// The packet that a plant of this name was sown from, or none if it grew from a saved kernel.
pub fn of_plant(name: GivenName) -> Packet? {
  Packet.all.first_where(it => Str(name).starts_with(it.title))
}

pub fn Packet.genes(self, luck: Seed) -> Genes {
  claim (result.activator_dose() > 0) == (self == carrier(luck))
  claim (result.blocked_dose() > 0) == (self == :sleeping_pearl)

  // Every hybrid with a stranger hides red, so the first speckled kernel is never a dead end.
  claim self == :sleeping_pearl or result.pigment() == :red

  activator = self == carrier(luck)
  match self {
    :sleeping_pearl => genes.true_breeding(Gamete { blocked_color: true, purple: true })
    :millers_gold => Genes {
      egg: Gamete { yellow: true },
      pollen: Gamete { yellow: true, activator },
    }
    :moonshine => Genes { egg: Gamete {}, pollen: Gamete { activator } }
    :buttercup => Genes { egg: Gamete {}, pollen: Gamete { yellow: true, activator } }
  }
}

test "each stranger is the carrier in some gardens" {
  carriers = List.filled_by(90, luck => carrier(u32(luck)))
  for stranger in strangers { expect carriers.count(packet => packet == stranger) > 15 }
}
