// Gran's last ear, which is on the bench when the page first opens. It's far too old to sprout.
import ./ear { Cross, Ear, Parent, Pollen }
import ./garden { Garden }
import ./genes { Gamete, Genes }

const harlequin = Parent {
  name: "Harlequin",
  genes: Genes {
    egg: Gamete { blocked_color: true, activator: true, purple: true },
    pollen: Gamete { blocked_color: true, yellow: true },
  },
}

const ember = Parent {
  name: "Ember",
  genes: Genes {
    egg: Gamete { blocked_color: true, activator: true },
    pollen: Gamete { activator: true },
  },
}

pub const cross = Cross {
  mother: harlequin,
  pollen: [Pollen { father: harlequin, share: 1 }, Pollen { father: ember, share: 1 }],
  seed: 1983,
}

pub const last_ear = Ear { id: 0, summer: 0, cross, was_bagged: true }

// So it's never taken for an ear that the gardener grew, and can't be picked or popped.
pub proof fn no_garden_has_the_last_ear(garden: Garden) { claim garden.ear(last_ear.id) is none }
