// Gran's last ear, which is on the bench when the page first opens. It's far too old to sprout.
import ./ear { Cross, Parent, Pollen }
import ./garden { Ear }
import ./genes { Gamete, Genes }

const harlequin = Parent {
  name: "Harlequin",
  genes: Genes {
    egg: Gamete { blocked_color: true, activator: true, purple: true },
    pollen: Gamete { blocked_color: true, yellow: true },
  },
}

const ember = Parent {
  name: "Ember",
  genes: Genes {
    egg: Gamete { blocked_color: true, activator: true },
    pollen: Gamete { activator: true },
  },
}

pub const cross = Cross {
  mother: harlequin,
  pollen: [Pollen { father: harlequin, share: 1 }, Pollen { father: ember, share: 1 }],
  seed: 1983,
}

// No ear that the gardener grows has this id.
pub const last_ear = Ear { id: 0, summer: 0, cross, was_bagged: true }
