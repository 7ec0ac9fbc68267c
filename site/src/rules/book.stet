// What's written in the stud book: a record of each kernel that was saved, and of each plant that
// was harvested. No two plants of one summer share a name, so a name and a summer pick out one.
import json { Json }
import ./ear { Kernel }
import ./garden { Ear }
import ./tally { Row }

// `summer` is the one that its parents grew in. An older garden's save may not tell it.
pub data Birth { kernel: Kernel, mother: Text, father: Text, summer: Int? }

// A kernel that's `saved_in` a summer was saved before that summer's harvest. Only one from an
// older garden has no birth.
pub data KernelRecord { name: Text, saved_in: Int, birth: Birth? }

pub data EarRecord { was_bagged: Bool, tally: List<Row> }

// Only a plant from an older garden has no ear.
pub data PlantRecord { name: Text, summer: Int, ear: EarRecord? }

// Each list is oldest first.
pub type Book {
  pub readonly kernels: List<KernelRecord> = [],
  pub readonly plants: List<PlantRecord> = [],
}

pub Book is Json

pub fn Book.new() -> Book { Book {} }

// Whether every record of the earlier book is in this one, just as it was written.
pub spec fn Book.keeps(self, earlier: Book) -> Bool {
  earlier.kernels.is_prefix_of(@kernels) and earlier.plants.is_prefix_of(@plants)
}

pub fn Book.add_kernel(edit self, record: KernelRecord) { @kernels.push(record) }

pub fn Book.add_harvest(edit self, ears: [Ear]) { @plants.extend(ears.map(plant_of)) }

pub fn plant_of(ear: Ear) -> PlantRecord {
  claim result.name == ear.cross.mother.name and result.summer == ear.summer
  claim result.ear is some(record)
    and record.was_bagged == ear.was_bagged
    and record.tally == tally.rows(ear.cross)

  PlantRecord {
    name: ear.cross.mother.name,
    summer: ear.summer,
    ear: EarRecord { was_bagged: ear.was_bagged, tally: tally.rows(ear.cross) },
  }
}
