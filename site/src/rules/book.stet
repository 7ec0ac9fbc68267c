// What's written in the stud book: a record of each kernel that was saved, and of each plant that
// was harvested. No two plants of one summer share a name, so a name and a summer pick out one.
import json { Json }
import ./ear { Ear, Kernel }
import ./findings { Findings, Sighting }
import ./garden { Saved }
import ./marks { Pattern }
import ./names { GivenName }
import ./tally { Row }

// `summer` is the one that its parents grew in. An older garden's save may not tell it.
pub data Birth { kernel: Kernel, mother: GivenName, father: GivenName, summer: Int? }

// A kernel that's `saved_in` a summer was saved before that summer's harvest. Only one from an
// older garden has no birth.
pub data KernelRecord { name: GivenName, saved_in: Int, birth: Birth? }

pub data EarRecord { was_bagged: Bool, tally: List<Row> }

// Only a plant from an older garden has no ear.
pub data PlantRecord { name: GivenName, summer: Int, ear: EarRecord? }

// Each list is oldest first.
pub type Book {
  pub readonly kernels: List<KernelRecord> = [],
  pub readonly plants: List<PlantRecord> = [],
}

pub Book is Json

pub fn Book.new() -> Book { Book {} }

// Whether every record of the earlier book is in this one, just as it was written.
pub spec fn Book.keeps(self, earlier: Book) -> Bool {
  earlier.kernels.is_prefix_of(@kernels) and earlier.plants.is_prefix_of(@plants)
}

pub fn Book.add_kernel(edit self, record: KernelRecord) { @kernels.push(record) }

pub fn Book.add_harvest(edit self, ears: [Ear]) { @plants.extend(ears.map(plant_of)) }

pub fn plant_of(ear: Ear) -> PlantRecord {
  claim result.name == ear.cross.mother.name and result.summer == ear.summer
  claim result.ear is some(record)
    and record.was_bagged == ear.was_bagged
    and record.tally == tally.rows(ear.cross)

  PlantRecord {
    name: ear.cross.mother.name,
    summer: ear.summer,
    ear: EarRecord { was_bagged: ear.was_bagged, tally: tally.rows(ear.cross) },
  }
}

pub fn Book.findings(self) -> Findings { findings.deduce(findings.steps_for(@sightings())) }

pub fn Book.sightings(self) -> List<Sighting> {
  @kernels.filter_map(sighting_of) + @plants.flat_map(sightings_on)
}

pub fn sighting_of(record: KernelRecord) -> Sighting? {
  Birth { kernel, mother, father, summer } = try record.birth
  Sighting { name: record.name, mother, father, summer, pattern: kernel.pattern() }
}

// Of one father's kernels on an ear, the one with the biggest mark shows all that the rest could.
pub fn sightings_on(plant: PlantRecord) -> List<Sighting> {
  ear = plant.ear else return []
  ear.tally.filter_map(row => {
    pattern = try biggest_pattern(row)
    Sighting { name: none, mother: plant.name, father: row.name, summer: plant.summer, pattern }
  })
}

pub fn biggest_pattern(row: Row) -> Pattern? {
  if row.patched > 0 { return :patched }
  if row.streaked > 0 { return :streaked }
  if row.freckled > 0 { :freckled } else { none }
}

// Starts the book of a garden that was saved without one, from all that its rack and its tin tell.
pub fn begin(rack: [Ear], tin: [Saved], summer: Int) -> Book {
  plants = plants_named_by(rack)
  grown = plants.filter(plant => names.number_of(plant.name) is not none)
  records = tin.map(saved => KernelRecord {
    name: saved.name,
    saved_in: latest_saving(saved.name, grown) else summer,
    birth: birth_of(saved, rack),
  })
    + grown.map(plant => KernelRecord {
      name: plant.name,
      saved_in: latest_saving(plant.name, grown) else summer,
      birth: none,
    })

  Book { kernels: records.sorted_by(record => names.number_of(record.name) else 0), plants }
}

// The save doesn't tell when a kernel was saved. But they're named in order, so it was by the first
// summer in which this one or a later one was grown.
fn latest_saving(name: GivenName, grown: [PlantRecord]) -> Int? {
  number = try names.number_of(name)
  grown.first_where(plant => names.number_of(plant.name) is some(other) and other >= number)?.summer
}

// An ear's fathers grew in the same summer as its mother, though their own ears may have gone.
fn plants_named_by(rack: [Ear]) -> List<PlantRecord> {
  var plants = Map.of(rack, ear => ((ear.cross.mother.name, ear.summer), plant_of(ear)))
  for ear in rack {
    for pollen in ear.cross.pollen {
      (name, summer) = (pollen.father.name, ear.summer)
      _ = plants.get_or_insert((name, summer), PlantRecord { name, summer, ear: none })
    }
  }

  plants.values().sorted_by(plant => plant.summer)
}

// Many ears may have parents of these names, but only one has a socket where this very kernel grew.
fn birth_of(saved: Saved, rack: [Ear]) -> Birth {
  place = saved.kernel.place
  summer = rack.first_where(
    ear => ear.picked.has(place) and ear.cross.kernel_at(place) == saved.kernel
  )?.summer
  Birth { kernel: saved.kernel, mother: saved.mother, father: saved.father, summer }
}
