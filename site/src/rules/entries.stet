// The stud book as it's read. An entry joins a kernel's record to that of the plant it became.
import ./book { Birth, Book, PlantRecord }
import ./garden { Garden }
import ./names { GivenName, Name }
import ./nicknames { Nicknames }
import ./packets

// A saved kernel's given name is its own for good, but packets' plants reuse theirs each summer.
pub type Id = kernel(name: GivenName) | packet_plant(name: GivenName, summer: Int)

// The entry of the plant that had this name in this summer.
pub fn id_of(name: GivenName, summer: Int) -> Id {
  if packets.of_plant(name) is none { :kernel(name) } else { :packet_plant(name, summer) }
}

// The harm that this rules out is that a pedigree leads to another plant of the same name.
pub proof fn namesakes_have_their_own_entries(
  name: GivenName,
  summer: Int,
  other: GivenName,
  other_summer: Int,
) {
  claim if id_of(name, summer) == id_of(other, other_summer) {
    name == other and (summer == other_summer or packets.of_plant(name) is none)
  }
}

pub fn Id.title(self, nicknames: Nicknames) -> Name {
  match self {
    :kernel(name) => nicknames.name_of(name)
    :packet_plant(name, summer) => Name("{name}, summer {summer}")
  }
}

// This tells an entry's row from the others, and lasts through a renaming.
pub fn Id.key(self) -> Text {
  match self {
    :kernel(name) => Text(name)
    :packet_plant(name, summer) => "{name}/{summer}"
  }
}

// Someone whom the book names. A parent whose summer isn't recorded has no entry to link to.
pub data Relative { name: GivenName, id: Id? }

pub fn relative(name: GivenName, summer: Int?) -> Relative {
  Relative { name, id: summer.map(it => id_of(name, it)) }
}

pub fn Relative.title(self, nicknames: Nicknames) -> Name {
  @id?.title(nicknames) else nicknames.name_of(@name)
}

// The mother, and then the father.
pub fn parents_of(birth: Birth) -> (Relative, Relative) {
  (relative(birth.mother, birth.summer), relative(birth.father, birth.summer))
}

// It has a `plant` once it has been harvested.
pub data Entry { id: Id, birth: Birth?, plant: PlantRecord? }

pub fn Entry.name(self) -> read GivenName {
  :kernel(name) | :packet_plant(name, _) = @id
  name
}

// Newest first, with each harvest's plants in the order of their plots.
pub fn all_of(book: Book) -> List<Entry> {
  // Every saved kernel and every packet's plant has an entry.
  claim every record in book.kernels {
    any entry in result {
      entry.id == :kernel(record.name) and entry.birth == record.birth
    }
  }

  claim every plant in book.plants {
    id = id_of(plant.name, plant.summer)
    id is :kernel(_) or (any entry in result { entry.id == id })
  }

  // An entry never has the tally of another plant, such as its namesake of another summer.
  claim every entry in result {
    if entry.plant is some(plant) {
      book.plants.has(plant) and id_of(plant.name, plant.summer) == entry.id
    }
  }

  plants = Map.of(book.plants, plant => (id_of(plant.name, plant.summer), plant))
  from_packets = book.plants
    .filter(plant => packets.of_plant(plant.name) is not none)
    .map(plant => {
      (plant.summer, Entry { id: id_of(plant.name, plant.summer), birth: none, plant })
    })

  kernels = book.kernels.reversed().map(record => {
    id = Id.kernel(record.name)
    (record.saved_in, Entry { id, birth: record.birth, plant: plants.get(id) })
  })

  // The sort is stable, so a harvest stays ahead of the kernels that were saved before it.
  (from_packets + kernels).sorted_by(((summer, _)) => -summer).map(((_, entry)) => entry)
}

pub type Status = in_the_tin | growing | grown(summer: Int) | popped

pub fn Entry.status(self, garden: Garden) -> Status {
  if @plant is some(plant) { return :grown(plant.summer) }
  if garden.is_growing(@name()) { return :growing }
  if garden.tin.any(saved => saved.name == @name()) { :in_the_tin } else { :popped }
}

pub fn find(entries: [Entry], id: Id) -> read Entry? {
  entries.first_where(entry => entry.id == id)
}

// The saved kernels that this entry's plant mothered or fathered, each once.
pub fn children_of(entries: [Entry], id: Id) -> List<Entry> {
  entries.filter(entry => {
    (mother, father) = parents_of(entry.birth else return false)
    mother.id == id or father.id == id
  })
}
