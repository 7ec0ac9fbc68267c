// How a garden is saved, and how one from before the stud book is read.
part of garden

pub Garden is Json {
  is_saved = true
  version = 2

  fn upgrade(take old: GardenV1) -> Garden {
    begun = book.begin(old.rack, old.tin, old.summer)
    GardenV1 { luck, summer, bed, rack, tin, saved_count, popped_count, awards } = take old
    Garden { luck, summer, bed, rack, tin, saved_count, popped_count, awards, book: begun }
  }
}

// A garden as it was saved before there was a stud book.
type GardenV1 {
  luck: Seed,
  summer: Int = 1,
  bed: Bed = Bed(),
  rack: List<Ear> = [],
  tin: List<Saved> = [],
  saved_count: Size = 0,
  popped_count: Int = 0,
  awards: List<Award> = [],
}
  // allow(slow-guard): it's read once, and each ear costs far more to tally.
  claim every later in 0..@rack.size {
    every earlier in 0..later { @rack[earlier].id != @rack[later].id }
  }
  claim @summer >= 1
  claim every ear in @rack { 0 < ear.id < @summer * plot_count }
  // allow(slow-guard): kernels are saved one click at a time, and each costs far more to paint.
  claim every later in 0..@tin.size {
    every earlier in 0..later { @tin[earlier].name != @tin[later].name }
  }
  claim every saved in @tin { was_given_out(saved.name, @saved_count) }

pub GardenV1 is Json
