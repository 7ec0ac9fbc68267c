// Saving an ear's kernels for seed, and popping those that aren't wanted.
part of garden

// Moves a kernel from an ear to the tin, and returns its name. Returns none if it isn't there.
pub fn Garden.pick(edit self, ear_id: Int, place: Place) -> GivenName? {
  claim stays_true(old self, self)
  spec source = old @ear(ear_id)
  claim (result is not none)
    == (source is some(ear) and not ear.cross.pollen.is_empty() and not ear.picked.has(place))
  claim if result is none { identical(self, old self) }

  // What goes in the tin is the very kernel that was chosen, under its own father's name.
  claim if result is not none and source is some(ear) {
    @tin.size == old @tin.size + 1
      and @tin[1..] == old @tin
      and ear.cross.kernel_at(place) == @tin[0].kernel
      and result == @tin[0].name
      and @tin[0].mother == ear.cross.mother.name
      and @tin[0].father == ear.cross.father_of(@tin[0].kernel).name
  }

  // The book has that same kernel and its parents, with the summer that they grew in.
  claim if result is some(name) and source is some(ear) {
    (kernel, mother, father) = (@tin[0].kernel, @tin[0].mother, @tin[0].father)
    birth = Birth { kernel, mother, father, summer: ear.summer }
    @book.kernels == old @book.kernels + [KernelRecord { name, saved_in: @summer, birth }]
  }

  claim @book.plants == old @book.plants
  claim if result is not none { @ear(ear_id) is some(ear) and ear.picked.has(place) }

  // No other kernel leaves an ear, and none that was picked before comes back.
  claim @rack.size == old @rack.size
  claim if result is not none {
    every i, was in old @rack {
      @rack[i] == Ear { ..was, picked: @rack[i].picked }
        and (every other: Place {
          @rack[i].picked.has(other)
            == (was.picked.has(other) or (was.id == ear_id and other == place))
        })
    }
  }

  // The new kernel goes by the name that's returned, which is like no nickname.
  claim if result is some(name) {
    Str(@nicknames.name_of(name)) == Str(name)
      and (every _, nickname in @nicknames.chosen { key_of(Str(nickname)) != key_of(Str(name)) })
  }

  claim identical(self, Garden {
    ..old self,
    rack: @rack,
    tin: @tin,
    saved_count: @saved_count,
    book: @book,
  })

  index = try @rack.find_where(ear => ear.id == ear_id)
  if @rack[index].picked.has(place) { return none }
  cross = @rack[index].cross
  kernel = try cross.kernel_at(place)
  number = @next_free_number()
  name = names.of_saved(number)

  // The names in the tin all came before this one.
  prove every saved in @tin { saved.name != name }

  (mother, father) = (cross.mother.name, cross.father_of(kernel).name)
  birth = Birth { kernel, mother, father, summer: @rack[index].summer }
  @book.add_kernel(KernelRecord { name, saved_in: @summer, birth })
  @tin.insert(0, Saved { name, kernel, mother, father })
  @rack[index].picked.add(place)
  @saved_count = number + 1
  name
}

// The gardener may already have called a kernel by the page's next name. The new kernel would then
// be taken for that one, so this passes over any name that's like a nickname.
fn Garden.next_free_number(self) -> Size {
  taken = @nicknames.chosen.values().map(nickname => key_of(nickname.as_typed()))
  var number = @saved_count
  while taken.has(key_of(Str(names.of_saved(number)))) { number += 1 }
  number
}

// Takes an ear off the rack, and pops the kernels that are still on it.
pub fn Garden.pop_ear(edit self, ear_id: Int) {
  claim stays_true(old self, self)
  claim @rack == (old @rack).filter(ear => ear.id != ear_id)
  claim if old @ear(ear_id) is some(ear) {
    @popped_count == old @popped_count + ear.leftovers().size
  } else {
    identical(self, old self)
  }

  // Popping never costs the gardener a saved kernel or a plant.
  claim identical(self, Garden { ..old self, rack: @rack, popped_count: @popped_count })

  if @ear(ear_id) is some(ear) { @popped_count += ear.leftovers().size }
  @rack = @rack.filter(ear => ear.id != ear_id)
}

// Pops one kernel from the tin, unless it has already sprouted.
pub fn Garden.pop_saved(edit self, name: GivenName) {
  claim stays_true(old self, self)
  claim if old @is_growing(name) {
    identical(self, old self)
  } else {
    @tin == (old @tin).filter(saved => saved.name != name)
  }

  claim @popped_count == old @popped_count + (old @tin.size - @tin.size)
  claim identical(self, Garden { ..old self, tin: @tin, popped_count: @popped_count })

  if @is_growing(name) { return }
  _ = @tin.remove(@tin.find_where(saved => saved.name == name) else return)
  @popped_count += 1
}
