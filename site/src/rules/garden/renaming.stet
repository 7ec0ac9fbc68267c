// Renaming a kernel, and refusing a name that another goes by.
part of garden

// The harm that refusing a name rules out is that two kernels can't be told apart.
pub proof fn no_two_kernels_go_by_one_name(garden: Garden) {
  claim every one in garden.book.kernels {
    every other in garden.book.kernels {
      one.name == other.name
        or garden.nicknames.name_of(one.name) != garden.nicknames.name_of(other.name)
    }
  }
}

pub proof fn no_packets_plant_is_renamed(garden: Garden, name: GivenName) {
  claim if packets.of_plant(name) is not none { Str(garden.nicknames.name_of(name)) == Str(name) }
}

// The given names of all that the page speaks of. An older garden's pedigrees and ribbons may name
// a kernel that has no record of its own.
fn Garden.given_names(self) -> List<GivenName> {
  births = @book.kernels.filter_map(record => record.birth)
  @book.kernels.map(record => record.name)
    + @nicknames.chosen.keys()
    + births.map(birth => birth.mother)
    + births.map(birth => birth.father)
    + @awards.map(award => award.mother)
}

// Why the kernel that has this given name can't be called what was typed, or none if it can.
pub fn Garden.refusal(self, given: GivenName, typed: Str) -> Refusal? {
  // A name with no fault of its own is refused just when something else goes by one like it.
  spec wanted = unicode.trim(typed)
  claim (result is none)
    == (nicknames.fault_of(wanted) is none
      and (every other in @given_names() {
        other == given or key_of(Str(@nicknames.name_of(other))) != key_of(wanted)
      }))

  name = unicode.trim(typed)
  if nicknames.fault_of(name) is some(fault) { return fault }
  key = key_of(name)
  others = @given_names().filter(other => other != given).map(other => @nicknames.name_of(other))
  :taken(try others.first_where(other => key_of(other.as_typed()) == key))
}

// Returns false if the name is refused, or if no saved kernel has this given name.
pub fn Garden.rename(edit self, given: GivenName, typed: Str) -> Bool {
  claim stays_true(old self, self)
  claim result
    == (@book.kernels.any(record => record.name == given)
      and was_given_out(given, @saved_count)
      and old @refusal(given, typed) is none)
  claim if not result { identical(self, old self) }

  // That kernel goes by the new name, and all else by the name that it had.
  claim if result { Str(@nicknames.name_of(given)) == unicode.trim(typed) }
  claim if result {
    1 <= unicode.grapheme_count(Str(@nicknames.name_of(given))) <= 24
  }

  claim every other: GivenName {
    other == given or @nicknames.name_of(other) == old @nicknames.name_of(other)
  }

  // No kernel's looks change, and nor does what any cross has grown or will grow.
  claim identical(self, Garden { ..old self, nicknames: @nicknames })

  is_kernel =
    @book.kernels.any(record => record.name == given) and was_given_out(given, @saved_count)
  if not is_kernel or @refusal(given, typed) is not none { return false }

  // Each nickname is among the names that this one was compared with.
  prove every other, name in @nicknames.chosen {
    @given_names().has(other) and @nicknames.name_of(other) == name
  }

  prove every other, name in @nicknames.chosen {
    other == given or name != Name(unicode.trim(typed))
  }

  @nicknames.set(given, Name(unicode.trim(typed)))
  true
}
