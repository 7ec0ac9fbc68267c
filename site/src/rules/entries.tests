// A plain model of the stud book, written from its rules. It follows the plants by their plots and
// looks at every kernel's whole skin, where the book goes by names and tallies.
import json
import random
import ../helpers/gardens { without_book }
import ./ear { Kernel }
import ./findings { Fact, Findings, Gene }
import ./genes { Genes }
import ./packets { Packet }

// `line` is the packet's title or the kernel's name, and `title` is the plant's own entry.
data Grown { title: Text, line: Text }
data Child { name: Text, mother: Grown, father: Grown, is_marked: Bool, has_patch: Bool }

data Model {
  titles: List<Text> = [],
  children: Set<Child> = Set(),
  genes: Map<Text, Genes> = Map(),
  // Each ear's mother and its fathers, by the ear's id.
  ears: Map<Int, (Grown, List<Grown>)> = Map(),
}

// Kernels that aren't saved have no name, and so those that are alike count as one.
fn Model.see(edit self, name: Str, ear_id: Int, kernel: Kernel) {
  (mother, fathers) = @ears[ear_id]
  jumps = kernel.skin().jumps
  (is_marked, has_patch) = (not jumps.is_empty(), jumps.any(jump => jump < 16))
  @children.add(Child { name, mother, father: fathers[kernel.father], is_marked, has_patch })
}

// Each finding is a line, a gene, and whether it's carried.
fn Model.findings(self) -> Set<(Text, Gene, Bool)> {
  (pearl, lines) = ("Sleeping Pearl", Packet.all.map(packet => "{packet.title}"))
  var known = Set<(Text, Gene, Bool)>(), before = -1
  while known.size != before {
    before = known.size
    known.add((pearl, :activator, false))
    for line in lines {
      known.add((line, :blocked, line == pearl))
      if lines.any(other => other != line and known.has((other, :activator, true))) {
        known.add((line, :activator, false))
      }
    }

    for number, child in @children.keys() {
      own = if child.name.is_empty() { "#{number}" } else { child.name }
      (mother, father) = (child.mother.line, child.father.line)
      if mother == pearl or father == pearl { known.add((own, :blocked, true)) }
      if child.has_patch { known.add((father, :activator, true)) }
      for gene in Gene.all {
        if child.is_marked { known.add((own, gene, true)) }
        for (one, other) in [(mother, father), (father, mother)] {
          if known.has((own, gene, true)) and (one == other or known.has((one, gene, false))) {
            known.add((other, gene, true))
          }
        }

        if known.has((mother, gene, false)) and known.has((father, gene, false)) {
          known.add((own, gene, false))
        }
      }
    }
  }

  Set.of(known.keys().filter(((line, _, _)) => not line.starts_with("#")))
}

fn plainly(shown: Findings) -> Set<(Text, Gene, Bool)> {
  Set.of(shown.keys().map(fact => match fact.subject {
    :packet(packet) => ("{packet.title}", fact.gene, fact.is_carried)
    :kernel(name) => (Text(name), fact.gene, fact.is_carried)
  }))
}

fn Model.expect_true(self, shown: Findings) {
  for (line, gene, is_carried) in plainly(shown) {
    dose = if gene == :blocked {
      @genes[line].blocked_dose()
    } else {
      @genes[line].activator_dose()
    }

    expect is_carried == (dose > 0)
  }
}

// Sows a few plants at random, bags and dusts some of them, and harvests.
fn grow_a_summer(edit garden: Garden, edit model: Model, edit rng: random.Rng) {
  var bed = List<Grown>(), from_packets = List<Text>()
  for plot in 0..1 + rng.below(4) {
    seeds = garden.tin.filter(saved => not garden.is_growing(saved.name))
    if rng.below(3) > 0 and rng.choice(seeds) is some(saved) {
      expect garden.sow_saved(saved.name)
      bed.push(Grown { title: Text(saved.name), line: Text(saved.name) })
    } else {
      packet = Packet.all[rng.below(4)]
      expect garden.sow_packet(packet)
      twins = bed.count(it => it.line == packet.title)
      name = if twins == 0 { "{packet.title}" } else { "{packet.title} {twins + 1}" }
      bed.push(Grown { title: "{name}, summer {garden.summer}", line: packet.title })
      from_packets.push(bed[plot].title)
    }
  }

  for plot, mother in bed {
    var fathers = copy bed
    if rng.below(2) == 0 {
      garden.bed.set_bagged(plot, true)
      fathers.clear()
      for from, father in bed {
        if rng.below(2) == 0 { continue }
        garden.bed.dust(from, plot)
        fathers.push(father)
      }
    }

    model.ears[6 * garden.summer + plot] = (mother, fathers)
  }

  garden.harvest()
  model.titles = from_packets + model.titles
  for ear in garden.rack[..bed.size] {
    for kernel in ear.cross.kernels() { model.see("", ear.id, kernel) }
  }
}

// Saves a few kernels from ears of any summer, and may pop an ear or a saved kernel.
fn work_at_the_bench(edit garden: Garden, edit model: Model, edit rng: random.Rng) {
  for _ in 0..3 {
    ear = copy garden.rack[rng.below(min(garden.rack.size, 6))]
    kernel = rng.choice(ear.leftovers()) else continue
    name = Text(garden.pick(ear.id, kernel.place) else panic("it's on the ear"))
    model.see(name, ear.id, kernel)
    model.genes[name] = kernel.genes
    model.titles.insert(0, name)
  }

  if rng.below(2) == 0 { garden.pop_ear(garden.rack[rng.below(garden.rack.size)].id) }
  if rng.below(3) == 0 and rng.choice(garden.tin.map(it => it.name)) is some(name) {
    garden.pop_saved(name)
  }
}

fn Model.parents_of(self, name: Str) -> List<Text> {
  child = @children.keys().first_where(it => it.name == name) else return []
  [child.mother.title, child.father.title]
}

fn title_of(entry: Entry) -> Text { entry.id.title(Nicknames()).as_typed() }

// The titles of the entries that a kernel's parents link to.
fn linked_parents(all: [Entry], entry: Entry) -> List<Text> {
  (mother, father) = parents_of(entry.birth else return [])
  [mother, father].filter_map(it => title_of(find(all, try it.id) else panic("it has an entry")))
}

test "however a garden is bred, its book agrees with the model, and is true for good" (luck: u32) {
  set_time_limit(120s)
  var garden = Garden(luck), model = Model {}, rng = random.new(Int(luck))
  for packet in Packet.all { model.genes[packet.title] = packet.genes(luck) }
  for _ in 0..5 {
    earlier = garden.book.findings()
    grow_a_summer(edit garden, edit model, edit rng)
    work_at_the_bench(edit garden, edit model, edit rng)
    shown = garden.book.findings()
    expect plainly(shown) == model.findings()
    expect earlier.all((fact, _) => shown.has(fact))
    model.expect_true(shown)
  }

  all = all_of(garden.book)
  expect all.map(title_of) == model.titles
  for entry in all {
    title = title_of(entry)
    expect linked_parents(all, entry) == model.parents_of(title)
    expect children_of(all, entry.id).map(title_of)
      == model.titles.filter(other => model.parents_of(other).has(title))
  }

  // Had an earlier release saved this garden, its book would tell less, but nothing false.
  older = json.decode<Garden>(without_book(garden)).book
  model.expect_true(older.findings())
  begun = all_of(older)
  expect garden.tin.all(saved => find(begun, :kernel(saved.name)) is not none)
  for entry in begun {
    linked = linked_parents(begun, entry)
    expect model.titles.has(title_of(entry))
    expect linked.is_empty() or linked == model.parents_of(title_of(entry))
  }
}
