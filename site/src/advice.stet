// What to try next, for a gardener at each stage of the story.
import ./rules/ear { Kernel }
import ./rules/garden { Garden }
import ./rules/packets { Packet }
import ./rules/ribbons

pub table Advice | headline: Str                            | detail: Str {
  admire         | "Every spot is a family of cells."       | "A movable piece of DNA blocks this corn’s color gene until it jumps away. An early jump leaves a broad patch, and a late one a speck. Replay a kernel, then breed your own."
  sow            | "Plant all four packets."                | "Sleeping Pearl has the blocked color gene, but nothing jumps without a second gene, the activator. One of the other three hides it."
  cross          | "Bag Sleeping Pearl’s ear."              | "Then carry pollen to it from each of the other three, and harvest. Any speckled kernels will give their father away."
  save           | "Save a speckled kernel."                | "It has both the blocked gene and the activator. Choose one on the bench, and press Save seed."
  inbreed        | "Let a speckled plant pollinate itself." | "Plant a saved kernel, bag its ear, and dust it with its own pollen. Hidden genes come out in the next generation."
  purify         | "Look for the thickest fine freckles."   | "Such a kernel probably had both genes from both parents. Save a few, and give each its own pollen to see which breeds true."
  redden         | "Now for red on pearl."                  | "Purple hides red, and yellow hides pearl. Cross your line with Moonshine if it has lost either, and choose again among the grandchildren."
  rest           | "Best in show!"                          | "Gran would be proud. The patch is yours now: try red streaks on gold, or let the wind make a calico ear."
}

pub fn for_garden(garden: Garden, is_gardening: Bool) -> Advice {
  // Nobody is told to work with speckled kernels that they haven't got, or to start again if they
  // have.
  claim if result is :save | :inbreed | :purify | :redden { has_speckled_kernel(garden) }
  claim if result is :admire | :sow | :cross { not has_speckled_kernel(garden) }

  if ribbons.has(garden.awards, :strawberry_snow) { return :rest }
  has_saved_one = garden.tin.any(saved => is_speckled(saved.kernel))
  if has_saved_one or garden.rack.any(ear => ear.leftovers().any(is_speckled)) {
    if ribbons.has(garden.awards, :true_line) { return :redden }
    if ribbons.has(garden.awards, :stardust) { return :purify }
    return if has_saved_one { :inbreed } else { :save }
  }

  if garden.summer == 1 and garden.bed.plant_count() == 0 and not is_gardening { return :admire }
  if Packet.all.all(packet => garden.has_plant_from(packet)) { :cross } else { :sow }
}

// This may be asked of the whole rack at each click, so it goes by the pattern and grows no skin.
fn is_speckled(kernel: Kernel) -> Bool {
  claim result == not kernel.skin().jumps.is_empty()

  kernel.pattern() != :plain
}

spec fn has_speckled_kernel(garden: Garden) -> Bool {
  (any saved in garden.tin { not saved.kernel.skin().jumps.is_empty() })
    or (any ear in garden.rack {
      any kernel in ear.leftovers() { not kernel.skin().jumps.is_empty() }
    })
}

// The bed has two extra plants, whose packets are then numbered, and is thinned out at random.
test "the advice is to cross just when every packet has a plant" (
  extras: [Packet; 2],
  pulled: [Bool; 6],
) {
  var garden = Garden(0), growing = Set<Packet>()
  sown = extras[..] + Packet.all
  for packet in sown { expect garden.sow_packet(packet) }
  for plot, packet in sown {
    if pulled[plot] { garden.bed.pull_up(plot) } else { growing.add(packet) }
  }

  expect for_garden(garden, true) == (if growing.size == 4 { Advice.cross } else { :sow })
}
