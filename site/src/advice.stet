// What to try next, for a gardener at each stage of the story.
import ./rules/garden { Ear, Garden }
import ./rules/packets { Packet }
import ./rules/ribbons

pub table Advice | headline: Str                            | detail: Str {
  admire         | "Every spot is a family of cells."       | "A movable piece of DNA blocks this corn’s color gene until it jumps away. An early jump leaves a broad patch, and a late one a speck. Replay a kernel, then breed your own."
  sow            | "Plant all four packets."                | "Sleeping Pearl has the blocked color gene, but nothing jumps without a second gene, the activator. One of the other three hides it."
  cross          | "Bag Sleeping Pearl’s ear."              | "Then carry pollen to it from each of the other three, and harvest. Any speckled kernels will give their father away."
  save           | "Save a speckled kernel."                | "It has both the blocked gene and the activator. Choose one on the bench, and press Save seed."
  inbreed        | "Let a speckled plant pollinate itself." | "Plant a saved kernel, bag its ear, and dust it with its own pollen. Hidden genes come out in the next generation."
  purify         | "Look for the thickest fine freckles."   | "Such a kernel probably had both genes from both parents. Save a few, and give each its own pollen to see which breeds true."
  redden         | "Now for red on pearl."                  | "Purple hides red, and yellow hides pearl. Cross your line with Moonshine if it has lost either, and choose again among the grandchildren."
  rest           | "Best in show!"                          | "Gran would be proud. The patch is yours now: try red streaks on gold, or let the wind make a calico ear."
}

pub fn for_garden(garden: Garden, is_gardening: Bool) -> Advice {
  if ribbons.has(garden.awards, :strawberry_snow) { return :rest }
  if ribbons.has(garden.awards, :true_line) { return :redden }
  if ribbons.has(garden.awards, :stardust) { return :purify }
  if ribbons.has(garden.awards, :first_spark) {
    if garden.tin.any(saved => not saved.kernel.skin().jumps.is_empty()) { return :inbreed }
    if garden.rack.any(has_color) { return :save }
  }

  if garden.summer == 1 and garden.bed.plant_count() == 0 and not is_gardening { return :admire }
  if Packet.all.all(packet => garden.is_growing(packet.title)) { :cross } else { :sow }
}

fn has_color(ear: Ear) -> Bool {
  ear.leftovers().any(kernel => not kernel.skin().jumps.is_empty())
}
