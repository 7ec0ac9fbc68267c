// How a kernel's skin gets its colors. In any cell the activator may make the blocker jump out of
// the color gene. The gene then works in that cell, and in every cell that comes from it.
import ./cells { Cell, Round, descends, ripe_count, round_of }
import ./dice { Seed }
import ./genes { Dose, Genes }

const odds_out_of = 10_000

// The odds of a jump for each blocked copy of the color gene, in a cell of each round. As Barbara
// McClintock found in real corn, more copies of the activator make the jumps come later.
const odds_with_one_dose = [15, 150, 300, 400, 300, 220, 150, 100, 70, 40, 20]
const odds_with_two_doses = [0, 0, 0, 0, 110, 260, 300, 240, 150, 70, 30]
const odds_with_three_doses = [0, 0, 0, 0, 0, 0, 0, 110, 170, 150, 70]

fn odds_per_copy(activators: Dose, round: Round) -> Int {
  match activators {
    0 => 0
    1 => odds_with_one_dose[round]
    2 => odds_with_two_doses[round]
    else => odds_with_three_doses[round]
  }
}

// Whether the blocker would leave this cell, if it's still there.
fn is_tempted(genes: Genes, seed: Seed, cell: Cell) -> Bool {
  odds = genes.blocked_dose() * odds_per_copy(genes.activator_dose(), round_of(cell))
  dice.below(seed, cell, odds_out_of) < odds
}

// `jumps` has the cells that the blocker left, earliest first. `colored` is indexed by cell.
pub type Skin { pub readonly jumps: List<Cell>, colored: List<Bool> }
  claim @colored.size == 2 * ripe_count
  // The colored cells are exactly the descendants of the cells where the blocker left.
  claim every cell in 1..@colored.size {
    @colored[cell] == @jumps.any(jump => descends(cell, jump))
  }
  // A patch never starts inside another, since the blocker has already gone from there.
  claim every jump in @jumps { jump == 1 or not @colored[jump / 2] }
  claim every i in 1..@jumps.size { @jumps[i - 1] < @jumps[i] }

pub fn grow(genes: Genes, seed: Seed) -> Skin {
  // Nothing jumps without the activator, and a broken color gene has no blocker to lose.
  claim if not genes.egg.activator and not genes.pollen.activator { result.jumps.is_empty() }
  claim if not genes.egg.blocked_color and not genes.pollen.blocked_color {
    result.jumps.is_empty()
  }

  // The page tells the gardener to read which parent gave the activator from the earliest jump.
  claim every jump in result.jumps {
    round_of(jump) > 3 or (genes.pollen.activator and not genes.egg.activator)
  }

  claim every jump in result.jumps {
    round_of(jump) > 6 or genes.pollen.activator != genes.egg.activator
  }

  // The blocker leaves wherever the dice say, unless it has already gone.
  claim every cell in 1..2 * ripe_count {
    not is_tempted(genes, seed, cell) or result.colored[cell]
  }

  claim every jump in result.jumps { is_tempted(genes, seed, jump) }

  var jumps = List<Cell>()

  // There's no cell 0, but it stands in as the first cell's colorless mother.
  var colored: List<Bool> = [false]
  for cell in 1..2 * ripe_count {
    invariant colored.size == cell and not colored[0]
    invariant every jump in jumps {
      jump < cell and is_tempted(genes, seed, jump) and not colored[jump / 2]
    }

    // The rule about patches holds for the cells that have been born so far.
    invariant every grown in 1..cell { colored[grown] == jumps.any(jump => descends(grown, jump)) }

    inherits_color = colored[cell / 2]
    jumps_here = not inherits_color and is_tempted(genes, seed, cell)
    if jumps_here { jumps.push(cell) }
    colored.push(inherits_color or jumps_here)
  }

  Skin { jumps, colored }
}

// Finds the earliest jump without growing the rest of the skin.
pub fn first_jump(genes: Genes, seed: Seed) -> Cell? {
  claim result == grow(genes, seed).jumps.first()

  if genes.activator_dose() == 0 or genes.blocked_dose() == 0 { return none }
  for cell in 1..2 * ripe_count {
    if is_tempted(genes, seed, cell) { return cell }
  }

  none
}

pub fn Skin.is_colored(self, cell: Cell) -> Bool {
  claim result == @jumps.any(jump => descends(cell, jump))

  @colored[cell]
}

// Returns the cell whose jump gave this one its color.
pub fn Skin.founder_of(self, cell: Cell) -> Cell? {
  claim (result is not none) == @is_colored(cell)
  claim if result is some(founder) { @jumps.has(founder) and descends(cell, founder) }

  @jumps.first_where(jump => cells.is_descendant(cell, jump))
}

// How many cells of the ripe skin have color.
pub fn Skin.colored_count(self) -> Int { @colored[ripe_count..].count(is_colored => is_colored) }
