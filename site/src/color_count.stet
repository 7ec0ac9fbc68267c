// Counts the kernels of an ear that show color at one moment of its replay.
import ./replay { Replay }
import ./rules/ear { Place }
import ./specimen { Specimen }

pub data ColorCount { colored: Int, kernels: Int }

// Counts the kernels that are still on the ear, and those of them that show color at this moment.
pub fn color_count(specimens: [Specimen], picked: Set<Place>, moment: Replay) -> ColorCount {
  spec count = moment.cell_count()
  claim result.kernels == specimens.size - specimens.count(it => picked.has(it.kernel.place))

  // A kernel is counted just if the lens would show it with a colored cell.
  claim result.colored == specimens.count(it => {
    not picked.has(it.kernel.place) and any cell in count..2 * count { it.skin.is_colored(cell) }
  })

  claim result.colored <= result.kernels

  ColorCount {
    colored: specimens.count(it => not picked.has(it.kernel.place) and moment.shows_color(it.skin)),
    kernels: specimens.count(it => not picked.has(it.kernel.place)),
  }
}
