// Counts an ear's kernels by pollen parent, by pattern, and by whether they show color yet.
import fields
import ./replay { Replay }
import ./rules/ear { Cross, Place }
import ./rules/marks { Pattern }
import ./specimen { Specimen }

pub data Row {
  father: Size,
  name: Text,
  kernels: Int,
  plain: Int,
  freckled: Int,
  streaked: Int,
  patched: Int,
}

pub Row is fields.Fields

pub fn rows(cross: Cross, specimens: [Specimen]) -> List<Row> {
  claim result.size == cross.pollen.size
  claim every father in 0..result.size {
    result[father].name == cross.pollen[father].father.name
      and result[father].kernels == specimens.count(it => it.kernel.father == father)
  }

  List.filled_by(cross.pollen.size, father => Row {
    father,
    name: cross.pollen[father].father.name,
    kernels: specimens.count(it => it.kernel.father == father),
    plain: count(specimens, father, :plain),
    freckled: count(specimens, father, :freckled),
    streaked: count(specimens, father, :streaked),
    patched: count(specimens, father, :patched),
  })
}

fn count(specimens: [Specimen], father: Size, pattern: Pattern) -> Int {
  specimens.count(it => it.kernel.father == father and marks.pattern_of(it.skin) == pattern)
}

pub data ColorCount { colored: Int, kernels: Int }

// Counts the kernels that are still on the ear, and those of them that show color at this moment.
pub fn color_count(specimens: [Specimen], picked: Set<Place>, moment: Replay) -> ColorCount {
  spec count = moment.cell_count()
  claim result.kernels == specimens.size - specimens.count(it => picked.has(it.kernel.place))

  // A kernel is counted just if the lens would show it with a colored cell.
  claim result.colored == specimens.count(it => {
    not picked.has(it.kernel.place) and any cell in count..2 * count { it.skin.is_colored(cell) }
  })

  claim result.colored <= result.kernels

  ColorCount {
    colored: specimens.count(it => not picked.has(it.kernel.place) and moment.shows_color(it.skin)),
    kernels: specimens.count(it => not picked.has(it.kernel.place)),
  }
}
