// Counts an ear's kernels by pollen parent and by pattern.
import fields
import ./ear { Cross }
import ./marks { Pattern }
import ./names { GivenName }

pub data Row {
  father: Size,
  name: GivenName,
  kernels: Int,
  plain: Int,
  freckled: Int,
  streaked: Int,
  patched: Int,
}

pub Row is fields.Fields

pub fn rows(cross: Cross) -> List<Row> {
  claim result.size == cross.pollen.size
  claim every father, row in result {
    row.name == cross.pollen[father].father.name
      and row.kernels == cross.kernels().count(it => it.father == father)
      and row.plain == count_by_skin(cross, father, :plain)
      and row.freckled == count_by_skin(cross, father, :freckled)
      and row.streaked == count_by_skin(cross, father, :streaked)
      and row.patched == count_by_skin(cross, father, :patched)
  }

  seen = cross.kernels().map(kernel => Seen { father: kernel.father, pattern: kernel.pattern() })
  List.filled_by(cross.pollen.size, father => Row {
    father,
    name: cross.pollen[father].father.name,
    kernels: seen.count(it => it.father == father),
    plain: count(seen, father, :plain),
    freckled: count(seen, father, :freckled),
    streaked: count(seen, father, :streaked),
    patched: count(seen, father, :patched),
  })
}

data Seen { father: Size, pattern: Pattern }

fn count(seen: [Seen], father: Size, pattern: Pattern) -> Int {
  seen.count(it => it.father == father and it.pattern == pattern)
}

pub spec fn count_by_skin(cross: Cross, father: Int, pattern: Pattern) -> Int {
  cross.kernels().count(it => it.father == father and marks.pattern_of(it.skin()) == pattern)
}
