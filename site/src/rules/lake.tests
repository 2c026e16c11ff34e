// A map of one valley, between two ridges that are too high to matter.
fn trench(floor: [Height]) -> Surface {
  ridge = List.filled(floor.size, 99)
  Surface { columns: floor.size, heights: ridge + floor + ridge }
}

test "a lake rises to a far saddle that's lower than the wall beside it" {
  lake = pour(trench([9, 1, 4, 2, 3, 7, 0]), 8)
  expect lake.level == 7 and lake.spillway == [12, 13]
  expect lake.bed.map(bed => (bed.cell, bed.sill)) == [(8, 1), (9, 4), (10, 4), (11, 4)]
}

test "a dip as high as the outlet isn't the outlet if it leads nowhere" {
  lake = pour(trench([9, 2, 5, 1, 5, 0]), 9)
  expect lake.level == 5 and lake.outlet() == 10
  expect lake.bed.map(bed => bed.cell) == [9]
}

test "a slope, a plain and the edge hold no water" {
  expect pour(trench([5, 4, 3, 2]), 5).bed.is_empty()
  expect pour(trench([3, 3, 3, 3]), 5).bed.is_empty()
  expect pour(trench([0, 4, 4, 4]), 4).spillway == [4]
}

// The cells that can be reached from the source without climbing above the level.
fn reach(surface: Surface, source: Cell, level: Height) -> List<Cell> {
  var found = List<Cell>(), waiting: List<Cell> = [source]
  while waiting.pop() is some(cell) {
    if found.has(cell) or surface.heights[cell] > level { continue }
    found.push(cell)
    if not surface.is_edge(cell) { waiting.extend([cell - 6, cell + 6, cell - 1, cell + 1]) }
  }

  found.sorted()
}

type Low = Int where 0 <= it <= 9

test "a lake matches one that's found by trying every level" (heights: [Low; 36]) {
  surface = Surface { columns: 6, heights }
  for source in [7, 14, 15, 21, 28] {
    var level = 0
    while not reach(surface, source, level).any(cell => surface.is_edge(cell)) { level += 1 }

    lake = pour(surface, source)
    expect lake.level == level
    expect lake.bed.map(bed => bed.cell).sorted() == reach(surface, source, level - 1)
    for bed in lake.bed {
      expect reach(surface, source, bed.sill).has(bed.cell)
      expect not reach(surface, source, bed.sill - 1).has(bed.cell)
    }
  }
}
