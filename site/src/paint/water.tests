import /site/src/rules/grid { cell_meters }
import /site/src/rules/lake { pour }
import /site/src/rules/reservoir { Reservoir }
import /site/src/rules/valley { Valley }

// Each cell is the top left corner of one square.
fn painted_volume(surface: Surface, lake: Lake, level: Height) -> Int {
  soundings(surface, lake, level).sum(
    ((_, square)) => (max(square[0], 0.0) * F64(cell_meters * cell_meters)).round().to_int_clamped()
  )
}

test "at every level, the depths that are painted add up to the water that a day counts" {
  set_time_limit(120s)
  valley = Valley(each(1, 2, 3, 500, 999))
  works = valley.build(valley.benchmark.design)
  :ready(scheme) = works.verdict() else panic("the surveyor's design can't run")
  full = each(scheme.upper.lake, scheme.lower.lake)

  // A mouth in the shallows leaves a pool that it can't drain.
  lake = pour(works.surface, full.bed[each(0, full.bed.size / 2)].cell)
  reservoir = Reservoir(lake)
  stranded = full.volume(works.surface) - reservoir.capacity()
  for water in reservoir.volumes {
    expect painted_volume(works.surface, lake, reservoir.level(water)) == stranded + water
  }
}
