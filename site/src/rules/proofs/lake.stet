// Lemmas for the claims in lake.stet.
part of lake

// A pool that meets a lake, and is at least as high, covers all of it.
proof fn spreads_over(surface: Surface, lake: Lake, pool: Lake, shared: Cell) {
  require is_whole(surface, lake) and is_held(surface, pool)
  require lake.covers(shared) and pool.covers(shared) and pool.level >= lake.level
  claim every bed in lake.bed { pool.covers(bed.cell) }

  prove every i in 0..lake.bed.size {
    pool.covers(lake.bed[i].cell) == pool.covers(lake.bed[0].cell)
  } by {
    spreads_to_source(surface, lake, pool, i)
  }
}

proof fn spreads_to_source(surface: Surface, lake: Lake, pool: Lake, i: Int) {
  require is_whole(surface, lake) and is_held(surface, pool)
  require pool.level >= lake.level and 0 <= i < lake.bed.size
  claim pool.covers(lake.bed[i].cell) == pool.covers(lake.bed[0].cell)
  decreases i

  if lake.bed[..i].find_where(bed => surface.touches(bed.cell, lake.bed[i].cell)) is some(j) {
    spreads_to_source(surface, lake, pool, j)
  }
}
