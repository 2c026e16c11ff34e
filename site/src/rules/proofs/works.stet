// Lemmas for the claims in works.stet.
part of works

// From any cell of a pool, its stream runs downhill under water until a wall blocks it. The lake
// that was poured there is at least as high as the pool, so it reaches back up the stream.
proof fn is_found(terrain: Terrain, surface: Surface, lakes: [Lake], pool: Lake, cell: Cell) {
  require surface.columns == terrain.ground.columns
  require surface.heights.size == terrain.ground.heights.size
  require every lake in lakes { is_whole(surface, lake) }
  require every above, below in terrain.drainage.downstream {
    if surface.heights[below] > surface.heights[above] { is_accounted_for(surface, lakes, above) }
  }

  require is_held(surface, pool) and pool.covers(cell)
  claim is_under(lakes, cell)
  decreases terrain.ground.heights[cell] - Int.min_value()

  below = terrain.drainage.downstream[cell]
  if surface.heights[below] <= surface.heights[cell] {
    is_found(terrain, surface, lakes, pool, below)
    if lakes.first_where(lake => lake.covers(below)) is some(lake) {
      is_highest(surface, lake, pool, below)
    }
  }
}

// Lakes that meet at a cell are one lake.
proof fn share_levels(surface: Surface, lakes: [Lake], cell: Cell) {
  require every lake in lakes { is_whole(surface, lake) }
  claim every a in lakes {
    every b in lakes {
      if a.covers(cell) and b.covers(cell) { a.level == b.level }
    }
  }

  prove every a in lakes {
    every b in lakes {
      if a.covers(cell) and b.covers(cell) { a.level == b.level }
    }
  } by {
    is_unique(surface, a, b, cell)
  }
}
