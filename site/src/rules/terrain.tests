test "every cell drains downhill to the edge of the map" {
  terrain = Terrain(each(1, 2))
  var drained = 0
  for cell, below in terrain.drainage.downstream {
    if terrain.ground.is_edge(cell) {
      drained += terrain.drainage.catchment[cell]
    } else {
      expect terrain.ground.neighbors(cell).has(below)
      expect terrain.ground.heights[below] < terrain.ground.heights[cell]
    }
  }

  expect drained == cell_count
}

test "a number always gives the same mountains, and another gives others" {
  first = Terrain(1)
  expect first == Terrain(1) and first != Terrain(3)
}
