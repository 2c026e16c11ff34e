// Where the rain goes.
import ./surface { Cell, Surface }

pub data Drainage {
  // The neighbor that each cell drains to. A cell at the edge drains to itself.
  downstream: List<Cell>,

  // How many cells drain through each one, including itself.
  catchment: List<Int>,

  // Every cell, each after the one that it drains to.
  upstream_order: List<Cell>,
}

// Works inward from the edge, lowest cell first, so a hollow drains over its lowest rim.
pub fn Drainage.new(surface: Surface) -> Drainage {
  size = surface.heights.size
  var downstream = List.filled(size, -1), upstream_order = List<Cell>()

  // One number holds a height and a cell, since this runs several times for each new map.
  var waiting = Heap<Int>()
  for cell in 0..size {
    if not surface.is_edge(cell) { continue }
    downstream[cell] = cell
    waiting.push(surface.heights[cell] * size + cell, (a, b) => a < b)
  }

  while waiting.pop((a, b) => a < b) is some(entry) {
    cell = entry.floor_mod(size)
    upstream_order.push(cell)
    for next in surface.neighbors(cell) {
      if not surface.has(next) or downstream[next] >= 0 { continue }
      downstream[next] = cell
      waiting.push(surface.heights[next] * size + next, (a, b) => a < b)
    }
  }

  var catchment = List.filled(size, 1)
  for _, cell in reverse upstream_order {
    if downstream[cell] != cell { catchment[downstream[cell]] += catchment[cell] }
  }

  Drainage { downstream, catchment, upstream_order }
}
