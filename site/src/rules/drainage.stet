// Where the rain goes.
import ./surface { Cell, Surface }

pub data Drainage {
  // The neighbor that each cell drains to. A cell at the edge drains to itself.
  downstream: List<Cell>,

  // How many cells drain through each one, including itself.
  catchment: List<Int>,

  // Every cell, each after the one that it drains to.
  upstream_order: List<Cell>,
}

// A cell at the edge drains to itself, and any other to a neighbor that's among these.
pub spec fn drains_into(surface: Surface, cell: Cell, below: Cell, earlier: [Cell]) -> Bool {
  if surface.is_edge(cell) {
    below == cell
  } else {
    surface.has(below) and surface.touches(cell, below) and earlier.has(below)
  }
}

// Each of these cells comes after the one that it drains to.
pub spec fn runs_upstream(surface: Surface, downstream: [Cell], order: [Cell]) -> Bool {
  downstream.size == surface.heights.size and every i, cell in order {
    surface.has(cell) and drains_into(surface, cell, downstream[cell], order[..i])
  }
}

// Works inward from the edge, lowest cell first, so a hollow drains over its lowest rim.
pub fn Drainage.new(surface: Surface) -> Drainage {
  claim runs_upstream(surface, result.downstream, result.upstream_order)
  claim every cell in 0..surface.heights.size { result.upstream_order.has(cell) }

  size = surface.heights.size
  var downstream = List.filled(size, -1), upstream_order = List<Cell>()

  // One number holds a height and a cell, since this runs several times for each new map.
  var waiting = Heap<Int>()
  for cell in 0..size {
    invariant are_waiting(downstream, [], waiting.items()) and downstream.size == size

    if not surface.is_edge(cell) { continue }
    downstream[cell] = cell
    enqueue(edit waiting, surface, cell)
  }

  while waiting.pop((a, b) => a < b) is some(entry) {
    invariant runs_upstream(surface, downstream, upstream_order)
    invariant are_routed(surface, downstream, upstream_order)
    invariant are_waiting(downstream, upstream_order, waiting.items())
    invariant every done in upstream_order { done + 1 == size or downstream[done + 1] >= 0 }

    cell = entry.floor_mod(size)
    upstream_order.push(cell)
    for side, next in surface.neighbors(cell) {
      invariant are_waiting(downstream, upstream_order, waiting.items())
      invariant every done in upstream_order {
        done + 1 == size or downstream[done + 1] >= 0 or (done == cell and side <= 2)
      }

      if not surface.has(next) or downstream[next] >= 0 { continue }
      downstream[next] = cell
      enqueue(edit waiting, surface, next)
    }
  }

  // The first cell is at the edge, and each of the others touches the one before it.
  prove every cell in 0..size { upstream_order.has(cell) }

  var catchment = List.filled(size, 1)
  for _, cell in reverse upstream_order {
    if downstream[cell] != cell { catchment[downstream[cell]] += catchment[cell] }
  }

  Drainage { downstream, catchment, upstream_order }
}

fn enqueue(edit waiting: Heap<Int>, surface: Surface, cell: Cell) {
  proved require surface.has(cell)
  spec size = surface.heights.size
  spec before = old waiting.items()
  claim every entry in before { waiting.items().has(entry) }
  claim every entry in waiting.items() { before.has(entry) or entry.floor_mod(size) == cell }
  claim any entry in waiting.items() { entry.floor_mod(size) == cell }

  waiting.push(surface.heights[cell] * surface.heights.size + cell, (a, b) => a < b)
}

// The edge has been reached, and each cell that's been reached drains to one that's done.
spec fn are_routed(surface: Surface, downstream: [Cell], done: [Cell]) -> Bool {
  every cell, below in downstream {
    if below >= 0 {
      drains_into(surface, cell, below, done)
    } else {
      not surface.is_edge(cell) and not done.has(cell)
    }
  }
}

// Only cells that have been reached are waiting, and each of them waits until it's done.
spec fn are_waiting(downstream: [Cell], done: [Cell], entries: [Int]) -> Bool {
  size = downstream.size
  (every entry in entries { size > 0 and downstream[entry.floor_mod(size)] >= 0 })
    and every cell, below in downstream {
      below < 0 or done.has(cell) or any entry in entries { entry.floor_mod(size) == cell }
    }
}
