// The search behind a lake: water rises from one cell until it reaches the edge of the map.
import ./surface { Cell, Height, Surface }

// The water's move into a cell. `from` is the position of the earlier step that it came from.
pub data Step { cell: Cell, height: Height, from: Int }

// The cells that rising water reached, in order, as far as the edge of the map. The first `held`
// of them were under water before it found its way out.
pub data Flood { steps: List<Step>, held: Int, level: Height }

// Each step but the first comes from an earlier one next to it, which isn't at the edge.
pub spec fn is_connected(surface: Surface, steps: [Step]) -> Bool {
  every i in 0..steps.size { follows(surface, steps, i, steps[i]) }
}

spec fn is_on(surface: Surface, step: Step) -> Bool {
  surface.has(step.cell) and step.height == surface.heights[step.cell]
}

spec fn follows(surface: Surface, steps: [Step], count: Int, step: Step) -> Bool {
  is_on(surface, step)
    and if count == 0 {
      step.from == -1
    } else {
      0 <= step.from < count <= steps.size
        and surface.touches(steps[step.from].cell, step.cell)
        and not surface.is_edge(steps[step.from].cell)
    }
}

// The first `held` steps are a basin that's closed all round, up to the level.
pub spec fn is_basin(surface: Surface, steps: [Step], held: Int, level: Height) -> Bool {
  0 <= held <= steps.size
    and every i in 0..steps.size { steps[i].height <= level }
    and every i in 0..held {
      steps[i].height < level
        and not surface.is_edge(steps[i].cell)
        and every next in 0..surface.heights.size {
          if surface.touches(steps[i].cell, next) {
            surface.heights[next] >= level or any j in 0..held { steps[j].cell == next }
          }
        }
    }
    and every i in held..steps.size {
      if steps[i].from < held { steps[i].height == level }
    }
}

// No cell was taken twice, and none while a lower one was beside the water.
pub spec fn is_lowest_first(surface: Surface, steps: [Step]) -> Bool {
  every count in 0..steps.size { is_next(surface, steps, count, steps[count]) }
}

spec fn is_next(surface: Surface, steps: [Step], count: Int, step: Step) -> Bool {
  count <= steps.size and every i in 0..count {
    steps[i].cell != step.cell and every next in 0..surface.heights.size {
      if surface.touches(steps[i].cell, next) {
        surface.heights[next] >= step.height or any j in 0..count { steps[j].cell == next }
      }
    }
  }
}

// A tie goes to the cell that the water met first, so a dam overflows above its old stream.
fn is_lower(a: Step, b: Step) -> Bool {
  a.height < b.height or (a.height == b.height and a.from < b.from)
}

// The water always takes the lowest cell on its rim next, and only rises when it has to.
pub fn rise(surface: Surface, source: Cell) -> Flood {
  require surface.has(source)
  claim result.held < result.steps.size and result.steps[0].cell == source
  claim surface.is_edge(result.steps[result.steps.size - 1].cell)
  claim is_connected(surface, result.steps)
  claim is_basin(surface, result.steps, result.held, result.level)
  claim is_lowest_first(surface, result.steps)

  var steps = List<Step>(), held = 0, level = surface.heights[source]
  var is_reached = List.filled(surface.heights.size, false)
  var rim = Heap<Step>()
  rim.push(Step { cell: source, height: level, from: -1 }, is_lower)
  loop {
    invariant is_reached.size == surface.heights.size and is_heap(rim.items(), is_lower)
    invariant is_connected(surface, steps) and is_basin(surface, steps, held, level)
    invariant is_lowest_first(surface, steps)
    invariant every step in steps { is_reached[step.cell] and not surface.is_edge(step.cell) }
    invariant every cell in 0..is_reached.size {
      if is_reached[cell] {
        any step in steps { step.cell == cell }
      }
    }

    invariant every step in rim.items() { follows(surface, steps, steps.size, step) }
    invariant every step in rim.items() {
      if step.from < held { step.height >= level }
    }

    invariant if steps.is_empty() {
      level == surface.heights[source] and rim.size == 1 and rim.items()[0].cell == source
    } else {
      steps[0].cell == source
    }

    invariant every from in 0..steps.size {
      every cell in 0..is_reached.size {
        if surface.touches(steps[from].cell, cell) and not is_reached[cell] {
          rim.items().has(Step { cell, height: surface.heights[cell], from })
        }
      }
    }

    step = rim.pop(is_lower) else panic("every cell has a way to the edge")
    if is_reached[step.cell] { continue }
    prove is_next(surface, steps, steps.size, step)
    if step.height > level {
      level = step.height
      held = steps.size
    }

    is_reached[step.cell] = true
    steps.push(step)
    if surface.is_edge(step.cell) { return Flood { steps, held, level } }
    widen(edit rim, surface, is_reached, step.cell, steps.size - 1)
  }
}

// Adds a cell's dry neighbors to the rim.
fn widen(edit rim: Heap<Step>, surface: Surface, is_reached: [Bool], middle: Cell, from: Int) {
  spec before = old rim.items()
  claim if is_heap(before, is_lower) { is_heap(rim.items(), is_lower) }
  claim every step in before { rim.items().has(step) }
  claim every cell in 0..surface.heights.size {
    if surface.touches(middle, cell) and not is_reached[cell] {
      rim.items().has(Step { cell, height: surface.heights[cell], from })
    }
  }

  claim every step in rim.items() {
    before.has(step)
      or (step.from == from and surface.touches(middle, step.cell) and is_on(surface, step))
  }

  for cell in surface.neighbors(middle) {
    if not is_reached[cell] {
      rim.push(Step { cell, height: surface.heights[cell], from }, is_lower)
    }
  }
}

// Follows the overflow back from the edge of the map to the lake's shore.
pub fn trace_spillway(surface: Surface, flood: Flood) -> List<Cell> {
  proved require flood.held < flood.steps.size and is_connected(surface, flood.steps)
  proved require surface.is_edge(flood.steps[flood.steps.size - 1].cell)
  proved require is_basin(surface, flood.steps, flood.held, flood.level)
  claim surface.is_way_out(result) and surface.heights[result[0]] == flood.level
  claim every cell in result { surface.heights[cell] <= flood.level }
  claim if flood.held == 0 {
    result[0] == flood.steps[0].cell
  } else {
    any i in 0..flood.held { surface.touches(flood.steps[i].cell, result[0]) }
  }

  var at: Int = flood.steps.size - 1
  var route: List<Cell> = [flood.steps[at].cell]
  while flood.steps[at].from >= flood.held {
    invariant surface.is_way_out(route) and route[0] == flood.steps[at].cell

    at = flood.steps[at].from
    route.insert(0, flood.steps[at].cell)
  }

  route
}
