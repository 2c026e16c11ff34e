// Fills a basin until it overflows.
import ./flooding { Step, is_connected, is_lowest_first, rise, trace_spillway }
import ./surface { Cell, Height, Surface, layer_volume }

part proofs/lake

// A cell under a lake. Its sill is the level at which its water joins up with the source's, so
// drawing the lake down from the source can't drain this cell any lower.
pub data Bed { cell: Cell, sill: Height }

// The overflow leaves by the spillway, which runs from the outlet to the edge of the map. If the
// source holds no water, the bed is empty and the spillway starts at the source.
pub data Lake { level: Height, bed: List<Bed>, spillway: List<Cell> } where spillway.size > 0

pub fn Lake.outlet(self) -> Cell { @spillway[0] }

pub fn Lake.covers(self, cell: Cell) -> Bool { @bed.any(bed => bed.cell == cell) }

// The cubic meters in the lake, including any that a tunnel couldn't reach.
pub fn Lake.volume(self, surface: Surface) -> Int {
  @bed.sum(bed => @level - surface.heights[bed.cell]) * layer_volume
}

// The cubic meters that lie on the map once the lake has been drawn down to a level from its
// source. A pool behind a higher sill stays at that sill.
pub spec fn Lake.volume_at(self, surface: Surface, level: Int) -> Int {
  @bed.sum(bed => if surface.has(bed.cell) {
    max(level, bed.sill) - surface.heights[bed.cell]
  } else {
    0
  }) * layer_volume
}

// Pours water on the source until some of it runs off the map.
pub fn pour(surface: Surface, source: Cell) -> Lake {
  require surface.has(source)

  claim is_brimful(surface, result)
  claim if result.bed.is_empty() {
    not holds_water(surface, source)
  } else {
    is_whole(surface, result)
  }

  // The outlet is on the shore of a lake that covers the source.
  claim if result.bed.is_empty() {
    result.outlet() == source
  } else {
    result.bed[0].cell == source
      and any bed in result.bed { surface.touches(bed.cell, result.outlet()) }
  }

  claim has_true_sills(surface, result.bed)
  claim every bed in result.bed { bed.sill < result.level }

  flood = rise(surface, source)
  spillway = trace_spillway(surface, flood)
  prove every pool: Lake {
    if is_held(surface, pool) and pool.covers(spillway[0]) { pool.level <= flood.level }
  } by {
    has_no_lower_outlet(surface, pool, spillway)
  }

  bed = bed_of(flood.steps[..flood.held])
  proof sills_follow_steps(surface, flood.steps, bed)
  Lake { level: flood.level, bed, spillway }
}

// A full lake that's all in one piece, with its outlet on its shore.
pub spec fn is_whole(surface: Surface, lake: Lake) -> Bool {
  is_brimful(surface, lake)
    and (any bed in lake.bed { surface.touches(bed.cell, lake.outlet()) })
    and every i in 1..lake.bed.size {
      any j in 0..i { surface.touches(lake.bed[j].cell, lake.bed[i].cell) }
    }
}

// The lake stands exactly as high as its outlet, from which water can leave without climbing.
pub spec fn is_brimful(surface: Surface, lake: Lake) -> Bool {
  is_held(surface, lake)
    and surface.is_way_out(lake.spillway)
    and surface.heights[lake.outlet()] == lake.level
    and every cell in lake.spillway { surface.heights[cell] <= lake.level }
}

// The whole bed is under water, and there's no gap in the shore that's lower than the lake.
pub spec fn is_held(surface: Surface, lake: Lake) -> Bool {
  every bed in lake.bed {
    surface.has(bed.cell)
      and not surface.is_edge(bed.cell)
      and surface.heights[bed.cell] < lake.level
      and every next in 0..surface.heights.size {
        if surface.touches(bed.cell, next) {
          lake.covers(next) or surface.heights[next] >= lake.level
        }
      }
  }
}

// Each cell is listed once, with the lowest sills first.
pub spec fn is_in_sill_order(bed: [Bed]) -> Bool {
  every i, here in bed {
    every j in 0..i { bed[j].cell != here.cell and bed[j].sill <= here.sill }
  }
}

// The source's sill is its own ground, and any other cell's is the least level at which water comes
// to it from a neighbor.
pub spec fn has_true_sills(surface: Surface, bed: [Bed]) -> Bool {
  is_in_sill_order(bed) and every i in 0..bed.size { is_true_sill(surface, bed, i) }
}

spec fn is_true_sill(surface: Surface, bed: [Bed], i: Int) -> Bool {
  here = bed.get(i) else return false
  ground = surface.heights.get(here.cell) else return false
  is_least = every other in bed {
    if surface.touches(other.cell, here.cell) { here.sill <= max(other.sill, ground) }
  }

  is_reached = any j in 0..i {
    surface.touches(bed[j].cell, here.cell) and here.sill == max(bed[j].sill, ground)
  }

  if i == 0 { here.sill == ground } else { is_least and is_reached }
}

// Two pourings of one lake may list its cells in different orders.
pub spec fn is_same_lake(a: Lake, b: Lake) -> Bool {
  a.level == b.level
    and (every bed in a.bed { b.covers(bed.cell) })
    and every bed in b.bed { a.covers(bed.cell) }
}

// Water can stand on this cell, in some pool of any shape or level. This asks nothing of a search.
pub spec fn holds_water(surface: Surface, cell: Cell) -> Bool {
  any pool: Lake { is_held(surface, pool) and pool.covers(cell) }
}

// There's no lower outlet anywhere, however far away: every way out of a lake climbs to its level.
pub proof fn has_no_lower_outlet(surface: Surface, lake: Lake, route: [Cell]) {
  require is_held(surface, lake) and surface.is_way_out(route) and lake.covers(route[0])
  claim any cell in route { surface.heights[cell] >= lake.level }

  if surface.heights[route[1]] < lake.level { has_no_lower_outlet(surface, lake, route[1..]) }
}

// No pool that meets a lake is higher, since it would run out by the lake's spillway.
pub proof fn is_highest(surface: Surface, lake: Lake, pool: Lake, shared: Cell) {
  require is_whole(surface, lake) and is_held(surface, pool)
  require lake.covers(shared) and pool.covers(shared)
  claim pool.level <= lake.level

  if pool.level > lake.level {
    spreads_over(surface, lake, pool, shared)
    has_no_lower_outlet(surface, pool, lake.spillway)
  }
}

// Wherever in a lake the water is poured, it makes that same lake.
pub proof fn is_unique(surface: Surface, a: Lake, b: Lake, shared: Cell) {
  require is_whole(surface, a) and is_whole(surface, b) and a.covers(shared) and b.covers(shared)
  claim is_same_lake(a, b)

  is_highest(surface, a, b, shared)
  is_highest(surface, b, a, shared)
  spreads_over(surface, a, b, shared)
  spreads_over(surface, b, a, shared)
}

// The water took its steps lowest first, so a cell's sill is the highest of them so far.
fn bed_of(steps: [Step]) -> List<Bed> {
  claim result.size == steps.size
  claim every i in 0..steps.size { result[i].cell == steps[i].cell }
  claim every i in 0..steps.size { is_highest_step(steps, i, result[i].sill) }

  var bed = List<Bed>(), sill = Int.min_value()
  for step in steps {
    sill = max(sill, step.height)
    bed.push(Bed { cell: step.cell, sill })
  }

  bed
}

spec fn is_highest_step(steps: [Step], last: Int, height: Height) -> Bool {
  last < steps.size
    and (every i in 0..=last { steps[i].height <= height })
    and any i in 0..=last { steps[i].height == height }
}
