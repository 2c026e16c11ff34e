// Makes mountains from a number: a winding glen between two uplands, worn down by their streams.
import extra/perlin { Noise }
import ./drainage { Drainage, runs_upstream }
import ./grid { Spot, cell_count, columns, rows }
import ./surface { Cell, Height, Surface, meter }

const erosion_rounds = 3

// The ground has no hollows of its own, so every lake is one that a dam made.
pub type Terrain { pub readonly ground: Surface, pub readonly drainage: Drainage }
  claim runs_downhill(@ground, @drainage.downstream)

// Every cell inside the edge drains to a neighbor that's lower.
pub spec fn runs_downhill(ground: Surface, downstream: [Cell]) -> Bool {
  downstream.size == ground.heights.size and every cell, below in downstream {
    ground.has(below)
      and if not ground.is_edge(cell) {
        ground.touches(cell, below) and ground.heights[below] < ground.heights[cell]
      }
  }
}

pub fn Terrain.new(seed: u64) -> Terrain {
  heights = List.filled_by(cell_count, cell => raw_height(seed, Spot.of_cell(cell)))
  var ground = Surface { columns, heights }
  bumps = List.filled_by(cell_count, cell => bump(seed, Spot.of_cell(cell)))
  for _ in 0..erosion_rounds {
    streams = meander(ground, bumps)
    erode(edit ground, streams)
    silt_up(edit ground, streams)
    soften(edit ground)
  }

  Terrain.of_ground(ground, bumps)
}

// Finds the streams on some ground, and fills in its hollows.
pub fn Terrain.of_ground(take ground: Surface, bumps: [Height]) -> Terrain {
  drainage = meander(ground, bumps)
  silt_up(edit ground, drainage)
  Terrain { ground, drainage }
}

pub fn Terrain.height(self, spot: Spot) -> Height { @ground.heights[spot.cell()] }

fn raw_height(seed: u64, spot: Spot) -> Height {
  (x, y) = (F64(spot.x), F64(spot.y))
  bend = Noise { grid_spacing: 120.0, seed: seed * 8 }.sample(x + 31.0, 17.0)
  spurs = Noise { grid_spacing: 48.0, seed: seed * 8 + 1, octaves: 2 }.sample(x, y)
  folds = Noise { grid_spacing: 58.0, seed: seed * 8 + 2, octaves: 2, gain: 0.4 }.sample(x, y)
  crags = Noise { grid_spacing: 22.0, seed: seed * 8 + 3, octaves: 3, gain: 0.45 }.sample(x, y)

  from_glen = (y - F64(rows) * (0.5 + 0.3 * bend)).abs() + 16.0 * spurs
  upland = ease((from_glen - 6.0) / 24.0)
  ridge = folds.abs()

  // The north and south edges are raised, so that the high valleys drain into the map.
  rim = ease(((y - F64(rows) / 2.0).abs() - 34.0) / 16.0)
  toward_source = if seed % 2 == 0 { x } else { F64(columns) - x }
  meters = 200.0
    + 0.8 * toward_source
    + 270.0 * upland
    + 90.0 * rim
    + ridge * (230.0 + 260.0 * upland)
    + crags * (22.0 + 110.0 * ridge)
  (meters * F64(meter)).to_int_clamped()
}

// Rises smoothly from 0 to 1 as its argument does.
fn ease(amount: F64) -> F64 {
  part = amount.clamp(0.0, 1.0)
  part * part * (3.0 - 2.0 * part)
}

fn bump(seed: u64, spot: Spot) -> Height {
  noise = Noise { grid_spacing: 9.0, seed: seed * 8 + 4 }
  (noise.sample(F64(spot.x), F64(spot.y)) * F64(3 * meter)).to_int_clamped()
}

// Streams are routed as if the ground were bumpy, or they'd cross each meadow in a straight line.
fn meander(ground: Surface, bumps: [Height]) -> Drainage {
  heights = List.filled_by(ground.heights.size, cell => ground.heights[cell] + bumps[cell])
  Drainage(Surface { columns: ground.columns, heights })
}

// A stream cuts its bed toward the cell below, and the more water it has the deeper it cuts.
fn erode(edit ground: Surface, drainage: Drainage) {
  for cell in drainage.upstream_order {
    fall = ground.heights[cell] - ground.heights[drainage.downstream[cell]]
    power = 0.09 * max(F64(drainage.catchment[cell]).sqrt() - 3.0, 0.0)
    if fall > 0 {
      ground.heights[cell] -= (F64(fall) * power / (1.0 + power)).to_int_clamped()
    }
  }
}

// Turns each hollow into a meadow that slopes just enough to drain.
fn silt_up(edit ground: Surface, drainage: Drainage) {
  proved require runs_upstream(ground, drainage.downstream, drainage.upstream_order)
  proved require every cell in 0..ground.heights.size { drainage.upstream_order.has(cell) }
  claim runs_downhill(ground, drainage.downstream)
  claim ground.columns == old ground.columns and ground.heights.size == old ground.heights.size

  for at, cell in drainage.upstream_order {
    invariant every done in drainage.upstream_order[..at] {
      ground.is_edge(done) or ground.heights[drainage.downstream[done]] < ground.heights[done]
    }

    below = drainage.downstream[cell]
    if below != cell {
      ground.heights[cell] = max(ground.heights[cell], ground.heights[below] + 1)
    }
  }
}

fn soften(edit ground: Surface) {
  before = copy ground.heights
  for cell in 0..cell_count {
    spot = Spot.of_cell(cell)
    across = before[spot.moved(-1, 0).cell()] + before[spot.moved(1, 0).cell()]
    along = before[spot.moved(0, -1).cell()] + before[spot.moved(0, 1).cell()]
    ground.heights[cell] = (4 * before[cell] + across + along) / 8
  }
}
