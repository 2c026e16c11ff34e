// A map that's simple enough to work out by hand, for other tests to build on.
import ./design { Dam, DamHeight }
import ./grid { Column, Spot, cell_count, columns }
import ./samples { line }
import ./surface { Surface, meter }
import ./terrain { Terrain }

// A straight gorge along row 48. Its floor climbs 5 m for each cell to the east, and its sides
// climb 20 m for each cell.
pub fn gorge_terrain() -> Terrain {
  heights = List.filled_by(cell_count, cell => {
    spot = Spot.of_cell(cell)
    (5 * spot.x + 20 * (spot.y - 48).abs()) * meter
  })

  terrain_of(Surface { columns, heights })
}

pub fn terrain_of(ground: Surface) -> Terrain {
  Terrain.of_ground(ground, List.filled(ground.heights.size, 0))
}

// A dam that's 200 m long, with banks 40 m above the floor.
pub fn dam_at(x: Column, height: DamHeight) -> Dam { Dam { line: line(x, 46, x, 50), height } }
