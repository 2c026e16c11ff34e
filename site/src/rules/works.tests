import ./design { Dam }
import ./gorge { dam_at, gorge_terrain }
import ./grid { cell_count, cell_meters, columns }
import ./samples { line }

const gorge_map = gorge_terrain()

fn two_dams() -> Design {
  Design { dam_a: dam_at(10, 40), dam_b: dam_at(60, 20), tunnel: line(11, 48, 61, 48) }
}

fn verdict_of(design: Design) -> Verdict { Works(gorge_map, [], design).verdict() }

// The upper lake is 15, 10 and 5 m deep. The lower one has 35, 30 … 5 m along its middle, and 15,
// 10 and 5 m along each side.
test "two dams and a tunnel make a scheme, whichever dam is higher" {
  works = Works(gorge_map, [], two_dams())
  expect works.lakes.map(lake => lake.level) == [900, 3200]
  expect works.tunnel?.meters == 2500 + 250 and works.cost() == 20 + 6 + 110

  :ready(scheme) = works.verdict() else panic("it should be ready")
  expect scheme.upper.part == :dam_b and scheme.plant.efficiency == 873
  expect scheme.plant.upper.capacity() == 30 * 2500
  expect scheme.plant.lower.capacity() == (140 + 60) * 2500
}

test "a mouth in the shallows reaches less of the water" {
  :ready(scheme) = verdict_of(Design { ..two_dams(), tunnel: line(63, 48, 11, 48) })
    else panic("it should be ready")
  expect scheme.plant.upper.capacity() == 15 * 2500
}

test "water runs round the lower end of a wall that's taller than its banks" {
  lopsided = Dam { line: line(10, 46, 10, 52), height: 100 }
  lake = Works(gorge_map, [], Design { dam_a: lopsided }).lakes[0]
  expect lake.level == 1150 and Spot.of_cell(lake.outlet()) == Spot { x: 11, y: 45 }
}

test "a house under the water fails the design, and one at the waterline doesn't" {
  (under, at_waterline) = (Spot { x: 17, y: 48 }, Spot { x: 18, y: 48 })
  works = Works(gorge_map, [at_waterline, under], two_dams())
  expect works.verdict() == :floods_houses and works.flooded() == [under]
  expect Works(gorge_map, [at_waterline], two_dams()).verdict() is :ready(_)
  expect Works(gorge_map, [Spot { x: 10, y: 47 }], two_dams()).verdict() == :buries_houses
}

test "each mistake is named" {
  good = two_dams()
  on_hillside = Dam { line: line(60, 0, 60, 1), height: 5 }
  expect verdict_of(Design {}) == :missing(:dam_a)
  expect verdict_of(Design { ..good, dam_b: none }) == :missing(:dam_b)
  expect verdict_of(Design { ..good, tunnel: none }) == :missing(:tunnel)
  expect verdict_of(Design { ..good, dam_b: on_hillside }) == :holds_nothing(:dam_b)
  expect verdict_of(Design { ..good, dam_b: dam_at(12, 10) }) == :one_lake
  expect verdict_of(Design { ..good, dam_b: dam_at(15, 20) }) == :too_level
  expect verdict_of(Design { ..good, tunnel: line(11, 48, 12, 48) }) == :tunnel_misses(:dam_b)
  expect verdict_of(Design { ..good, tunnel: line(9, 48, 61, 48) }) == :tunnel_misses(:dam_a)
}

// In the first valley. The lower lake is the larger, and laps at the foot of the upper dam.
test "two dams on one stream have a lake each, and a tunnel can join them" {
  (upper, lower) = (line(64, 83, 44, 79), line(53, 73, 67, 73))
  dams = Design { dam_a: Dam { line: upper, height: 55 }, dam_b: Dam { line: lower, height: 59 } }
  works = Works(Terrain(1), [], dams)
  expect works.verdict() == :missing(:tunnel)
  expect works.lake(:dam_a)?.level == 4523 and works.lake(:dam_b)?.level == 4128

  joined = Works(Terrain(1), [], Design { ..dams, tunnel: line(60, 84, 59, 77) })
  expect joined.verdict() is :ready(_)
}

test "a tunnel can use any lake behind a wall that crosses several streams" {
  wide = Dam { line: line(113, 59, 105, 79), height: 83 }
  dams = Design { dam_a: wide, dam_b: Dam { line: line(67, 25, 71, 29), height: 51 } }
  behind = Works(Terrain(1), [], Design { dam_a: wide }).lakes
  expect behind.size == 3
  for lake in behind {
    tunnel = Line { from: Spot.of_cell(lake.bed[0].cell), to: Spot { x: 70, y: 24 } }
    works = Works(Terrain(1), [], Design { ..dams, tunnel })
    expect works.verdict() is :ready(_) and works.lake(:dam_a) == lake
  }
}

test "two dams that hold the same lake are told so, even if one also traps a puddle" {
  slanting = Dam { line: line(48, 66, 58, 76), height: 50 }
  below = Dam { line: line(57, 64, 64, 64), height: 57 }
  works = Works(Terrain(1), [], Design { dam_a: slanting, dam_b: below })
  expect works.lakes.size == 2 and works.verdict() == :one_lake
}

test "no lake is overlooked, however the dams are drawn" (a: Dam, b: Dam, tunnel: Line) {
  set_time_limit(120s)
  houses = (a.line.spots() + b.line.spots()).flat_map(spot => [spot.moved(1, 0), spot.moved(0, -1)])
  works = Works(Terrain(1), houses, Design { dam_a: a, dam_b: b, tunnel })
  expect works.flooded() == houses.filter(house => pour(works.surface, house.cell()).bed.size > 0)
  expect (works.verdict() == :floods_houses) == (works.flooded().size > 0)
}

// How high water stands on each cell, found by drowning the whole map and letting it drain.
fn levels_after_deluge(surface: Surface) -> List<Int> {
  var levels = List.filled_by(cell_count, cell => {
    if Spot.of_cell(cell).cells_from_edge() == 0 { surface.heights[cell] } else { Int.max_value() }
  })

  var is_draining = true
  while is_draining {
    is_draining = false
    for step in 0..2 * cell_count {
      cell = if step < cell_count { step } else { 2 * cell_count - 1 - step }
      if levels[cell] == surface.heights[cell] { continue }
      for next in [cell - columns, cell - 1, cell + 1, cell + columns] {
        level = max(levels[next], surface.heights[cell])
        if level < levels[cell] { (levels[cell], is_draining) = (level, true) }
      }
    }
  }

  levels
}

fn walled(terrain: Terrain, dams: [Dam]) -> Surface {
  var surface = copy terrain.ground
  for dam in dams {
    foot = dam.line.spots().map(spot => terrain.height(spot)).sorted()[0]
    for spot in dam.line.spots() {
      surface.heights[spot.cell()] = max(surface.heights[spot.cell()], foot + dam.height * 10)
    }
  }

  surface
}

test "on any terrain, the lakes are those that a deluge would leave" (seed: u16, a: Dam, b: Dam) {
  set_time_limit(120s)
  terrain = Terrain(seed)
  works = Works(terrain, [], Design { dam_a: a, dam_b: b })
  expect works.surface == walled(terrain, [a, b])

  var levels = copy works.surface.heights
  for lake in works.lakes {
    for bed in lake.bed { levels[bed.cell] = lake.level }
  }

  expect levels == levels_after_deluge(works.surface)
  expect works.lakes.sum(lake => lake.volume(works.surface))
    == (levels.sum() - works.surface.heights.sum()) * cell_meters * cell_meters / 10
}
