import ./gorge { dam_at, gorge_terrain }
import ./samples { line }

// Its five cells have 0, 20, 40, 20 and 0 m of wall, which are 360, 1,040 and 360 m² in section.
// That's 352 m² on average, so it costs 200 m × (352 × $250 + $10,000) = $19.6 million.
test "a wall is paid for by its height and its length" {
  terrain = gorge_terrain()
  wall = Wall(terrain, dam_at(10, 40))
  expect wall.crest == 90 * meter and wall.spots.size == 3 and wall.cost == 20
  expect Wall(terrain, dam_at(10, 20)).cost == 6
  expect Wall(terrain, Dam { line: line(10, 38, 10, 58), height: 40 }).cost == 31
}

test "a taller wall is never cheaper" (drawn: Line, a: DamHeight, b: DamHeight) {
  terrain = gorge_terrain()
  low = Wall(terrain, Dam { line: drawn, height: min(a, b) })
  expect 0 < low.cost <= Wall(terrain, Dam { line: drawn, height: max(a, b) }).cost
}

test "a new dam reaches its lower bank, within the limits" {
  terrain = gorge_terrain()
  expect bank_to_bank(terrain, line(10, 45, 10, 53)).height == 60
  expect bank_to_bank(terrain, line(10, 0, 10, 95)).height == 120
  expect bank_to_bank(terrain, line(10, 48, 10, 53)).height == 5
}
