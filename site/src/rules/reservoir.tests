import ./lake { pour }
import ./surface { Surface }

const two_pools = Surface {
  columns: 6,
  heights: [9, 9, 9, 9, 9, 9] + [9, 1, 4, 2, 3, 6] + [9, 9, 9, 9, 9, 9],
}

test "a pool behind a sill can't be drained" {
  from_west = Reservoir(pour(two_pools, 7))
  expect from_west.floor == 1 and from_west.volumes == [0, 250, 500, 750, 1750, 2750]
  expect Reservoir(pour(two_pools, 8)).capacity() == 2000
}

test "the level rises more slowly as the lake widens" {
  reservoir = Reservoir(pour(two_pools, 7))
  expect [0, 750, 1749, 1750, 2750].map(water => reservoir.level(water)) == [1, 4, 4, 5, 6]
}
