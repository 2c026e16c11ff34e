import ./lake { pour }
import ./surface { Surface }

const two_pools = Surface {
  columns: 6,
  heights: [9, 9, 9, 9, 9, 9] + [9, 1, 4, 2, 3, 6] + [9, 9, 9, 9, 9, 9],
}

test "a pool behind a sill can't be drained" {
  from_west = Reservoir(pour(two_pools, 7))
  expect from_west.floor == 1 and from_west.volumes == [0, 1, 2, 3, 7, 11]
  expect Reservoir(pour(two_pools, 8)).capacity() == 8
}

test "the level rises more slowly as the lake widens" {
  reservoir = Reservoir(pour(two_pools, 7))
  expect [0, 3, 6, 7, 11].map(water => reservoir.level(water)) == [1, 4, 4, 5, 6]
}
