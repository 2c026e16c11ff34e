import ./design { Dam }
import ./samples { line }
import ./wall { Wall }

test "the surveyor's design spares every house and lights the town all day" {
  valley = Valley(each(1, 2, 3, 4, 5, 6, 7, 8, 500, 999))
  works = valley.build(valley.benchmark.design)
  :ready(scheme) = works.verdict() else panic("the surveyor's design can't run")
  expect scheme.plant.run(valley.benchmark.peak).is_won()
  expect works.cost() == valley.benchmark.cost
  expect Set.of(works.houses).size == 44 + 13 + 5
}

test "the second star is for meeting the budget, and the third for beating the surveyor" {
  var valley = Valley(1)
  valley.benchmark.cost = 200
  expect [251, 250, 200, 199].map(cost => valley.stars_for(:day, cost)) == [1, 2, 2, 3]
}

test "the week's stars go by its own price, or are all for any win if the surveyor gave up" {
  expect [224, 223, 178, 177].map(cost => Valley(1).stars_for(:week, cost)) == [1, 2, 2, 3]
  valley = Valley(11)
  expect valley.benchmark_for(:week) is none and valley.stars_for(:week, 9999) == 3
  expect valley.stars_for(:day, 9999) == 1
}

test "the same wall costs more on a longer line, by more than its footing" {
  (number, height, short, long, prices) = each(
    (9, 50, line(87, 16, 90, 19), line(83, 12, 94, 23), [32, 44]),
    (1, 58, line(66, 27, 72, 27), line(60, 27, 78, 27), [65, 78]),
  )

  terrain = Valley(number).terrain
  walls = [short, long].map(path => Wall(terrain, Dam { line: path, height }))
  expect walls[0].spots == walls[1].spots and walls.map(wall => wall.cost) == prices
}
