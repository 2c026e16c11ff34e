// Marching squares, which finds smooth shores and contours among a grid's samples.
import ./point { Point }

const corners = [
  Point { x: 0.0, y: 0.0 },
  Point { x: 1.0, y: 0.0 },
  Point { x: 1.0, y: 1.0 },
  Point { x: 0.0, y: 1.0 },
]

// The samples at a unit square's corners, clockwise from the top left.
pub type Square = [F64; 4]

// Where the samples pass through zero along the square's sides. These come in pairs.
pub fn crossings(square: Square) -> List<Point> {
  [0, 1, 2, 3].filter_map(side => crossing(square, side))
}

// The outline of the part of the square that's above zero.
pub fn part_above_zero(square: Square) -> List<Point> {
  var outline = List<Point>()
  for side in 0..4 {
    if square[side] > 0.0 { outline.push(corners[side]) }
    if crossing(square, side) is some(point) { outline.push(point) }
  }

  outline
}

fn crossing(square: Square, side: Int) -> Point? {
  next = (side + 1) % 4
  if (square[side] > 0.0) == (square[next] > 0.0) { return none }
  corners[side].toward(corners[next], square[side] / (square[side] - square[next]))
}

expect crossings([1.0, -3.0, -1.0, -1.0]) == [Point { x: 0.25, y: 0.0 }, Point { x: 0.0, y: 0.5 }]
expect part_above_zero([1.0, -3.0, -1.0, -1.0]).size == 3
expect part_above_zero([1.0, 2.0, 3.0, 4.0]) == corners
expect part_above_zero([0.0, 0.0, -1.0, 0.0]).is_empty()
