// Places on the game's map, which is always the same size.
import json { Json }
import ./surface { Cell }

pub const columns = 144
pub const rows = 96
pub const cell_count = columns * rows
pub const cell_meters = 50

pub type Column = Int where 0 <= it < columns
pub type Row = Int where 0 <= it < rows

pub data Spot { x: Column, y: Row }
pub Spot is Json

pub fn Spot.of_cell(cell: Cell) -> Spot { Spot { x: cell % columns, y: cell / columns } }

// The spot on the map that's nearest to a point, which may be off it.
pub fn Spot.nearest(x: F64, y: F64) -> Spot {
  Spot { x: x.round().to_int_clamped(0, columns - 1), y: y.round().to_int_clamped(0, rows - 1) }
}

pub fn Spot.cell(self) -> Cell { @y * columns + @x }

// A move stops at the edge of the map.
pub fn Spot.moved(self, dx: Int, dy: Int) -> Spot {
  Spot { x: (@x + dx).clamp(0, columns - 1), y: (@y + dy).clamp(0, rows - 1) }
}

pub fn Spot.meters_to(self, other: Spot) -> Int {
  (dx, dy) = (other.x - @x, other.y - @y)
  (F64(dx * dx + dy * dy).sqrt() * F64(cell_meters)).round().to_int_clamped()
}

pub fn Spot.cells_from_edge(self) -> Int { min(min(@x, columns - 1 - @x), min(@y, rows - 1 - @y)) }

// The spots along a straight line, including both ends. Each touches the next by a side or a
// corner.
pub fn Spot.line_to(self, end: Spot) -> List<Spot> {
  (dx, dy) = (end.x - @x, end.y - @y)
  steps = max(dx.abs(), dy.abs())
  if steps == 0 { return [self] }
  List.filled_by(steps + 1, i => @moved(rounded(dx * i, steps), rounded(dy * i, steps)))
}

fn rounded(numerator: Int, denominator: Int) -> Int {
  (2 * numerator + denominator).floor_div(2 * denominator)
}

test "a line has no gaps, and is the same from either end" (from: Spot, to: Spot) {
  line = from.line_to(to)
  expect line.first() == from and line.last() == to
  expect line.reversed() == to.line_to(from)
  for i in 1..line.size { expect line[i - 1].meters_to(line[i]) is 50 | 71 }
}
