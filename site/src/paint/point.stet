import /site/src/rules/grid { Spot }

// A position in a picture. On the map it's in cells, and a cell's center is at whole numbers.
pub data Point { x: F64, y: F64 }
pub Point is vector

pub fn Point.at(spot: Spot) -> Point { Point { x: F64(spot.x), y: F64(spot.y) } }

pub fn Point.of_cell(cell: Int) -> Point { Point.at(Spot.of_cell(cell)) }

pub fn Point.toward(self, other: Point, part: F64) -> Point { self + (other - self) * part }

pub fn Point.length(self) -> F64 { @x.hypot(@y) }
