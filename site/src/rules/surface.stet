// The ground that water lies on: a grid of square cells, each of which has a height.

// Cells are numbered row by row, from the top left.
pub type Cell = Int

// Heights are whole decimeters above the sea, so that no rule depends on rounding.
pub type Height = Int

pub const meter = 10

// The cubic meters of water that cover a cell, 50 m square, to a depth of one decimeter.
pub const layer_volume = 250

pub data Surface { columns: Int, heights: List<Height> } where columns > 0

pub fn Surface.has(self, cell: Cell) -> Bool { 0 <= cell < @heights.size }

// Water that reaches the edge has left the map.
pub fn Surface.is_edge(self, cell: Cell) -> Bool {
  column = cell % @columns
  cell < @columns or cell >= @heights.size - @columns or column == 0 or column == @columns - 1
}

// Water crosses a cell's sides and not its corners, so a diagonal wall doesn't leak.
pub fn Surface.neighbors(self, cell: Cell) -> [Cell; 4] {
  [cell - @columns, cell - 1, cell + 1, cell + @columns]
}

pub spec fn Surface.touches(self, a: Cell, b: Cell) -> Bool {
  a - b == 1 or b - a == 1 or a - b == @columns or b - a == @columns
}

// A way out is a walk from cell to neighboring cell that ends as soon as it reaches the edge.
pub spec fn Surface.is_way_out(self, route: [Cell]) -> Bool {
  route.size > 0
    and @is_edge(route[route.size - 1])
    and every i in 0..route.size { @has(route[i]) }
    and every i in 1..route.size {
      @touches(route[i - 1], route[i]) and not @is_edge(route[i - 1])
    }
}
