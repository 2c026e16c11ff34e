// Finds room on the map for a tag. Lengths are in ticks, from the map's top left corner.
import /site/src/rules/grid { Spot, columns, rows }

pub const ticks_per_cell = 10
pub const map_width = columns * ticks_per_cell
pub const map_height = rows * ticks_per_cell

pub data Area { left: Int, top: Int, width: Int, height: Int }

// The square that reaches this far from the center of a cell.
pub fn Area.around(spot: Spot, reach: Int) -> Area {
  corner = ticks_per_cell / 2 - reach
  Area {
    left: spot.x * ticks_per_cell + corner,
    top: spot.y * ticks_per_cell + corner,
    width: 2 * reach,
    height: 2 * reach,
  }
}

spec fn Area.covers(self, x: Int, y: Int) -> Bool {
  @left <= x < @left + @width and @top <= y < @top + @height
}

pub fn Area.overlaps(self, other: Area) -> Bool {
  claim result or every x: Int {
    every y: Int { not (@covers(x, y) and other.covers(x, y)) }
  }

  @left < other.left + other.width
    and other.left < @left + @width
    and @top < other.top + other.height
    and other.top < @top + @height
}

pub fn Area.is_on_map(self) -> Bool {
  0 <= @left and @left + @width <= map_width and 0 <= @top and @top + @height <= map_height
}

// Where a tag's top left corner can go, measured from a point that it's `gap` away from. East and
// west of the point come first.
fn offsets(width: Int, height: Int, gap: Int) -> List<(Int, Int)> {
  (east, west, north, south) = (gap, -gap - width, -gap - height, gap)
  var found = List<(Int, Int)>()
  for y in [-height / 2, -height, 0, north, south] { found.extend([(east, y), (west, y)]) }

  for x in [2, 1, 3, 0, 4].map(quarters => -width * quarters / 4) {
    found.extend([(x, north), (x, south)])
  }

  found
}

// Of the places beside these spots that cover nothing that's `taken`, this is the first that covers
// the least of what's `busy`. It's none if they all cover something that's taken, or leave the map.
pub fn find_room(
  spots: [Spot],
  width: Int,
  height: Int,
  gap: Int,
  taken: [Area],
  busy: [Area],
) -> Area? {
  claim if result is some(room) {
    room.is_on_map() and every area in taken { not room.overlaps(area) }
  }

  points = spots.map(spot => Area.around(spot, 0))
  offsets(width, height, gap)
    .flat_map(((x, y)) => points.map(at => Area {
      left: at.left + x,
      top: at.top + y,
      width,
      height,
    }))
    .filter(place => place.is_on_map() and not taken.any(area => place.overlaps(area)))
    .min_by(place => busy.count(area => place.overlaps(area)))
}
