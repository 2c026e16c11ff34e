// Lakes, and where they overflow.
import browser
import /site/src/rules/grid { columns }
import /site/src/rules/lake { Lake }
import /site/src/rules/surface { Cell, Height, Surface, meter }
import ./pen { Pen, add_line, fill_disc }
import ./point { Point }
import ./squares { Square, crossings, part_above_zero }

// Each shade begins at a depth in meters.
const shades = [
  (0.0, "#8fd3ea"), (3.0, "#64b9e0"), (9.0, "#439ed4"), (18.0, "#2f83c2"), (32.0, "#2368a8"),
  (55.0, "#1a4f8a"),
]

const mud = "#a8997f"
const outlet_color = "#ff7a1a"

// Paints a lake that's been drawn down to a level, which leaves mud and stranded pools.
pub fn paint_lake(pen: Pen, surface: Surface, lake: Lake, level: Height) {
  if level < lake.level {
    fill_deeper(pen, soundings(surface, lake, lake.level), 0.0, mud)
  }

  depths = soundings(surface, lake, level)
  for (depth, color) in shades { fill_deeper(pen, depths, depth, color) }

  pen.begin_path()
  for (corner, square) in depths {
    for pair in crossings(square).map(point => corner + point).chunks(2) { add_line(pen, pair) }
  }

  pen.stroke_style = "#23628f"
  pen.line_width = 0.12
  pen.stroke()
}

// The depths in meters round each square that the lake touches, with its top left corner.
fn soundings(surface: Surface, lake: Lake, level: Height) -> List<(Point, Square)> {
  var depths = Map<Cell, Height>(), corners = Set<Cell>()
  for bed in lake.bed {
    ground = surface.heights[bed.cell]
    depths[bed.cell] = (if bed.sill > ground { max(level, bed.sill) } else { level }) - ground
    for offset in [0, 1, columns, columns + 1] { corners.add(bed.cell - offset) }
  }

  var found = List<(Point, Square)>()
  for corner in corners {
    var square = [0.0; 4]
    for index, cell in [corner, corner + 1, corner + columns + 1, corner + columns] {
      // Low ground that only meets the lake at a corner is behind a wall, and so it's dry.
      square[index] = F64(depths.get(cell) else min(level - surface.heights[cell], -1)) / F64(meter)
    }

    found.push((Point.of_cell(corner), square))
  }

  found
}

fn fill_deeper(pen: Pen, depths: [(Point, Square)], depth: F64, color: Str) {
  pen.begin_path()
  for (corner, [a, b, c, d]) in depths {
    if min(min(a, b), min(c, d)) > depth {
      pen.rect(corner.x, corner.y, 1, 1)
    } else {
      outline = part_above_zero([a - depth, b - depth, c - depth, d - depth])
      add_line(pen, outline.map(point => corner + point))
    }
  }

  pen.fill_style = color
  pen.fill()
}

// A dwindling trail of dots along the way that the overflow goes.
pub fn paint_spillway(pen: Pen, lake: Lake) {
  for index in 0..min(lake.spillway.size, 22) by 2 {
    radius = 0.42 - 0.012 * F64(index)
    fill_disc(pen, Point.of_cell(lake.spillway[index]), radius + 0.1, "white")
    fill_disc(pen, Point.of_cell(lake.spillway[index]), radius, outlet_color)
  }
}
