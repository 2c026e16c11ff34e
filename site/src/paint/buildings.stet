// Houses, walls and the tunnel, as they look on the map.
import browser
import /site/src/rules/design { Line }
import /site/src/rules/surface { meter }
import /site/src/rules/terrain { Terrain }
import /site/src/rules/wall { Wall }
import ./instant { Instant }
import ./pen { Pen, fill_disc, fill_shape, stroke_beads, stroke_line }
import ./point { Point }

pub const ink = "#1d2733"
pub const lamplight = "#ffd166"
const alarm = "#e5202e"

pub fn paint_house(pen: Pen, at: Point, walls: Str, roof: Str) {
  outline = [
    (-0.42, -0.02), (0.0, -0.5), (0.42, -0.02), (0.32, -0.02), (0.32, 0.38), (-0.32, 0.38),
    (-0.32, -0.02),
  ].map(((x, y)) => at + Point { x, y } * 1.2)
  stroke_line(pen, outline + [outline[0]], ink, 0.14)
  fill_shape(pen, outline, walls)
  fill_shape(pen, outline[..3], roof)
}

pub fn paint_lost_house(pen: Pen, at: Point) {
  fill_disc(pen, at, 1.2, "rgb(229 32 46 / 0.3)")
  paint_house(pen, at, alarm, "white")
}

// A wall is drawn thickest where it's tallest, over a thin line for its footing.
pub fn paint_wall(pen: Pen, terrain: Terrain, line: Line, wall: Wall) {
  (from, to) = (Point.at(line.from), Point.at(line.to))
  across = Point { x: from.y - to.y, y: to.x - from.x } / (to - from).length()
  spots = line.spots()
  var left = List<Point>(), right = List<Point>()
  for index, spot in spots {
    meters = F64(wall.crest - terrain.height(spot)) / F64(meter)
    half_width = if meters > 0.0 { 0.36 + meters / 90.0 } else { 0.04 }
    middle = from.toward(to, F64(index) / F64(spots.size - 1))
    left.push(middle + across * half_width)
    right.push(middle - across * half_width)
  }

  outline = left + right.reversed() + [left[0]]
  stroke_line(pen, outline, ink, 0.34)
  fill_shape(pen, outline, "#c9c8c2")
  stroke_line(pen, [from, to], "#fbfaf6", 0.24)
}

pub fn paint_tunnel(pen: Pen, line: Line) {
  ends = [Point.at(line.from), Point.at(line.to)]
  stroke_line(pen, ends, "rgb(255 255 255 / 0.6)", 0.85)
  pen.set_line_dash([0.9, 0.9])
  stroke_line(pen, ends, ink, 0.42)
  pen.set_line_dash(List<F64>())
}

// A pipe from the upper lake to the lower one, with the water moving along it.
pub fn paint_flow(pen: Pen, route: [Point], width: F64, now: Instant) {
  stroke_line(pen, route, ink, width)
  for end in [route[0], route[route.size - 1]] { fill_disc(pen, end, 0.9 * width, ink) }

  if now.flow == 0 { return }
  speed = if now.flow > 0 { -0.25 } else { 0.25 }
  stroke_beads(pen, route, "#9be7ff", 0.55 * width, F64(now.minute) * speed)
}

pub fn paint_handles(pen: Pen, line: Line, is_selected: Bool) {
  for end in [line.from, line.to] {
    fill_disc(pen, Point.at(end), 0.85, ink)
    fill_disc(pen, Point.at(end), 0.6, if is_selected { lamplight } else { "white" })
  }
}

// The ghost of a dam, for the player to trace.
pub fn paint_hint(pen: Pen, line: Line) {
  ends = [Point.at(line.from), Point.at(line.to)]
  stroke_line(pen, ends, "rgb(29 39 51 / 0.6)", 1.7)
  stroke_beads(pen, ends, lamplight, 0.3, 0.0)
  for end in ends { fill_disc(pen, end, 0.55, lamplight) }
}
