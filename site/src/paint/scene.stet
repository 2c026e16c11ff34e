// The layer of the map that changes, which lies over the land.
import browser
import /site/src/rules/design { Design, Part }
import /site/src/rules/grid { columns, rows }
import /site/src/rules/terrain { Terrain }
import /site/src/rules/valley { Valley }
import /site/src/rules/works { Scheme, Works }
import ./buildings {
  lamplight, paint_flow, paint_handles, paint_house, paint_lost_house, paint_tunnel, paint_wall,
}
import ./instant { Instant }
import ./pen { Pen, stroke_beads, stroke_line }
import ./point { Point }
import ./sky { darkness, shade_color }
import ./water { paint_lake, paint_spillway }

// The design with its lakes full, and with handles to drag.
pub fn paint_plan(pen: Pen, terrain: Terrain, design: Design, works: Works, selected: Part) {
  for lake in works.lakes { paint_lake(pen, works.surface, lake, lake.level) }

  for dam in works.dams {
    if works.lake(dam.part) is some(lake) { paint_spillway(pen, lake) }
  }

  if design.tunnel is some(line) { paint_tunnel(pen, line) }
  paint_walls(pen, terrain, design, works)
  for house in works.houses { paint_house(pen, Point.at(house), "#fbf3e0", "#8a4b38") }

  for house in works.flooded() + works.buried() { paint_lost_house(pen, Point.at(house)) }

  for part in Part.all {
    if design.line(part) is some(line) { paint_handles(pen, line, part == selected) }
  }
}

// The design at work, at one instant of a day or a week.
pub fn paint_run(
  pen: Pen,
  valley: Valley,
  design: Design,
  works: Works,
  scheme: Scheme,
  now: Instant,
) {
  // The land darkens more than the works do, so that those stay easy to watch.
  paint_dusk(pen, now.minute, 0.55)
  for pond in works.lakes {
    if pond.covers(scheme.upper.mouth.cell()) or pond.covers(scheme.lower.mouth.cell()) { continue }
    paint_lake(pen, works.surface, pond, pond.level)
  }

  paint_lake(pen, works.surface, scheme.upper.lake, now.upper_level)
  paint_lake(pen, works.surface, scheme.lower.lake, now.lower_level)
  paint_walls(pen, valley.terrain, design, works)
  paint_dusk(pen, now.minute, 0.2)

  station = Point.at(scheme.lower.mouth)
  paint_cable(pen, [station, Point.at(valley.town().center)], now)
  paint_flow(pen, [Point.at(scheme.upper.mouth), station], 1.0, now)
  paint_windows(pen, works, now)
}

fn paint_walls(pen: Pen, terrain: Terrain, design: Design, works: Works) {
  for dam in works.dams {
    if design.line(dam.part) is some(line) { paint_wall(pen, terrain, line, dam.wall) }
  }
}

fn paint_dusk(pen: Pen, minute: Int, strength: F64) {
  pen.global_alpha = strength * darkness(minute)
  pen.fill_style = shade_color(minute).css()
  pen.fill_rect(-0.5, -0.5, columns, rows)
  pen.global_alpha = 1
}

fn paint_cable(pen: Pen, route: [Point], now: Instant) {
  stroke_line(pen, route, "rgb(29 39 51 / 0.75)", 0.55)
  if now.flow < 0 {
    stroke_beads(pen, route, lamplight, 0.4, F64(now.minute) * 0.3)
  }
}

fn paint_windows(pen: Pen, works: Works, now: Instant) {
  houses = works.houses.map(house => Point.at(house))
  if now.is_lit {
    for house in houses { paint_glow(pen, house, 0.1 + 0.2 * darkness(now.minute)) }
  }

  (walls, roof) = if now.is_lit { ("#fff0a8", "#a3552f") } else { ("#7d889a", "#465063") }
  for house in houses { paint_house(pen, house, walls, roof) }
}

fn paint_glow(pen: Pen, at: Point, strength: F64) {
  radius = 3.5
  glow = pen.create_radial_gradient(at.x, at.y, 0, at.x, at.y, radius)
  glow.add_color_stop(0, "rgb(255 205 90 / {strength})")
  glow.add_color_stop(1, "rgb(255 205 90 / 0)")
  pen.fill_style = glow
  pen.fill_rect(at.x - radius, at.y - radius, 2.0 * radius, 2.0 * radius)
}
