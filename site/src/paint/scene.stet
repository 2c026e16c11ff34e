// The layer of the map that changes, which lies over the land.
import browser
import /site/src/rules/design { Design, Part }
import /site/src/rules/terrain { Terrain }
import /site/src/rules/works { Works }
import ./buildings { paint_handles, paint_house, paint_lost_house, paint_tunnel, paint_wall }
import ./pen { Pen }
import ./point { Point }
import ./water { paint_lake, paint_spillway }

// The design with its lakes full, and with handles to drag.
pub fn paint_plan(pen: Pen, terrain: Terrain, design: Design, works: Works, selected: Part) {
  for lake in works.lakes { paint_lake(pen, works.surface, lake, lake.level) }

  for dam in works.dams {
    if works.lake(dam.part) is some(lake) { paint_spillway(pen, lake) }
  }

  paint_buildings(pen, terrain, design, works)
  for house in works.flooded() + works.buried() { paint_lost_house(pen, Point.at(house)) }

  for part in Part.all {
    if design.line(part) is some(line) { paint_handles(pen, line, part == selected) }
  }
}

fn paint_buildings(pen: Pen, terrain: Terrain, design: Design, works: Works) {
  if design.tunnel is some(line) { paint_tunnel(pen, line) }
  for dam in works.dams {
    if design.line(dam.part) is some(line) { paint_wall(pen, terrain, line, dam.wall) }
  }

  for house in works.houses { paint_house(pen, Point.at(house), "#fbf3e0", "#8a4b38") }
}
