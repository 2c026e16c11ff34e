// Finds the top of a wall that's paid for and does nothing.
import ./design { Dam, DamHeight, Part }
import ./terrain { Terrain }
import ./wall { Wall, height_to_reach }
import ./works { Works, is_against }

// A lower height that would do as well for this dam, if there is one. The wall still has to hold
// whatever lies against it, apart from ponds that are smaller than its own lake.
pub fn trimmed_height(terrain: Terrain, works: Works, part: Part, dam: Dam) -> DamHeight? {
  (wall, own) = (try works.dam(part)?.wall, try works.lake(part))
  var level = own.level
  for index, lake in works.lakes {
    matters = works.dams.any(built => built.lake == index)
      or lake.volume(works.surface) > own.volume(works.surface)
    if matters and lake.level > level and is_against(works.surface, lake, wall) {
      level = lake.level
    }
  }

  needed = height_to_reach(terrain, dam.line, level)
  if needed >= dam.height { return none }

  // A lower wall is shorter too, and may no longer reach a lake that it only met on the shore.
  trimmed = Wall(terrain, Dam { ..dam, height: needed })
  if is_against(works.surface, own, trimmed) { needed } else { none }
}
