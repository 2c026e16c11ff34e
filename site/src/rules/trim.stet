// Finds the top of a wall that's paid for and does nothing.
import ./design { Dam, DamHeight, Part }
import ./terrain { Terrain }
import ./wall { height_to_reach }
import ./works { Works }

// A lower height that would do as well for this dam, if there is one.
pub fn trimmed_height(terrain: Terrain, works: Works, part: Part, dam: Dam) -> DamHeight? {
  needed = height_to_reach(terrain, dam.line, try works.lake(part)?.level)
  if needed < dam.height { needed } else { none }
}
