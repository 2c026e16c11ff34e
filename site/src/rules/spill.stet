// Sorts outlets into the kinds that a player would tell apart.
import ./design { Part }
import ./grid { Spot }
import ./works { Works }

const near_meters = 150

// The distances are from the nearest part of the wall.
pub type Spill =
  | over_crest
  | round_end
  | over_other_dam
  | off_map(meters: Int)
  | saddle(meters: Int)

// How a dam's lake overflows, if it has one.
pub fn spill_of(works: Works, part: Part) -> Spill? {
  (dam, lake) = (try works.dam(part), try works.lake(part))
  outlet = Spot.of_cell(lake.outlet())
  meters = try dam.wall.spots.map(spot => spot.meters_to(outlet)).min()
  if meters == 0 { return :over_crest }
  if works.dams.any(other => other.wall.spots.has(outlet)) { return :over_other_dam }
  if meters <= near_meters { return :round_end }
  if outlet.cells_from_edge() == 0 { :off_map(meters) } else { :saddle(meters) }
}
