// Shows where the surveyor would put the dams.
import ./game
import ./playback
import ./progress
import ./rules/design { Line, dam_parts }

const near_meters = 250

// Hints are for one valley at a time. They start on for a newcomer to the first.
var hinted_valley: Int? = if progress.best_cost(1) is none { 1 } else { none }

pub live are_on = @hinted_valley == game.valley.number

// A hint goes once there's a dam near it.
pub live lines: List<Line> = if @are_on and playback.minute is none {
  dam_parts
    .filter_map(part => game.valley.benchmark.design.line(part))
    .filter(line => not is_taken(line))
} else {
  []
}

pub fn toggle() {
  @hinted_valley = if @are_on { none } else { game.valley.number }
}

fn is_taken(hint: Line) -> Bool {
  game.works.dams.any(
    dam => dam.lake is not none
      and dam.wall.spots.any(spot => spot.meters_to(hint.middle()) <= near_meters)
  )
}
