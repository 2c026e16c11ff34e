// Shows where the surveyor would put the dams.
import ./game
import ./playback
import ./progress
import ./rules/design { DamHeight, Line, Part, dam_parts }
import ./rules/span { Span }
import ./rules/works { BuiltDam }

const near_meters = 250

// Hints are for one valley at a time. They start on for a newcomer to the first.
var hinted_valley: Int? = if Span.all.all(span => progress.best_cost(1, span) is none) {
  1
} else {
  none
}

pub live are_on = @hinted_valley == game.valley.number and game.benchmark is not none

// A hint goes once there's a dam near it.
pub live lines: List<Line> = if @are_on and playback.time is none {
  dam_parts.filter_map(part => game.benchmark?.design.line(part)).filter(line => not is_taken(line))
} else {
  []
}

pub fn toggle() {
  @hinted_valley = if @are_on { none } else { game.valley.number }
}

// The height of the surveyor's dam whose place this one has taken, or of the nearer of two.
pub fn surveyors_height(part: Part) -> DamHeight? {
  if not @are_on { return none }
  dam = try game.works.dam(part)
  dam_parts
    .filter_map(site => game.benchmark?.design.dam(site))
    .filter(hint => takes_place_of(dam, hint.line))
    .min_by(hint => meters_between(dam, hint.line))?.height
}

fn is_taken(hint: Line) -> Bool { game.works.dams.any(dam => takes_place_of(dam, hint)) }

fn takes_place_of(dam: BuiltDam, hint: Line) -> Bool {
  dam.lake is not none and meters_between(dam, hint) <= near_meters
}

// From the middle of a hint to the nearest part of a wall.
fn meters_between(dam: BuiltDam, hint: Line) -> Int {
  dam.wall.spots.map(spot => spot.meters_to(hint.middle())).min()
    else panic("a wall stands on its lowest ground at least")
}
