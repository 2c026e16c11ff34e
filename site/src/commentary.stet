// What the page says as a day goes by.
import ./rules/day { dawn }
import ./rules/design { Part }
import ./rules/run { Cause, Run }
import ./rules/spill { Spill, spill_of }
import ./rules/valley { Valley }
import ./rules/works { Scheme, Works }
import ./words { Advice, praise, problem, tip }

pub fn comment(valley: Valley, works: Works, scheme: Scheme, run: Run, time: Int) -> Advice {
  cost = works.cost()
  town = valley.town().name
  (index, minute) = run.locate(time)
  day = run.days[index]
  if minute < dawn and day.flow(minute) > 0 {
    tip("Pumping uphill", "{town} is asleep, and spare wind is lifting water through the tunnel.")
  } else if minute < dawn {
    tip("The pumps have stopped", "They've lifted all the water that they can.")
  } else if minute < day.lights_out {
    praise(
      "The lights are on",
      "Water is falling through the turbines, and {town} is living on it.",
    )
  } else if run.first_blackout() is some(blackout) {
    problem(
      "Lights out at {words.clock(blackout)}, after {words.duration(run.minutes_lit())}",
      remedy(works, scheme, run.cause(scheme.plant, blackout)),
    )
  } else {
    praise(
      "{"★".repeat(valley.stars_for(:day, cost))} The lights stayed on for all 18 hours",
      next_goal(valley, cost),
    )
  }
}

fn next_goal(valley: Valley, cost: Int) -> Text {
  match valley.stars_for(:day, cost) {
    1 => "Save {words.money(cost - valley.benchmark.budget())} to meet the budget. Is either lake bigger than it needs to be?"
    2 => "You're within budget. Save {words.money(cost - valley.benchmark.cost + 1)} more to beat the surveyor."
    else =>
      "You beat the surveyor by {words.money(valley.benchmark.cost - cost)}. Try another valley."
  }
}

// A taller wall only helps if the water is leaving over its top.
table enlarge(part: Part, spill: Spill?) -> Text {
  _ | some(:over_crest) => "Raise {part.label}"
  _ | some(:round_end)  => "Lengthen {part.label}"
  _ | _                 => "Move {part.label}"
}

expect enlarge(:dam_b, some(:saddle(900))) == "Move Dam B"

fn remedy(works: Works, scheme: Scheme, cause: Cause) -> Text {
  upper = enlarge(scheme.upper.part, spill_of(works, scheme.upper.part))
  lower = enlarge(scheme.lower.part, spill_of(works, scheme.lower.part))
  other_ways = "put the tunnel in deeper water, or find a bigger drop"
  match cause {
    :too_little_drop =>
      "The lakes came too near to one level. Find two that are further apart in height."
    :full_upper(_) => "The upper lake gave too little. {upper}, {other_ways}."
    :drained_lower(_) => "The pumps drained the lower lake. {lower}, {other_ways}."
    :losses =>
      "The pumps ran all night, but the tunnel wasted too much of their work. Make it shorter."
  }
}
