// What the page says as a day goes by.
import ./rules/day { Day, dawn, least_drop, midnight }
import ./rules/valley { Valley }
import ./rules/works { Scheme }
import ./words { Advice, praise, problem, tip }

pub fn comment(valley: Valley, scheme: Scheme, cost: Int, run: Day, minute: Int) -> Advice {
  town = valley.town().name
  if minute < dawn and run.flow(minute) > 0 {
    tip("Pumping uphill", "{town} is asleep, and spare wind is lifting water through the tunnel.")
  } else if minute < dawn {
    tip("The pumps have stopped", "They've lifted all the water that they can.")
  } else if minute < run.lights_out {
    praise(
      "The lights are on",
      "Water is falling through the turbines, and {town} is living on it.",
    )
  } else if run.lights_out < midnight {
    problem(
      "Lights out at {words.clock(run.lights_out)}, after {words.duration(run.lights_out - dawn)}",
      remedy(scheme, run),
    )
  } else {
    praise(
      "{"★".repeat(valley.stars_for(cost))} The lights stayed on for all 18 hours",
      next_goal(valley, cost),
    )
  }
}

fn next_goal(valley: Valley, cost: Int) -> Text {
  match valley.stars_for(cost) {
    1 => "Save {words.money(cost - valley.budget())} to meet the budget. Is either lake bigger than it needs to be?"
    2 => "You're within budget. Save {words.money(cost - valley.benchmark.cost + 1)} more to beat the surveyor."
    else =>
      "You beat the surveyor by {words.money(valley.benchmark.cost - cost)}. Try another valley."
  }
}

fn remedy(scheme: Scheme, run: Day) -> Text {
  (upper, lower) = (scheme.upper.part, scheme.lower.part)
  if scheme.plant.drop(run.water[run.lights_out]) < least_drop {
    "The lakes came too near to one level. Find two that are further apart in height."
  } else if run.water[dawn].upper == scheme.plant.upper.capacity() {
    "The upper lake gave too little. Raise {upper.label}, put the tunnel in deeper water, or find a bigger drop."
  } else if run.water[dawn].lower == 0 {
    "The pumps drained the lower lake. Raise {lower.label}, put the tunnel in deeper water, or find a bigger drop."
  } else {
    "The pumps ran all night, but the tunnel wasted too much of their work. Make it shorter."
  }
}
