// What the page says as a day or a week goes by.
import ./rules/day { Day, dawn, midnight }
import ./rules/design { Part }
import ./rules/run { Cause, Run }
import ./rules/span { Span }
import ./rules/spill { Spill, spill_of }
import ./rules/valley { Valley }
import ./rules/weather { Weather }
import ./rules/works { Scheme, Works }
import ./words { Advice, praise, problem, tip, weekdays }

pub fn comment(
  valley: Valley,
  span: Span,
  works: Works,
  scheme: Scheme,
  run: Run,
  time: Int,
) -> Advice {
  cost = works.cost()
  town = valley.town().name
  (index, minute) = run.locate(time)
  day = run.days[index]
  hours = span.days * (midnight - dawn) / 60
  if minute < dawn { return comment_on_night(town, day, minute, run.is_lit(time)) }
  if minute < day.lights_out {
    return praise(
      "The lights are on",
      "Water is falling through the turbines, and {town} is living on it.",
    )
  }

  blackout = run.first_blackout() else return comment_on_lit_run(valley, span, scheme, cost, hours)
  lit = words.duration(run.minutes_lit())
  cause = run.cause(scheme.plant, Weather.usual(valley.number).winds(span), blackout)
  mend = remedy(span, works, scheme, cause)
  if span == :day {
    problem("Lights out {words.when(span, blackout)}, after {lit}", mend)
  } else if time == span.end() {
    problem("Lit {lit} of {hours} h, first out {words.time_in(span, blackout)}", mend)
  } else {
    problem(
      "Lights out {words.when(span, index * midnight + day.lights_out)}",
      "No water moves until midnight, and {town} stays dark for the rest of the day.",
    )
  }
}

fn comment_on_night(town: Str, day: Day, minute: Int, is_lit: Bool) -> Advice {
  state = if is_lit { "asleep" } else { "dark until dawn" }
  if day.wind == 0 {
    tip("There's no wind tonight", "Nothing is lifted, so {town} has to live on what's in store.")
  } else if day.flow(minute) > 0 {
    tip("Pumping uphill", "{town} is {state}, and spare wind is lifting water through the tunnel.")
  } else {
    tip("The pumps have stopped", "They've lifted all the water that they can.")
  }
}

fn comment_on_lit_run(valley: Valley, span: Span, scheme: Scheme, cost: Int, hours: Int) -> Advice {
  title = "The lights stayed on for all {hours} hours"
  if valley.usual_blackout(span, scheme.plant) is some(blackout) {
    return tip(
      title,
      "It earns no stars, since in the usual wind they'd go out {words.when(span, blackout)}.",
    )
  }

  praise("{"★".repeat(valley.stars_for(span, cost))} {title}", next_goal(valley, span, cost))
}

fn next_goal(valley: Valley, span: Span, cost: Int) -> Text {
  benchmark = valley.benchmark_for(span)
    else return "The surveyor gave up on this week, and you've won it. Try another valley."

  match valley.stars_for(span, cost) {
    1 => "Save {words.money(cost - benchmark.budget())} to meet the budget. Is either lake bigger than it needs to be?"
    2 => "You're within budget. Save {words.money(cost - benchmark.cost + 1)} more to beat the surveyor."
    else => "You beat the surveyor by {words.money(benchmark.cost - cost)}. Try another valley."
  }
}

// A taller wall only helps if the water is leaving over its top.
table enlarge(part: Part, spill: Spill?) -> Text {
  _ | some(:over_crest) => "Raise {part.label}"
  _ | some(:round_end)  => "Lengthen {part.label}"
  _ | _                 => "Move {part.label}"
}

expect enlarge(:dam_b, some(:saddle(900))) == "Move Dam B"

fn remedy(span: Span, works: Works, scheme: Scheme, cause: Cause) -> Text {
  upper = enlarge(scheme.upper.part, spill_of(works, scheme.upper.part))
  lower = enlarge(scheme.lower.part, spill_of(works, scheme.lower.part))
  other_ways = "put the tunnel in deeper water, or find a bigger drop"
  match (cause, span) {
    (:too_little_drop, _) =>
      "The lakes came too near to one level. Find two that are further apart in height."
    (:full_upper(_), :day) => "The upper lake gave too little. {upper}, {other_ways}."
    (:full_upper(index), :week) =>
      "The upper lake was full on {weekdays[index]}. {upper}, {other_ways}."
    (:drained_lower(_), :day) => "The pumps drained the lower lake. {lower}, {other_ways}."
    (:drained_lower(index), :week) =>
      "The pumps drained the lower lake on {weekdays[index]}. {lower}, {other_ways}."
    (:too_little_wind, _) =>
      "There was too little wind. Put some back on a night before the blackout."
    (:losses, :day) =>
      "The pumps ran all night, but the tunnel wasted too much of their work. Make it shorter."
    (:losses, :week) => "The pumps used all of the wind, but the tunnel wasted too much of their work. Make it shorter."
  }
}
