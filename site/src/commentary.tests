import ./rules/design { Design }
import ./rules/designs { day_winner, untuned_design, week_winner }
import ./rules/run { run_days }
import ./rules/samples { at, weather_of }

fn said(number: Int, design: Design, time: Int, winds: Str? = none) -> Text {
  valley = Valley(number)
  works = valley.build(design)
  :ready(built) = works.verdict() else panic("this design should run")
  weather = winds.map(digits => weather_of(digits)) else Weather.usual(number)
  run = run_days(built.plant, valley.benchmark.peak, weather.nights)
  advice = comment(valley, :week, works, built, run, time)
  "{advice.title} / {advice.detail}"
}

test "the advice follows a week through its blackouts, and ends with the first one's remedy" {
  design = day_winner
  expect said(1, design, at(1, 0)).starts_with("Pumping uphill")
  expect said(1, design, at(2, 17, 42)).starts_with("The lights are on")
  expect said(1, design, at(2, 17, 43)).starts_with("Lights out on Wednesday at 17:43 / No water")
  expect said(1, design, at(3, 1)).starts_with("Pumping uphill / Ravenbridge is dark until dawn")
  expect said(1, design, at(3, 6)).starts_with("The lights are on")
  expect said(1, design, at(4, 23, 59)).starts_with("Lights out on Friday at 23:17")
  expect said(1, design, at(7, 0))
    == "Lit 114 h 56 min of 126 h, first out Wednesday 17:43 / The pumps drained the lower lake on"
      + " Tuesday. Raise Dam B, put the tunnel in deeper water, or find a bigger drop."
  expect said(1, untuned_design, at(7, 0))
    == "Lit 112 h 7 min of 126 h, first out Wednesday 16:29 / The upper lake was full on Tuesday."
      + " Raise Dam A, put the tunnel in deeper water, or find a bigger drop."
}

test "a night with no wind says so, and its blackout is blamed on the night before" {
  design = Valley(6).benchmark.design
  expect said(6, design, at(3, 0)).starts_with("There's no wind tonight")
  expect said(6, design, at(3, 5, 59)).starts_with("There's no wind tonight")
  expect said(6, design, at(7, 0))
    .contains("first out Thursday 08:30 / The pumps drained the lower lake on Wednesday.")
}

test "a week that's won is judged by the week's price, if the surveyor has one" {
  design = Valley(1).benchmark_for(:week)?.design else panic("valley 1 has a design for the week")
  expect said(1, design, at(7, 0))
    == "★★ The lights stayed on for all 126 hours / You're within budget. Save $1M more to beat the surveyor."
  expect next_goal(Valley(1), :week, 230).starts_with("Save $7M to meet the budget.")
  expect next_goal(Valley(11), :week, 900)
    == "The surveyor gave up on this week, and you've won it. Try another valley."
}

test "a week that's lost to a calmer night says so, unless a lake stopped the pumps" {
  expect said(1, week_winner, at(7, 0), winds: "1414224")
    == "Lit 114 h 19 min of 126 h, first out Monday 13:49 / There was too little wind. Put some"
      + " back on a night before the blackout."
  expect said(1, week_winner, at(7, 0), winds: "0000000")
    .starts_with("Lit 0 h 0 min of 126 h, first out Monday 06:00 / There was too little wind")
  expect said(1, week_winner, at(7, 0), winds: "5404224")
    .contains("first out Wednesday 18:27 / The pumps drained the lower lake on Tuesday.")
}

test "a week that's lit under a changed wind only has stars if the usual week would be lit" {
  for winds in ["5414223", "6666666"] {
    expect said(1, week_winner, at(7, 0), winds: winds) == said(1, week_winner, at(7, 0))
  }

  expect said(1, week_winner, at(7, 0)).starts_with("★★ The lights stayed on")
  expect said(1, day_winner, at(7, 0), winds: "6666666")
    == "The lights stayed on for all 126 hours / It earns no stars, since in the usual wind they'd go"
      + " out on Wednesday at 17:43."
}
