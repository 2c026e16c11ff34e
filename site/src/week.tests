// The week, as a player meets it.
import test_tabs { BrowserTab, css, wait }
import ./player {
  advice, bring_back, build, detail, finish, open_game, reading, record, says, set_clock, total,
  upper,
}
import ./rules/designs { day_winner, day_winner_in_valley_6, design_of, week_winner }
import ./rules/samples { at, line }

with test_tabs

fn is_on(tab: BrowserTab, span: Str) -> Bool { tab.attribute(span, "aria-pressed") == "true" }

test "a link opens the week, which lasts through other valleys and reloads, and so does the day" {
  set_time_limit(120s)
  tab = open_game("/?valley=1&run=week")
  expect is_on(tab, "Week") and reading(tab) == ["14,245 MWh needed"]
  tab.click("Next valley")
  wait(1s)
  tab.reload()
  expect is_on(tab, "Week") and reading(tab) == ["30,240 MWh needed"]
  expect tab.address().ends_with("?valley=2&run=week")
  expect is_on(open_game("/?valley=2"), "Day") and is_on(open_game("/"), "Day")

  tab.click("Day")
  expect tab.address().ends_with("?valley=2") and tab.is_focused("Day")
  tab.reload()
  expect is_on(tab, "Day") and reading(tab) == ["4,320 MWh needed"]
}

test "an address that names no valley or run opens the first valley's day" {
  set_time_limit(120s)
  tab = open_game("/?valley=0&run=month")
  expect tab.texts(css("nav span")) == ["Valley 1 Birkdale"] and tab.is_disabled("Previous valley")
  expect is_on(tab, "Day") and reading(tab) == ["2,035 MWh needed"]
}

test "the day's winner loses the week, and switching is no step for Undo" {
  set_time_limit(240s)
  tab = open_game()
  build(tab, day_winner)
  finish(tab, :day)
  expect record(tab) == (3, "Best so far: $168M")
  tab.click("Week")
  expect total(tab) == "$168M" and record(tab) == (0, "") and reading(tab) == ["14,245 MWh needed"]
  for (time, clock, units) in [
    (at(0, 6), "Monday 06:00", "6,149,500"),
    (at(1, 0), "Tuesday 00:00", "1,209,928"),
    (at(2, 6), "Wednesday 06:00", "3,247,806"),
    (at(2, 17, 43), "Wednesday 17:43", "6,002"),
    (at(3, 0), "Thursday 00:00", "6,002"),
    (at(3, 6), "Thursday 06:00", "6,149,500"),
  ] {
    set_clock(tab, :week, time)
    expect reading(tab)[0] == clock and upper(tab) == "{units} m³"
    expect tab.texts(css(".amount b"))[2] == "6,149,500 m³"
  }

  expect advice(tab) == "The lights are on"
  finish(tab, :week)
  expect reading(tab) == ["Sunday 24:00", "12,882 of 14,245 MWh"] and record(tab) == (0, "")
  expect advice(tab) == "Lit 114 h 56 min of 126 h, first out Wednesday 17:43"
  expect says(tab, "The pumps drained the lower lake")

  tab.type("Height of Dam B", "57")
  expect reading(tab)[0] == "Forecast: out on Wednesday at 16:29"
  finish(tab, :week)
  expect advice(tab) == "Lit 112 h 7 min of 126 h, first out Wednesday 16:29"
    and says(tab, "The upper lake was full")
  tab.click("Day")
  expect reading(tab)[0] == "Forecast: lit all day"
  tab.click("Undo")
  expect tab.value("Height of Dam B") == "37"
}

test "a week plays in half a minute, can be paused, and is stopped by the switch" {
  set_time_limit(240s)
  tab = open_game("/?run=week")
  tab.set_frame_rate(2)
  build(tab, week_winner)
  tab.click("Run the week")
  wait(10s)
  tab.click("Pause")
  paused = reading(tab)
  expect paused[0].starts_with("Wednesday")
  wait(3s)
  expect reading(tab) == paused
  tab.click("Resume")
  tab.click("Week")
  wait(19s)
  expect reading(tab)[0].starts_with("Sunday") and record(tab) == (0, "")
  wait(3s)
  expect advice(tab) == "★★ The lights stayed on for all 126 hours"

  tab.click("Run the week")
  wait(6s)
  tab.click("Day")
  wait(20s)
  expect advice(tab) == "Ready to run" and record(tab) == (0, "")
  expect reading(tab) == ["2,035 MWh needed"]
}

test "a week is won at its last minute, and it and the day each keep their own best" {
  set_time_limit(240s)
  tab = open_game()
  build(tab, day_winner)
  finish(tab, :day)
  tab.click("Week")
  tab.click("Clear")
  build(tab, week_winner)
  set_clock(tab, :week, at(6, 23, 59))
  expect total(tab) == "$180M" and record(tab) == (0, "")
  finish(tab, :week)
  expect upper(tab) == "3,623,278 m³" and record(tab) == (2, "Best so far: $180M")

  for (dam_a, dam_b, price, out, blame) in [
    (58, 40, "$179M", "Wednesday 22:13", "The pumps drained the lower lake"),
    (57, 41, "$178M", "Wednesday 23:22", "The upper lake was full"),
  ] {
    tab.type("Height of Dam A", "{dam_a}")
    tab.type("Height of Dam B", "{dam_b}")
    finish(tab, :week)
    expect total(tab) == price and advice(tab).ends_with(out) and says(tab, blame)
    expect record(tab) == (2, "Best so far: $180M")
  }

  tab.click("Clear")
  tab.reload()
  for (span, price) in [("Week", "$180M"), ("Day", "$168M")] {
    tab.click(span)
    tab.click(bring_back)
    expect total(tab) == price and not tab.is_visible(bring_back)
  }
}

test "nothing is lifted on a night with no wind" {
  set_time_limit(120s)
  tab = open_game("/?valley=6&run=week")
  build(tab, day_winner_in_valley_6)
  for time in [at(3, 0), at(3, 3), at(3, 5, 59), at(3, 6)] {
    set_clock(tab, :week, time)
    expect upper(tab) == "846,534 m³"
    expect (advice(tab) == "There's no wind tonight") == (time < at(3, 6))
  }

  finish(tab, :week)
  expect total(tab) == "$156M"
    and advice(tab) == "Lit 110 h 30 min of 126 h, first out Thursday 08:30"
  expect says(tab, "The pumps drained the lower lake on Wednesday.")
}

test "tabs share a design and its wins, but not the choice of day or week" {
  set_time_limit(120s)
  (first, second) = (open_game("/?valley=6&run=week"), open_game("/?valley=6"))
  build(
    first,
    design_of((line(101, 26, 105, 30), 76), (line(106, 52, 106, 66), 21), line(103, 27, 107, 63)),
  )
  set_clock(first, :week, at(4, 0))
  expect upper(first) == "618,534 m³"
  finish(first, :week)
  expect upper(first) == "7,015,601 m³" and record(first) == (1, "Best so far: $204M")
  expect total(second) == "$204M" and is_on(second, "Day") and record(second) == (0, "")
  finish(second, :day)
  expect record(second) == (1, "Best so far: $204M")
  second.click("Week")
  expect record(second) == record(first) and reading(first)[0] == "Sunday 24:00"
}

const day_winner_json =
  `{"dam_a":{"line":{"from":{"x":67,"y":25},"to":{"x":71,"y":29}},"height":51},`
    + `"dam_b":{"line":{"from":{"x":57,"y":64},"to":{"x":64,"y":64}},"height":37},`
    + `"tunnel":{"from":{"x":70,"y":24},"to":{"x":60,"y":68}}}`

// A save from before there were weeks.
const day_save = `{"last_opened":1,"attempts":[[1,{"design":{},"best_cost":168,"best_design":`
  + day_winner_json
  + `}]]}`

test "an old save keeps its day, and an old tab that saves over it leaves the week's win alone" {
  set_time_limit(120s)
  tab = open_game()
  tab.store(:local, "two-lakes", day_save)
  tab.reload()
  expect record(tab) == (3, "Best so far: $168M")
  tab.click(bring_back)
  expect total(tab) == "$168M"
  tab.click("Week")
  expect record(tab) == (0, "")
  tab.click("Clear")
  build(tab, week_winner)
  finish(tab, :week)
  for is_saved_over in [false, true] {
    if is_saved_over { tab.store(:local, "two-lakes", day_save) }
    tab.reload()
    expect record(tab) == (2, "Best so far: $180M")
    tab.click("Day")
    expect record(tab) == (3, "Best so far: $168M")
    tab.click("Week")
  }
}

const week_save = `{"attempts":[[1,{"design":{},"best_cost":180,"best_design":{`
  + `"dam_a":{"line":{"from":{"x":66,"y":27},"to":{"x":72,"y":27}},"height":58},`
  + `"dam_b":{"line":{"from":{"x":57,"y":64},"to":{"x":64,"y":64}},"height":41},`
  + `"tunnel":{"from":{"x":69,"y":26},"to":{"x":60,"y":65}}}}]]}`

test "a save with only a week's win gives the week its record, and the day none" {
  set_time_limit(120s)
  tab = open_game("/?valley=1&run=week")
  tab.store(:local, "two-lakes-weeks", week_save)
  tab.reload()
  expect tab.stored_keys(:local) == ["two-lakes-weeks"]
  expect total(tab) == "$0M" and record(tab) == (2, "Best so far: $180M")
  expect tab.attribute("Hints", "aria-pressed") == "false" and tab.count(css(".hint")) == 0
  tab.click(bring_back)
  expect total(tab) == "$180M" and advice(tab) == "Ready to run"
  tab.click("Day")
  expect record(tab) == (0, "")
}

test "a tab that slept through a week's win shows it on waking, and a dearer win doesn't replace it" {
  set_time_limit(120s)
  tab = open_game("/?run=week")
  build(tab, week_winner)
  finish(tab, :week)
  with_winner = tab.stored(:local, "two-lakes-weeks")
  tab.store(:local, "two-lakes-weeks", none)
  expect record(tab) == (0, "")
  tab.hide()
  tab.store(:local, "two-lakes-weeks", with_winner, is_heard: false)
  tab.show()
  expect record(tab) == (2, "Best so far: $180M")
  tab.type("Height of Dam A", "60")
  finish(tab, :week)
  expect advice(tab).starts_with("★") and record(tab) == (2, "Best so far: $180M")
}

fn goals(tab: BrowserTab) -> Text { tab.texts(css(".brief li")).join(" ") }

test "the week has its own surveyor, whose hints earn two stars and have no slack" {
  set_time_limit(120s)
  tab = open_game("/?valley=1&run=week")
  expect goals(tab).contains("$223M budget") and goals(tab).ends_with("surveyor's $178M")
  expect tab.count(css(".hint")) == 2
  build(
    tab,
    design_of((line(66, 27, 72, 27), 58), (line(58, 64, 63, 64), 41), line(69, 26, 60, 65)),
  )
  expect tab.count(css(".hint")) == 0
  expect tab.texts(css(".surveyor"))
    == [58, 41].map(height => "The surveyor's dam here is {height} m tall.")
  finish(tab, :week)
  expect advice(tab) == "★★ The lights stayed on for all 126 hours"
  expect record(tab) == (2, "Best so far: $178M")
  for (dam, height) in [("Height of Dam A", 58), ("Height of Dam B", 41)] {
    tab.type(dam, "{height - 1}")
    expect reading(tab)[0].starts_with("Forecast: out on")
    tab.type(dam, "{height}")
    expect reading(tab)[0] == "Forecast: lit all week"
  }

  tab.click("Day")
  expect goals(tab).contains("$219M budget") and goals(tab).ends_with("surveyor's $175M")
  expect tab.texts(css(".surveyor"))
    == [50, 50].map(height => "The surveyor's dam here is {height} m tall.")
}

test "a week that the surveyor gave up on says so, and has no budget or hints" {
  set_time_limit(120s)
  tab = open_game("/?valley=11", window: (320, 568))
  tab.click("Hints")
  expect tab.count(css(".hint")) == 2 and tab.count(css("progress")) == 1
  tab.click("Week")
  expect goals(tab).contains("the surveyor gave up") and not goals(tab).contains("$")
  expect tab.texts(css(".tally span")) == ["Your design $0M", "The surveyor gave up"]
  expect tab.count(css(".hint")) == 0 and tab.is_disabled("Hints")
  expect tab.count(css("progress")) == 0 and not tab.overflows_horizontally(css("html"))
  tab.click("Day")
  expect tab.count(css(".hint")) == 2
}

test "a week that the surveyor gave up on can still be won, for three stars" {
  set_time_limit(120s)
  design =
    design_of((line(133, 86, 143, 82), 40), (line(132, 32, 140, 24), 24), line(137, 83, 136, 27))
  tab = open_game("/?valley=931&run=week")
  build(tab, design)
  finish(tab, :week)
  expect record(tab) == (3, "Best so far: $246M")
  expect reading(tab)[1] == "31,920 of 31,920 MWh" and upper(tab) == "4,295,000 m³"
  expect detail(tab) == "The surveyor gave up on this week, and you've won it. Try another valley."
}

test "random presses don't break a week that's under way" {
  set_time_limit(120s)
  tab = open_game("/?valley=1&run=week")
  tab.set_frame_rate(2)
  build(tab, week_winner)
  set_clock(tab, :week, at(5, 12))
  tab.run_random_steps(25)
}
