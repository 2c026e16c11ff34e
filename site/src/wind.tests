// Changing a night's wind, as a player meets it.
import test_tabs { BrowserTab, css, wait }
import ./player {
  advice, build, finish, open_game, open_week_with, reading, record, says, set_clock,
  set_every_night, set_wind, total, upper, winds,
}
import ./rules/designs { day_winner, day_winner_in_valley_6, design_of, week_winner }
import ./rules/samples { at, line }

with test_tabs

const usual_wind = "Usual wind"

fn marked(tab: BrowserTab) -> List<Text> {
  tab.texts(css(".winds label span")).filter(name => name.ends_with("*"))
}

test "the keyboard sets a night from 0 to 6 with nothing drawn, and a changed one is marked" {
  set_time_limit(120s)
  tab = open_game("/?valley=1&run=week")
  expect winds(tab) == "5414224" and marked(tab) == [] and not tab.is_visible(usual_wind)
  tab.focus(css("#works"))
  for _ in 0..3 { tab.press("tab") }

  expect tab.is_focused("Wind on Wednesday")
  for _ in 0..5 { tab.press("down") }

  expect winds(tab) == "5464224" and marked(tab) == ["Wed*"] and tab.is_visible(usual_wind)
  expect tab.attribute("Wind on Wednesday", "title") == "Changed from the usual 1×"
  expect tab.is_disabled("Undo")
  for key in ["down", "7"] { tab.press(key) }

  expect winds(tab) == "5464224"
  for _ in 0..7 { tab.press("up") }

  expect winds(tab) == "5404224"
  tab.press("down")
  expect winds(tab) == "5414224" and marked(tab) == [] and not tab.is_visible(usual_wind)

  tab.press("down")
  for _ in 0..5 { tab.press("tab") }

  tab.press("enter")
  expect winds(tab) == "5414224" and tab.is_focused(css(".winds"))
}

test "a windless Wednesday loses the winner its week, until the usual wind is put back" {
  set_time_limit(120s)
  tab = open_week_with(week_winner)
  set_wind(tab, "Wednesday", 0)
  for time in [at(2, 0), at(2, 3), at(2, 5, 59), at(2, 6)] {
    set_clock(tab, :week, time)
    expect upper(tab) == "3,623,278 m³"
    expect (advice(tab) == "There's no wind tonight") == (time < at(2, 6))
  }

  finish(tab, :week)
  expect advice(tab) == "Lit 120 h 27 min of 126 h, first out Wednesday 18:27"
  expect says(tab, "The pumps drained the lower lake on Tuesday.")
  expect reading(tab)[1] == "13,523 of 14,245 MWh" and tab.count(css("rect.blackout")) == 1
  expect record(tab) == (0, "")
  tab.click(usual_wind)
  expect reading(tab)[0] == "Forecast: lit all week" and winds(tab) == "5414224"
  expect record(tab) == (0, "")
}

test "a week that's lit through a calmer Sunday earns its stars and its best price" {
  set_time_limit(120s)
  tab = open_week_with(week_winner)
  set_wind(tab, "Sunday", 3)
  finish(tab, :week)
  expect advice(tab) == "★★ The lights stayed on for all 126 hours"
  expect record(tab) == (2, "Best so far: $180M") and upper(tab) == "1,760,824 m³"
  set_wind(tab, "Sunday", 2)
  expect reading(tab)[0] == "Forecast: out on Sunday at 21:55"
  expect record(tab) == (2, "Best so far: $180M")
}

test "a cheaper design that needs a week of gales doesn't replace the best" {
  set_time_limit(120s)
  tab = open_week_with(week_winner)
  finish(tab, :week)
  tab.click("Clear")
  build(tab, day_winner)
  set_every_night(tab, 6)
  expect reading(tab)[0] == "Forecast: lit all week"
  finish(tab, :week)
  expect advice(tab) == "The lights stayed on for all 126 hours" and says(tab, "It earns no stars")
  expect total(tab) == "$168M" and record(tab) == (2, "Best so far: $180M")
  tab.reload()
  tab.click("Bring back best")
  finish(tab, :week)
  expect total(tab) == "$180M" and advice(tab).starts_with("★★ The lights stayed on")
}

test "a change stops a run, and a week that's lost for want of wind says so" {
  set_time_limit(240s)
  tab = open_game("/?valley=1&run=week")
  tab.set_frame_rate(2)
  build(tab, week_winner)
  set_clock(tab, :week, at(4, 12))
  set_wind(tab, "Monday", 1)
  expect advice(tab) == "Ready to run" and tab.is_visible("Run the week")
  set_clock(tab, :week, at(0, 6))
  expect upper(tab) == "2,267,696 m³"
  set_clock(tab, :week, at(2, 23))
  expect advice(tab) == "Lights out on Wednesday at 22:30"
  finish(tab, :week)
  expect advice(tab) == "Lit 114 h 19 min of 126 h, first out Monday 13:49"
  expect says(tab, "There was too little wind") and not says(tab, "tunnel")
  expect tab.count(css("rect.blackout")) == 2

  tab.click("Run the week")
  wait(1s)
  set_every_night(tab, 0)
  wait(1s)
  expect advice(tab) == "Ready to run" and reading(tab)[0] == "Forecast: out on Monday at 06:00"
  for day in 0..7 {
    set_clock(tab, :week, at(day, 6))
    expect upper(tab) == "0 m³"
  }

  finish(tab, :week)
  expect advice(tab) == "Lit 0 h 0 min of 126 h, first out Monday 06:00"
  expect says(tab, "There was too little wind") and not says(tab, "tunnel")
  expect reading(tab)[1] == "0 of 14,245 MWh" and upper(tab) == "0 m³"
}

test "lakes that win the usual week aren't blamed for a windless Monday" {
  set_time_limit(120s)
  tab = open_game("/?valley=51&run=week")
  build(
    tab,
    design_of((line(14, 50, 23, 50), 74), (line(84, 34, 84, 40), 36), line(20, 49, 83, 36)),
  )
  set_wind(tab, "Monday", 0)
  finish(tab, :week)
  expect advice(tab) == "Lit 108 h 0 min of 126 h, first out Monday 06:00"
  expect says(tab, "There was too little wind")
  set_every_night(tab, 0)
  finish(tab, :week)
  expect says(tab, "There was too little wind") and reading(tab)[1] == "0 of 11,760 MWh"
  tab.click(usual_wind)
  finish(tab, :week)
  expect record(tab) == (2, "Best so far: $231M")
}

test "a calmer night is blamed before the drop, unless a lake has stopped the pumps" {
  set_time_limit(120s)
  tab = open_game("/?valley=100&run=week")
  build(
    tab,
    design_of((line(60, 44, 75, 59), 119), (line(17, 29, 20, 26), 49), line(70, 53, 19, 28)),
  )
  set_wind(tab, "Monday", 2)
  finish(tab, :week)
  expect advice(tab) == "Lit 119 h 46 min of 126 h, first out Monday 19:50"
  expect says(tab, "There was too little wind")
  tab.click(usual_wind)
  set_wind(tab, "Tuesday", 0)
  finish(tab, :week)
  expect advice(tab) == "Lit 110 h 14 min of 126 h, first out Tuesday 18:33"
  expect says(tab, "The lakes came too near to one level")
}

test "Undo and Redo pass over a change of wind" {
  set_time_limit(120s)
  tab = open_week_with(week_winner)
  tab.click("Clear")
  set_wind(tab, "Friday", 5)
  tab.press_in("Wind on Friday", "ctrl+z")
  expect total(tab) == "$180M" and winds(tab) == "5414524"
  tab.click(usual_wind)
  tab.click("Redo")
  expect total(tab) == "$0M" and winds(tab) == "5414224"
}

test "a night that's usually windless can be given some wind" {
  set_time_limit(120s)
  tab = open_game("/?valley=6&run=week")
  build(tab, day_winner_in_valley_6)
  expect winds(tab) == "3460433"
  set_wind(tab, "Thursday", 1)
  set_clock(tab, :week, at(3, 3))
  expect advice(tab) == "Pumping uphill"
  set_clock(tab, :week, at(3, 6))
  expect upper(tab) == "3,300,918 m³"
  finish(tab, :week)
  expect advice(tab) == "Lit 118 h 26 min of 126 h, first out Thursday 16:26"
  expect says(tab, "The pumps drained the lower lake on Wednesday.")
  expect tab.count(css("rect.blackout")) == 1
}

test "the wind belongs to the tab, and lasts until a reload or another valley" {
  set_time_limit(240s)
  (first, second) = (open_game("/?valley=1&run=week"), open_game("/?valley=1&run=week"))
  build(first, week_winner)
  saved = first.stored(:local, "two-lakes")
  set_every_night(first, 0)
  expect total(second) == "$180M" and winds(second) == "5414224"
  expect first.stored(:local, "two-lakes") == saved and first.stored_keys(:local) == ["two-lakes"]
  expect first.address().ends_with("?valley=1&run=week")

  second.type("Height of Dam A", "59")
  second.click("Undo")
  first.click("Day")
  expect first.count(css("select")) == 0 and not first.is_visible(usual_wind)
  finish(first, :day)
  expect advice(first) == "★★ The lights stayed on for all 18 hours"
  first.click("Week")
  first.click("Clear")
  expect winds(first) == "0000000" and marked(first).size == 7

  for (step, usual) in [("Next valley", "6222433"), ("Previous valley", "5414224")] {
    first.click(step)
    wait(1s)
    expect winds(first) == usual and marked(first) == []
  }

  set_wind(first, "Monday", 6)
  first.reload()
  expect winds(first) == "5414224"
}

test "Help explains the wind, and opens at its top on a phone" {
  set_time_limit(120s)
  tab = open_game(window: (320, 568))
  tab.click("Help")
  expect tab.has_text(css("dialog"), "Set any night's wind from 0 to 6")
  expect tab.bounding_box(css("dialog h2")).y > tab.bounding_box(css("dialog")).y
}
