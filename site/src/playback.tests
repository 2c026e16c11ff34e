import test_tabs { BrowserTab, css, wait }
import ./player {
  advice, build, card, detail, draw_lines, finish, in_high_lake, in_low_lake, is_town_lit,
  open_game, reading, says, set_clock, shows_water, total, upper,
}
import ./rules/designs { deep_tunnel, design_of, high_dam, low_dam, untuned_design }
import ./rules/samples { at, line }

with test_tabs

test "a day can be run once the design is whole, and paused, and run again" {
  set_time_limit(120s)
  tab = open_game()
  tab.set_frame_rate(2)
  expect tab.is_disabled("Run the day") and reading(tab) == ["2,035 MWh needed"]
  draw_lines(tab, untuned_design)
  tab.click("Run the day")
  wait(1s)
  expect advice(tab) == "Pumping uphill"
  tab.click("Pause")
  paused = reading(tab)
  wait(3s)
  expect reading(tab) == paused
  tab.click("Resume")
  wait(6s)
  expect advice(tab) == "The lights are on"
  wait(12s)
  expect advice(tab) == "★★ The lights stayed on for all 18 hours"
  expect reading(tab) == ["24:00", "2,035 of 2,035 MWh"]
  tab.click("Run the day")
  expect reading(tab) == ["00:00", "0 of 2,035 MWh"]
}

// The first hour takes 45% of 170 MW, and the next half hour 70%, each rounded down.
test "the clock can be set by hand" {
  set_time_limit(120s)
  tab = open_game()
  draw_lines(tab, untuned_design)
  set_clock(tab, :day, 450)
  expect reading(tab) == ["07:30", "{76 + 59} of 2,035 MWh"]
  expect tab.count(css(".lit rect")) == 2 and tab.count(css(".unlit rect")) == 0
}

test "a blackout names the lake that was too small, and a change ends the day" {
  set_time_limit(120s)
  tab = open_game()
  draw_lines(tab, untuned_design)
  tab.type("Height of Dam A", "40")
  expect reading(tab) == ["2,035 MWh needed"]
  finish(tab, :day)
  expect advice(tab) == "Lights out at 18:30, after 12 h 30 min"

  // That's 1,237 by 18:00, and 30 minutes of 170 MW.
  expect reading(tab)[1] == "1,322 of 2,035 MWh"
  expect tab.count(css(".lit rect")) == 13 and tab.count(css(".unlit rect")) == 6
  expect says(tab, "The upper lake gave too little. Raise Dam A")

  tab.click("Run the day")
  tab.type("Height of Dam A", "51")
  expect advice(tab) == "Ready to run" and reading(tab)[0] == "Forecast: lit all day"
  tab.type("Height of Dam B", "25")
  finish(tab, :day)
  expect says(tab, "The pumps drained the lower lake. Raise Dam B")
}

test "Dam B can hold the upper lake, whose filling stops the pumps" {
  set_time_limit(120s)
  tab = open_game()
  build(tab, design_of((low_dam, 57), (high_dam, 40), line(60, 68, 70, 24)))
  expect total(tab) == "$185M"
  set_clock(tab, :day, at(0, 3, 22))
  expect advice(tab) == "Pumping uphill"
  for time in [at(0, 3, 23), at(0, 5, 59)] {
    set_clock(tab, :day, time)
    expect advice(tab) == "The pumps have stopped" and upper(tab) == "4,050,500 m³"
  }

  finish(tab, :day)
  expect advice(tab) == "Lights out at 18:30, after 12 h 30 min"
  expect detail(tab).starts_with("The upper lake gave too little. Raise Dam B")
}

test "a dam that spills round its end should be lengthened, and not raised" {
  set_time_limit(120s)
  (span, dam, price, title, remedy) = each(
    (
      Span.day,
      (line(67, 25, 69, 27), 50),
      "$186M",
      "Lights out at 11:17, after 5 h 17 min",
      "The upper lake gave too little. Lengthen Dam A",
    ),
    (
      Span.week,
      (line(67, 25, 70, 28), 60),
      "$215M",
      "Lit 111 h 36 min of 126 h, first out Wednesday 16:12",
      "The upper lake was full on Tuesday. Lengthen Dam A",
    ),
  )

  tab = open_game("/?valley=1&run={span.name}")
  build(tab, design_of(dam, (low_dam, 57), deep_tunnel))
  expect total(tab) == price and card(tab, :dam_a).contains("Spills round the wall's end.")
  finish(tab, span)
  expect advice(tab) == title and detail(tab).starts_with(remedy)
}

test "the map shows the upper lake fill and drain, and then the town go dark" {
  set_time_limit(120s)
  tab = open_game()
  draw_lines(tab, untuned_design)
  tab.type("Height of Dam A", "40")
  set_clock(tab, :day, 480)
  expect shows_water(tab, in_high_lake) and is_town_lit(tab)
  set_clock(tab, :day, 18 * 60 + 29)
  expect not shows_water(tab, in_high_lake) and is_town_lit(tab)
  set_clock(tab, :day, 18 * 60 + 30)
  expect not is_town_lit(tab) and tab.count(css(".pin .ring")) == 2
  tab.click("Edit design")
  expect shows_water(tab, in_high_lake)
}

fn ledger(tab: BrowserTab) -> List<Int> {
  tab.texts(css(".amount b")).filter_map(text => text.replace(",", "").replace(" m³", "").to_int())
}

test "the side view shows the water move, and its ledger always has the same total" {
  set_time_limit(120s)
  tab = open_game()
  draw_lines(tab, untuned_design)
  tab.type("Height of Dam A", "40")
  tab.click("Run the day")
  tab.click("Pause")
  [0, all, _] = ledger(tab) else panic("the day should begin with nothing uphill")
  expect tab.texts(css(".tag.lake")) == ["Dam A · 544 m", "Dam B · 431 m"]
  expect tab.color_at(css("#side"), 115.0, 50.0).b < 100

  for time in [90, 1200, 360] {
    set_clock(tab, :day, time)
    [high, low, both] = ledger(tab) else panic("the ledger should have three amounts")
    expect high > 0 and high + low == all and both == all
  }

  expect 4_050_000 <= ledger(tab)[0] < 4_150_000
  expect tab.color_at(css("#side"), 115.0, 50.0).b == 0xd6
}

test "the chart's line of stored water peaks at dawn, and runs out with the lights" {
  set_time_limit(120s)
  tab = open_game()
  draw_lines(tab, untuned_design)
  tab.type("Height of Dam A", "40")
  set_clock(tab, :day, 1200)
  points = tab.attribute(css(".stored"), "points") else ""
  expect points.starts_with("0,98.0 ") and points.contains(" 360,2.0 ")

  // 8,863 of 4.1 million m³ are left, which is too little for a minute and is 0.2 on this scale.
  expect points.contains(" 1200,97.8 ") and not points.contains(" 1205,")
}

test "the map shows a small lower lake pumped dry by dawn" {
  set_time_limit(120s)
  tab = open_game()
  draw_lines(tab, untuned_design)
  tab.type("Height of Dam B", "28")
  set_clock(tab, :day, 1)
  expect shows_water(tab, in_low_lake)
  set_clock(tab, :day, 360)
  expect not shows_water(tab, in_low_lake)
}

test "the chart's legend covers nothing, in a window of any size" {
  set_time_limit(120s)
  tab = open_game()
  for (width, height) in [
    (320, 568), (639, 800), (640, 800), (768, 1024), (999, 700), (1000, 700), (1280, 720),
    (1366, 768), (1440, 900), (2560, 1440),
  ] {
    tab.resize(width, height)
    legend = tab.bounding_box(css(".legend"))
    others = tab.bounding_boxes(css(".hours span, .chart svg, .controls > *, #works"))
    expect not others.any(other => other.overlaps(legend))
  }
}
