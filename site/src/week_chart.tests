// What the week's chart and pictures show, and that they fit.
import test_tabs { BrowserTab, css, open_blank_tab }
import ./player {
  build, finish, in_high_lake, is_town_lit, map, open_game, open_week_with, phone, reading,
  set_clock, set_every_night, set_wind, shows_water, winds,
}
import ./rules/designs { day_winner }
import ./rules/samples { at }
import ./words { weekdays }

with test_tabs

// These include the widths on both sides of where the page changes its layout.
const windows = [
  (320, 568), (360, 740), (390, 800), (639, 800), (640, 800), (999, 700), (1000, 700), (1280, 720),
  (1440, 900), (2560, 1440),
]

// Where the chart's shapes of one kind begin, in minutes.
fn starts(tab: BrowserTab, shapes: Str) -> List<Int> {
  if tab.count(shapes) == 0 { return [] }
  chart = tab.bounding_box(css(".chart svg"))
  tab.bounding_boxes(shapes)
    .map(box => ((box.x - chart.x) / chart.width * 10_080.0).round().to_int_clamped())
}

test "an empty week has seven named days, with each one's wind and demand" {
  set_time_limit(120s)
  tab = open_game("/?valley=1&run=week")
  expect tab.texts(css(".winds span")) == ["Mon", "Tue", "Wed", "Thu", "Fri", "Sat", "Sun"]
  expect winds(tab) == "5414224"
  expect starts(tab, css("rect.wind")) == List.filled_by(7, day => at(day, 0))

  // The wind is drawn to the same scale as the demand.
  demand = tab.bounding_boxes(css(".wanted rect")).map(box => box.height)
  peak = demand[12]
  expect demand.size == 126 and demand.all(height => height < peak + 0.01)
  expect tab.bounding_boxes(css("rect.wind")).map(box => (box.height / peak).round())
    == [5.0, 4.0, 1.0, 4.0, 2.0, 2.0, 4.0]
  expect tab.count(css(".stored, .lit rect, rect.blackout")) == 0
}

test "a run adds the stored water and the blackouts, as far as it has gone" {
  set_time_limit(120s)
  tab = open_week_with(day_winner)
  expect tab.count(css(".lit rect, rect.blackout")) == 0
  set_clock(tab, :week, at(3, 0))
  expect starts(tab, css("rect.blackout")) == [at(2, 17, 43)]
  expect tab.count(css(".lit rect")) == 18 + 18 + 12 and tab.count(css(".unlit rect")) == 7

  // The line runs from 588 when nothing is stored, up to 12 for the week's most.
  points = tab.attribute(css(".stored"), "points") else ""
  expect points.starts_with("0,588.0 ") and points.contains(" 360,12.0 ")
  expect points.contains(" 1440,474.7 ") and points.trim().ends_with(" 4320,587.4")

  finish(tab, :week)
  tab.click("Edit design")
  expect starts(tab, css("rect.blackout")) == [at(2, 17, 43), at(4, 23, 17), at(5, 19, 56)]
}

test "the map and the side view follow the week, and a blackout lasts until dawn" {
  set_time_limit(120s)
  tab = open_week_with(day_winner)
  for (time, is_lit, has_water) in [
    (at(2, 6), true, true),
    (at(2, 17, 42), true, false),
    (at(2, 17, 43), false, false),
    (at(3, 5, 59), false, true),
    (at(3, 6), true, true),
  ] {
    set_clock(tab, :week, time)
    expect is_town_lit(tab) == is_lit and shows_water(tab, in_high_lake) == has_water
  }

  for (time, is_daylight) in [(at(5, 12), true), (at(6, 1), false)] {
    set_clock(tab, :week, time)
    expect (tab.color_at(css("#side"), 330.0, 4.0).b > 200) == is_daylight
  }
}

test "a phone shows the week's whole map with its price and budget, where the day has them" {
  set_time_limit(120s)
  tab = open_game("/?valley=1", window: phone)
  frame = tab.bounding_box(map)
  tab.click("Week")
  expect tab.texts(css(".tally span")) == ["Your design $0M", "Budget $223M"]
  expect tab.bounding_box(map) == frame and tab.bounding_box(css("html")).y == 0.0
  for box in tab.bounding_boxes(css(".tally span, #works, .winds span, select")) {
    expect box.x >= 0.0 and box.x + box.width <= 390.0 and box.height >= 15.0
    expect box.y >= 0.0 and box.y + box.height <= 800.0
  }
}

test "nothing in a lost week's chart or advice covers anything else, in a window of any size" {
  set_time_limit(240s)
  tab = open_week_with(day_winner)
  finish(tab, :week)
  for (width, height) in windows {
    tab.resize(width, height)
    boxes = tab.bounding_boxes(
      css(".legend span, .winds span, select, .chart svg, .controls > *, #works")
    )
    for index, box in boxes { expect not boxes[..index].any(other => other.overlaps(box)) }

    expect tab.bounding_box(css(".coach p")).height <= tab.bounding_box(css(".coach")).height
    expect not tab.overflows_horizontally(css("html"))
  }
}

test "a forecast that changes length moves no slider on a phone" {
  set_time_limit(120s)
  tab = open_week_with(day_winner)
  finish(tab, :week)
  tab.resize(390, 800)
  height = tab.bounding_box(css(".timeline")).height
  tab.type("Height of Dam B", "57")
  expect tab.is_visible("Forecast: out on Wednesday at 16:29")
  expect tab.bounding_box(css(".timeline")).height == height
}

fn open_on_touch_screen() -> BrowserTab {
  tab = open_blank_tab()
  tab.add_touch_screen()
  tab.resize(1440, 900)
  tab.visit("/?valley=1&run=week")
  tab
}

test "a finger sets each night on a phone, without moving the clock or another night" {
  set_time_limit(120s)
  tab = open_on_touch_screen()
  build(tab, day_winner)
  tab.resize(390, 800)
  places = tab.bounding_boxes(css("select, #works"))
  expect places.all(box => box.width >= 44.0 and box.height >= 36.0)
  for night, weekday in weekdays {
    set_clock(tab, :week, at(3, 12))
    tab.tap("Wind on {weekday}")
    expect tab.is_focused("Wind on {weekday}") and reading(tab)[0] == "Thursday 12:00"
    set_wind(tab, weekday, 6)
    expect winds(tab) == "6".repeat(night + 1) + "5414224"[night + 1..]
  }

  expect tab.bounding_boxes(css("select, #works")) == places
  for box in tab.bounding_boxes(css(".tally span, #works, .winds span, select, .winds button")) {
    expect box.x >= 0.0 and box.x + box.width <= 390.0
    expect box.y >= 0.0 and box.y + box.height <= 800.0
  }

  tab.tap("Usual wind")
  expect winds(tab) == "5414224"
}

test "a changed wind's marks, button and advice cover nothing, in a window of any size" {
  set_time_limit(240s)
  tab = if each(true, false) { open_on_touch_screen() } else { open_game("/?valley=1&run=week") }
  build(tab, day_winner)
  set_every_night(tab, each(0, 6))
  finish(tab, :week)
  for (width, height) in windows {
    tab.resize(width, height)
    boxes = tab.bounding_boxes(
      css(".legend span, .winds span, select, .winds button, .chart input, .controls > *, #works")
    )
    for index, box in boxes { expect not boxes[..index].any(other => other.overlaps(box)) }

    expect tab.bounding_box(css(".coach p")).height <= tab.bounding_box(css(".coach")).height
    expect not tab.overflows_horizontally(css("html"))
  }
}
