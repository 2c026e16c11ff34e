// What a player does and sees. Any helper that two files of page tests share is here.
import test_tabs { BrowserTab, TestColor, css, open_tab }
import ./rules/design { Design, Line, Part }
import ./rules/grid { Spot, columns, rows }
import ./rules/samples { at }
import ./rules/span { Span }
import ./words { weekdays }

pub const map = css("#works")
pub const bring_back = "Bring back best"

pub const desktop = (1440, 900)
pub const phone = (390, 800)

// These are under the lakes of high_dam and low_dam.
pub const in_high_lake = Spot { x: 70, y: 19 }
pub const in_low_lake = Spot { x: 59, y: 74 }

pub fn open_game(
  address: Str = "/",
  window: (Int, Int) = desktop,
  pixel_ratio: F64 = 1.0,
) -> BrowserTab {
  tab = open_tab(address)
  tab.resize(window.0, window.1, pixel_ratio: pixel_ratio)
  tab
}

// Opens valley 1's week, and builds this design there.
pub fn open_week_with(design: Design) -> BrowserTab {
  tab = open_game("/?valley=1&run=week")
  build(tab, design)
  tab
}

// Where the center of a cell is, in pixels from the corner of the map.
pub fn pixel(tab: BrowserTab, spot: Spot) -> (F64, F64) {
  scale = tab.bounding_box(map).width / F64(columns)
  ((F64(spot.x) + 0.5) * scale, (F64(spot.y) + 0.5) * scale)
}

pub fn point(tab: BrowserTab, spot: Spot) {
  (x, y) = pixel(tab, spot)
  tab.point_at(map, x, y)
}

// Drags along a line, and doesn't let go.
pub fn pull(tab: BrowserTab, path: Line) {
  point(tab, path.from)
  tab.pointer_down()
  point(tab, path.to)
}

pub fn draw(tab: BrowserTab, path: Line) {
  pull(tab, path)
  tab.pointer_up()
}

// Drags out a design's lines on an empty map, and touches nothing else. So each dam is as tall as
// its drag makes it.
pub fn draw_lines(tab: BrowserTab, design: Design) {
  for path in Part.all.filter_map(part => design.line(part)) { draw(tab, path) }
}

// Chooses each part's card, draws it, and sets its height.
pub fn build(tab: BrowserTab, design: Design) {
  for part in Part.all {
    path = design.line(part) else continue
    tab.click("Draw {part.label}")
    draw(tab, path)
    if design.dam(part) is some(dam) { tab.type("Height of {part.label}", "{dam.height}") }
  }
}

pub fn set_clock(tab: BrowserTab, span: Span, time: Int) {
  tab.type("Time of {span.name}", "{time}")
}

// Sets the clock to the end of the day or the week.
pub fn finish(tab: BrowserTab, span: Span) {
  set_clock(tab, span, if span == :day { at(1, 0) } else { at(7, 0) })
}

pub fn set_wind(tab: BrowserTab, weekday: Str, wind: Int) {
  tab.type("Wind on {weekday}", "{wind}×")
}

pub fn set_every_night(tab: BrowserTab, wind: Int) {
  for weekday in weekdays { set_wind(tab, weekday, wind) }
}

pub fn color(tab: BrowserTab, spot: Spot) -> TestColor {
  (x, y) = pixel(tab, spot)
  tab.color_at(map, x, y)
}

pub fn shows_water(tab: BrowserTab, spot: Spot) -> Bool {
  seen = color(tab, spot)
  seen.a == 255 and seen.b > seen.r + 45
}

// This looks at the wall of a house in valley 1's town.
pub fn is_town_lit(tab: BrowserTab) -> Bool {
  (x, y) = pixel(tab, Spot { x: 25, y: 37 })
  tab.color_at(map, x, y + 1.5).r > 200
}

// The cells that have these rings. Each ring has to be centered on its cell, and wholly in the
// window.
fn ringed(tab: BrowserTab, rings: Str) -> List<(Int, Int)> {
  if tab.count(rings) == 0 { return [] }
  (frame, window) = (tab.bounding_box(map), tab.bounding_box(css("html")))
  var cells = List<(Int, Int)>()
  for ring in tab.bounding_boxes(rings) {
    x = (ring.x + ring.width / 2.0 - frame.x) / frame.width * F64(columns) - 0.5
    y = (ring.y + ring.height / 2.0 - frame.y) / frame.height * F64(rows) - 0.5
    expect x.is_near(x.round(), 0.1) and y.is_near(y.round(), 0.1)
    expect ring.width >= 5.0 and ring.x >= 0.0 and ring.x + ring.width <= window.width
    cells.push((x.round().to_int_clamped(), y.round().to_int_clamped()))
  }

  cells.sorted()
}

pub fn lake_rings(tab: BrowserTab) -> List<(Int, Int)> { ringed(tab, css(".pin .ring:not(.pond)")) }

pub fn pond_rings(tab: BrowserTab) -> List<(Int, Int)> { ringed(tab, css(".pin .ring.pond")) }

pub fn advice(tab: BrowserTab) -> Text { tab.texts(css(".coach strong")).join("") }

// The sentences under the advice's title.
pub fn detail(tab: BrowserTab) -> Text { tab.texts(css(".coach p span")).join("") }

pub fn says(tab: BrowserTab, words: Str) -> Bool { tab.has_text(css(".coach"), words) }

pub fn card(tab: BrowserTab, part: Part) -> Text { tab.texts(css(".part-{part.name}")).join("") }

pub fn total(tab: BrowserTab) -> Text { tab.texts(css(".total strong")).join("") }

// The stars, and the line that gives the best price.
pub fn record(tab: BrowserTab) -> (Int, Text) {
  (tab.count(css(".met")), tab.texts(css(".brief small")).join(""))
}

// The clock or the forecast, if there is one, and the megawatt-hours.
pub fn reading(tab: BrowserTab) -> List<Text> { tab.texts(css(".reading > *")) }

// The water in the upper lake.
pub fn upper(tab: BrowserTab) -> Text { tab.texts(css(".amount b"))[0] }

// A digit for each night, on which the controls and the chart's bars have to agree.
pub fn winds(tab: BrowserTab) -> Text {
  chosen = weekdays.map(weekday => tab.value("Wind on {weekday}"))
  bars = List.filled_by(7, night => css("rect.wind:nth-of-type({2 * night + 2})"))
  for night, bar in bars {
    expect tab.attribute(bar, "height")?.to_int() == chosen[night].to_int().map(wind => wind * 100)
  }

  chosen.join("")
}
