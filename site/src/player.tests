// What a player does and sees, for the page tests.
import test_tabs { BrowserTab, TestColor, css, open_tab }
import ./rules/design { Design, Line, Part }
import ./rules/grid { Spot, columns }

pub const map = css("#works")

pub const in_high_lake = Spot { x: 70, y: 19 }
pub const in_low_lake = Spot { x: 59, y: 74 }

pub fn open_game(address: Str = "/") -> BrowserTab {
  tab = open_tab(address)
  tab.resize(1440, 900)
  tab
}

// Where the center of a cell is, in pixels from the corner of the map.
pub fn pixel(tab: BrowserTab, spot: Spot) -> (F64, F64) {
  scale = tab.bounding_box(map).width / F64(columns)
  ((F64(spot.x) + 0.5) * scale, (F64(spot.y) + 0.5) * scale)
}

pub fn point(tab: BrowserTab, spot: Spot) {
  (x, y) = pixel(tab, spot)
  tab.point_at(map, x, y)
}

// Drags along a line, and doesn't let go.
pub fn pull(tab: BrowserTab, path: Line) {
  point(tab, path.from)
  tab.pointer_down()
  point(tab, path.to)
}

pub fn draw(tab: BrowserTab, path: Line) {
  pull(tab, path)
  tab.pointer_up()
}

// Drags out a design's lines on an empty map, and touches nothing else. So each dam is as tall as
// its drag makes it.
pub fn draw_lines(tab: BrowserTab, design: Design) {
  for path in Part.all.filter_map(part => design.line(part)) { draw(tab, path) }
}

// Chooses each part's card, draws it, and sets its height.
pub fn build(tab: BrowserTab, design: Design) {
  for part in Part.all {
    path = design.line(part) else continue
    tab.click("Draw {part.label}")
    draw(tab, path)
    if design.dam(part) is some(dam) { tab.type("Height of {part.label}", "{dam.height}") }
  }
}

pub fn color(tab: BrowserTab, spot: Spot) -> TestColor {
  (x, y) = pixel(tab, spot)
  tab.color_at(map, x, y)
}

pub fn shows_water(tab: BrowserTab, spot: Spot) -> Bool {
  seen = color(tab, spot)
  seen.a == 255 and seen.b > seen.r + 45
}

pub fn advice(tab: BrowserTab) -> Text { tab.texts(css(".coach strong")).join("") }

pub fn card(tab: BrowserTab, part: Part) -> Text { tab.texts(css(".part-{part.name}")).join("") }

pub fn total(tab: BrowserTab) -> Text { tab.texts(css(".total strong")).join("") }
