// What a player does and sees, for the page tests.
import test_tabs { BrowserTab, TestColor, css, open_tab }
import ./rules/design { Line, Part }
import ./rules/gorge { line }
import ./rules/grid { Spot, columns }

pub const map = css("#works")

// Some lines on the first valley. The first three make a design that works.
pub const high_dam = line(67, 25, 71, 29)
pub const low_dam = line(57, 64, 64, 64)
pub const deep_tunnel = line(70, 24, 60, 68)
pub const dam_below_village = line(85, 37, 102, 46)

pub const in_high_lake = Spot { x: 70, y: 19 }
pub const in_low_lake = Spot { x: 59, y: 74 }

pub fn open_game(address: Str = "/") -> BrowserTab {
  tab = open_tab(address)
  tab.resize(1440, 900)
  tab
}

// Where the center of a cell is, in pixels from the corner of the map.
pub fn pixel(tab: BrowserTab, spot: Spot) -> (F64, F64) {
  scale = tab.bounding_box(map).width / F64(columns)
  ((F64(spot.x) + 0.5) * scale, (F64(spot.y) + 0.5) * scale)
}

pub fn point(tab: BrowserTab, spot: Spot) {
  (x, y) = pixel(tab, spot)
  tab.point_at(map, x, y)
}

// Drags along a line, and doesn't let go.
pub fn pull(tab: BrowserTab, path: Line) {
  point(tab, path.from)
  tab.pointer_down()
  point(tab, path.to)
}

pub fn draw(tab: BrowserTab, path: Line) {
  pull(tab, path)
  tab.pointer_up()
}

pub fn color(tab: BrowserTab, spot: Spot) -> TestColor {
  (x, y) = pixel(tab, spot)
  tab.color_at(map, x, y)
}

pub fn shows_water(tab: BrowserTab, spot: Spot) -> Bool {
  seen = color(tab, spot)
  seen.a == 255 and seen.b > seen.r + 45
}

pub fn draw_scheme(tab: BrowserTab) {
  for part in [high_dam, low_dam, deep_tunnel] { draw(tab, part) }
}

pub fn advice(tab: BrowserTab) -> Text { tab.texts(css(".coach strong")).join("") }

pub fn card(tab: BrowserTab, part: Part) -> Text { tab.texts(css(".part-{part.name}")).join("") }

pub fn total(tab: BrowserTab) -> Text { tab.texts(css(".total strong")).join("") }
