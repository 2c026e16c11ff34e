// The map keeps its place and its size from the start of a drag to its end. These tabs' scrollbars
// take up no room, so test/scrollbars.mjs has the windows whose scrollbars do.
import test_tabs { BrowserTab, css }
import ./player { advice, draw, draw_lines, finish, map, open_game, phone, pixel, record, total }
import ./rules/design { Line }
import ./rules/designs { deep_tunnel, high_dam, low_dam, untuned_design }
import ./rules/grid { Spot }

with test_tabs

fn scroll(tab: BrowserTab, pixels: Int) { tab.scroll_by(map, 0.0, F64(pixels)) }

fn scrolled(tab: BrowserTab) -> F64 { -tab.bounding_box(css("html")).y }

fn slide_on_still_map(tab: BrowserTab, path: Line) {
  frame = tab.bounding_box(map)
  spots = path.spots().map(spot => pixel(tab, spot))
  tab.finger_down(map, spots[0].0, spots[0].1)
  for (x, y) in spots[1..] {
    tab.finger_move(map, x, y)
    expect tab.bounding_box(map) == frame
  }

  tab.finger_up()
  expect tab.bounding_box(map) == frame
}

test "a finger draws where it aims on a phone that's scrolled down to the sliders" {
  set_time_limit(240s)
  (span, is_scrolled_early) = each(("day", false), ("week", false), ("day", true))
  tab = open_game("/?valley=1&run={span}", window: phone)
  draw(tab, high_dam)
  if is_scrolled_early { scroll(tab, 170) }
  slide_on_still_map(tab, low_dam)
  if not is_scrolled_early { scroll(tab, 170) }
  expect scrolled(tab) == 170.0
  slide_on_still_map(tab, Line { from: deep_tunnel.to, to: deep_tunnel.from })
  expect advice(tab) == "Ready to run" and total(tab) == "$202M"
  if span == "day" {
    finish(tab, :day)
    expect record(tab) == (2, "Best so far: $202M")
  }
}

// Taking Dam B's east end to these gives advice and cards of different lengths.
const tour = [
  (Spot { x: 57, y: 60 }, "Keep going"),
  (Spot { x: 100, y: 30 }, "This drowns"),
  (Spot { x: 30, y: 40 }, "A wall runs through"),
  (Spot { x: 64, y: 64 }, "Ready to run"),
]

// Pointing at the map itself would first scroll all of it into the window.
fn aim(tab: BrowserTab, spot: Spot) {
  (frame, (x, y)) = (tab.bounding_box(map), pixel(tab, spot))
  tab.point_at(css("html"), frame.x + x, frame.y + y + scrolled(tab))
}

test "a drag never moves the map, in any window, however far it's scrolled" {
  set_time_limit(240s)
  (width, height, span) = each(
    (320, 568, "week"),
    (390, 800, "day"),
    (844, 390, "day"),
    (768, 1024, "week"),
    (1000, 600, "week"),
    (1366, 650, "day"),
  )

  tab = open_game("/?valley=1&run={span}")
  draw_lines(tab, untuned_design)
  tab.resize(width, height)
  var drags = 0
  loop {
    frame = tab.bounding_box(map)
    if tour.all(((spot, _)) => 0.0 < frame.y + pixel(tab, spot).1 < F64(height)) {
      aim(tab, low_dam.to)
      tab.pointer_down()
      for (spot, words) in tour {
        aim(tab, spot)
        expect tab.bounding_box(map) == frame
        expect advice(tab).starts_with(words)
      }

      tab.pointer_up()
      expect tab.bounding_box(map) == frame
      drags += 1
    }

    before = scrolled(tab)
    scroll(tab, 75)
    if scrolled(tab) == before { break }
  }

  expect drags >= 2
}
