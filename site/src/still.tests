// The map keeps its place and its size from the start of a drag to its end. These tabs' scrollbars
// take up no room, so test/scrollbars.mjs has the windows whose scrollbars do.
import test_tabs { BrowserTab, css }
import ./player { advice, deep_tunnel, draw, high_dam, low_dam, map, open_game, pixel, total }
import ./rules/design { Line }
import ./week { finish_day, record }

with test_tabs

fn scroll(tab: BrowserTab, pixels: Int) { tab.scroll_by(map, 0.0, F64(pixels)) }

fn scrolled(tab: BrowserTab) -> F64 { -tab.bounding_box(css("html")).y }

fn slide_on_still_map(tab: BrowserTab, path: Line) {
  frame = tab.bounding_box(map)
  spots = path.spots().map(spot => pixel(tab, spot))
  tab.finger_down(map, spots[0].0, spots[0].1)
  for (x, y) in spots[1..] {
    tab.finger_move(map, x, y)
    expect tab.bounding_box(map) == frame
  }

  tab.finger_up()
  expect tab.bounding_box(map) == frame
}

test "a finger draws where it aims on a phone that's scrolled down to the sliders" {
  set_time_limit(240s)
  (span, is_scrolled_early) = each(("day", false), ("week", false), ("day", true))
  tab = open_game("/?valley=1&run={span}")
  tab.resize(390, 800)
  draw(tab, high_dam)
  if is_scrolled_early { scroll(tab, 170) }
  slide_on_still_map(tab, low_dam)
  if not is_scrolled_early { scroll(tab, 170) }
  expect scrolled(tab) == 170.0
  slide_on_still_map(tab, Line { from: deep_tunnel.to, to: deep_tunnel.from })
  expect advice(tab) == "Ready to run" and total(tab) == "$202M"
  if span == "day" {
    finish_day(tab)
    expect record(tab) == (2, "Best so far: $202M")
  }
}
