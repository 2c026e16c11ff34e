// These tests look at the window's pixels, so they notice whatever would hide a ring. They need a
// helper that runs outside the sandbox, so a plain `stet test` leaves them to test/ring_pixels.sh.
import math { tau }
import test_tabs { BoundingBox, BrowserTab, TestColor, browser_only, css }
import ./player {
  desktop, draw, lake_rings, open_game, phone, pond_rings, pull, set_clock, set_wind,
}
import ./rules/designs { dams_at_edges, deep_tunnel, high_dam, slanting_dam }
import ./rules/samples { line }
import ./rules/span { Span }

with test_tabs
with Screenshots = process("screenshots.py")

port Screenshots {
  // The rows of pixels in a square of a picture that `tab.screenshot` has saved.
  square(name: Str, left: Int, top: Int, size: Int) -> List<List<TestColor>>
}

// A pond's ring has a rim that's thinner than a pixel, which only a sharper screen shows as white.
const sharpness = 2.0

// The pulse round a far outlet is orange too, and this keeps it clear of the ring.
fn hold_pulses(tab: BrowserTab) { tab.set_reduced_motion(true) }

fn is_orange(color: TestColor) -> Bool {
  color.r >= 230 and 100 <= color.g <= 150 and color.b <= 70
}

fn is_white(color: TestColor) -> Bool { min(color.r, min(color.g, color.b)) >= 190 }

// Whether there's orange and then a white rim, in each of eight directions from a ring's center.
// The spillway's orange dots can lie under a ring, so the search begins halfway to its edge.
fn is_ring_seen(picture: Str, ring: BoundingBox) -> Bool {
  radius = ring.width / 2.0 * sharpness
  (x, y) = (ring.x * sharpness + radius, ring.y * sharpness + radius)
  reach = (radius + 2.0 * sharpness).to_int_clamped()
  (left, top) = (x.to_int_clamped() - reach, y.to_int_clamped() - reach)
  pixels = Screenshots.square(picture, left, top, 2 * reach + 1)
  for eighth in 0..8 {
    angle = tau * F64(eighth) / 8.0
    spoke = List.filled_by(reach + 1, step => {
      row = pixels[(y + F64(step) * angle.sin()).to_int_clamped() - top]
      row[(x + F64(step) * angle.cos()).to_int_clamped() - left]
    })

    outer = spoke[(radius / 2.0).to_int_clamped()..]
    band = outer.find_where(is_orange) else return false
    if not outer[band..].any(is_white) { return false }
  }

  true
}

// Each scene's picture is left in tmp/screenshots/, for looking at when a test fails.
fn count_rings_seen(tab: BrowserTab, scene: Str) -> Int {
  picture = "rings-{scene}-{tab.bounding_box(css("html")).width.to_int_clamped()}"
  tab.screenshot(picture)
  tab.bounding_boxes(css(".pin .ring")).count(ring => is_ring_seen(picture, ring))
}

test "a lake's ring and its pond's smaller one can be seen, during the drag and after it" {
  browser_only()
  set_time_limit(120s)
  tab = open_game(window: each(desktop, phone), pixel_ratio: sharpness)
  hold_pulses(tab)
  pull(tab, line(46, 33, 50, 56))
  expect count_rings_seen(tab, "dragging") == 2
  tab.pointer_up()
  expect count_rings_seen(tab, "drawn") == 2
  expect lake_rings(tab) == [(124, 29)] and pond_rings(tab) == [(49, 41)]
  expect tab.bounding_box(css(".pond")).width < tab.bounding_box(css(".pin .ring:not(.pond)")).width
}

test "a ring can be seen whole on any edge of the map" {
  browser_only()
  set_time_limit(120s)
  tab = open_game(window: each(desktop, phone), pixel_ratio: sharpness)
  hold_pulses(tab)
  for index, (dam, outlet) in dams_at_edges {
    draw(tab, dam)
    for span in Span.all {
      tab.click(span.label)
      expect lake_rings(tab) == [outlet] and count_rings_seen(tab, "{span.name}-edge-{index}") == 1
    }

    tab.click("Clear")
  }
}

// Pairs of dams that spill near the two ends of an edge, and their outlets.
const dams_at_corners = [
  ([line(17, 95, 0, 95), line(114, 95, 134, 95)], [(7, 95), (134, 95)]),
  ([line(5, 7, 25, 0), line(124, 7, 100, 0)], [(20, 0), (117, 0)]),
]

test "no panel or control beside the map hides a ring, in any layout of a day or a week" {
  browser_only()
  set_time_limit(120s)
  tab = open_game(window: (1000, 700), pixel_ratio: sharpness)
  hold_pulses(tab)

  // This brings up a button, which is just under the week's map in a wide window.
  tab.click("Week")
  set_wind(tab, "Monday", 0)
  for (dams, outlets) in dams_at_corners {
    for dam in dams { draw(tab, dam) }

    for (width, height) in [(390, 800), (700, 800), (1000, 700)] {
      tab.resize(width, height, pixel_ratio: sharpness)
      for span in Span.all {
        tab.click(span.label)
        expect lake_rings(tab) == outlets
        expect count_rings_seen(tab, "{span.name}-row-{outlets[0].1}") == 2
      }
    }

    tab.click("Clear")
  }
}

test "the rings can be seen by night and by day" {
  browser_only()
  set_time_limit(120s)
  tab = open_game(window: each(desktop, phone), pixel_ratio: sharpness)
  hold_pulses(tab)
  for part in [high_dam, slanting_dam, deep_tunnel] { draw(tab, part) }

  for minute in [60, 720] {
    set_clock(tab, :day, minute)
    expect count_rings_seen(tab, "minute-{minute}") == 3
  }
}
