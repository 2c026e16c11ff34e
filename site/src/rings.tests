// Every lake's outlet is always marked, and no claim says what the page draws.
import test_tabs { css, wait }
import ./player { advice, card, desktop, draw, lake_rings, map, open_game, phone, pond_rings, pull }
import ./rules/designs { dams_at_edges, deep_tunnel, high_dam, low_dam, slanting_dam }
import ./rules/samples { line }

with test_tabs

test "a lake and its pond are ringed as the dam is drawn, at any size, until it's taken back" {
  set_time_limit(120s)
  tab = open_game()
  pull(tab, line(46, 33, 50, 56))
  expect lake_rings(tab) == [(124, 29)] and pond_rings(tab) == [(49, 41)]
  tab.pointer_up()
  for (width, height) in [(320, 568), (390, 800), (800, 390), (1024, 768), (2560, 1440)] {
    tab.resize(width, height)
    expect lake_rings(tab) == [(124, 29)] and pond_rings(tab) == [(49, 41)]
    expect not tab.overflows_horizontally(css("html"))
  }

  tab.click("Undo")
  expect lake_rings(tab).is_empty() and pond_rings(tab).is_empty()
}

// None of these has a z-index, so the later ones lie on top.
test "the rings come after the canvases and every label, so that none of those can hide one" {
  set_time_limit(120s)
  tab = open_game()
  draw(tab, line(46, 33, 50, 56))
  tab.press_in(map, "left")
  for kind in [".place", ".hint", ".lake", ".outlet", ".sight", ".pulse"] {
    expect tab.count(css(".labels {kind}")) > 0
  }

  expect tab.count(css(".pin:has(.ring)")) == 2 and tab.count(css(".labels ~ *")) == 0
  expect tab.count(css(".pin:has(.ring) ~ :not(.pin:has(.ring))")) == 0
}

test "an outlet on any edge of the map has its ring, and the page still fits" {
  set_time_limit(120s)
  tab = open_game(window: each(desktop, phone))
  for (dam, outlet) in dams_at_edges {
    draw(tab, dam)
    expect lake_rings(tab) == [outlet] and pond_rings(tab).is_empty()
    expect not tab.overflows_horizontally(css("html"))
    tab.click("Clear")
  }
}

test "an outlet that's away from its dam has a pulse, and a far one has a tag as well" {
  set_time_limit(120s)
  tab = open_game()
  draw(tab, line(73, 88, 102, 81))
  expect card(tab, :dam_a).contains("Spills off the map, 461 m away.")
  expect tab.count(css(".pulse")) == 1 and not tab.is_visible("Spills here")

  tab.click("Clear")
  draw(tab, line(46, 33, 50, 56))
  expect card(tab, :dam_a).contains("Spills over a saddle 3.9 km away.")
  expect tab.count(css(".pulse")) == 1 and tab.is_visible("Spills here")

  tab.click("Clear")
  draw(tab, low_dam)
  tab.type("Height of Dam A", "100")
  expect card(tab, :dam_a).contains("Spills round the wall's end.") and lake_rings(tab).size == 1
  expect tab.count(css(".pulse")) == 0 and not tab.is_visible("Spills here")
}

test "a far outlet on the east edge is pointed out, and a phone doesn't scroll sideways for it" {
  set_time_limit(120s)
  tab = open_game("/?valley=4", window: phone)

  // This holds the pulse round the ring at its widest.
  tab.set_reduced_motion(true)
  draw(tab, line(80, 46, 83, 66))
  expect card(tab, :dam_a).contains("Spills off the map, 3.1 km away.")
  expect lake_rings(tab) == [(143, 45)] and tab.count(css(".pulse")) == 1
  expect not tab.overflows_horizontally(css("html"))

  // The ring hangs over into the margin, which it wouldn't if the map cut it off.
  expect tab.overflows_horizontally(css("main"))
}

test "the rings stay on the outlets while a day fills and drains the lakes" {
  set_time_limit(120s)
  tab = open_game(window: each(desktop, phone))
  tab.set_frame_rate(2)
  for part in [high_dam, slanting_dam, deep_tunnel] { draw(tab, part) }

  tab.click("Run the day")
  var seen = Set<Text>()
  for _ in 0..9 {
    wait(2s)
    seen.add(advice(tab))
    expect lake_rings(tab) == [(60, 67), (68, 26)] and pond_rings(tab) == [(55, 69)]
  }

  expect seen.has("Pumping uphill") and seen.has("The lights are on")
  expect tab.value("Time of day") == "1440"
}
