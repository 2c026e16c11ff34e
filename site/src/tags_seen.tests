// Where the map's tags are on the screen.
import test_tabs { BoundingBox, BrowserTab, css }
import ./player { draw_scheme, map, open_game }
import ./rules/grid { Spot, columns }
import ./rules/valley { Valley }

with test_tabs

const tags = css(".tag")

// The part of the window that's within this many pixels of a cell's center.
fn around(frame: BoundingBox, spot: Spot, reach: F64) -> BoundingBox {
  cell = frame.width / F64(columns)
  (x, y) = (frame.x + (F64(spot.x) + 0.5) * cell, frame.y + (F64(spot.y) + 0.5) * cell)
  BoundingBox { x: x - reach, y: y - reach, width: 2.0 * reach, height: 2.0 * reach }
}

// A house's roof and outline reach 0.7 of a cell from its center.
fn hidden_houses(tab: BrowserTab, valley: Valley) -> Int {
  (frame, boxes) = (tab.bounding_box(map), tab.bounding_boxes(tags))
  reach = 0.7 * frame.width / F64(columns)
  valley.settlements
    .flat_map(place => place.houses)
    .count(house => boxes.any(box => box.overlaps(around(frame, house, reach))))
}

test "no tag hides a house of Kelthwaite on a phone, as the valley opens or once it's dammed" {
  set_time_limit(120s)
  valley = Valley(1)
  tab = open_game("/?valley=1&run=week")
  tab.resize(390, 800)
  for span in ["Week", "Day"] {
    tab.click(span)
    expect tab.texts(tags) == ["Try a dam here", "Try a dam here"]
    expect hidden_houses(tab, valley) == 0
  }

  draw_scheme(tab)
  expect tab.texts(tags) == ["Dam A · 589 m", "Dam B · 431 m"] and hidden_houses(tab, valley) == 0
}

test "no hint's tag hides a house of Alderthwaite on a phone" {
  set_time_limit(120s)
  tab = open_game("/?valley=18")
  tab.resize(390, 800)
  tab.click("Hints")
  expect tab.count(tags) == 2 and hidden_houses(tab, Valley(18)) == 0
}
