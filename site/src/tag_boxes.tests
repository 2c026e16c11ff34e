// Where the map's tags are on the screen, going by the boxes that the browser lays out.
import test_tabs { BoundingBox, BrowserTab, css }
import ./layout/room { Area, map_width }
import ./layout/sizes { key_area, ring_area, scale_area }
import ./player { desktop, draw, draw_lines, map, open_game, phone }
import ./rules/design { Design, Line, dam_parts }
import ./rules/designs { dams_at_edges, high_dam, untuned_design }
import ./rules/grid { Spot, columns }
import ./rules/samples { line }
import ./rules/spill { spill_of }
import ./rules/valley { Valley }
import ./rules/wall { bank_to_bank }

with test_tabs

const tags = css(".tag")

// The part of the window that's within this many pixels of a cell's center.
fn around(frame: BoundingBox, spot: Spot, reach: F64) -> BoundingBox {
  cell = frame.width / F64(columns)
  (x, y) = (frame.x + (F64(spot.x) + 0.5) * cell, frame.y + (F64(spot.y) + 0.5) * cell)
  BoundingBox { x: x - reach, y: y - reach, width: 2.0 * reach, height: 2.0 * reach }
}

// A house's roof and outline reach 0.7 of a cell from its center.
fn hidden_houses(tab: BrowserTab, valley: Valley) -> Int {
  (frame, boxes) = (tab.bounding_box(map), tab.bounding_boxes(tags))
  reach = 0.7 * frame.width / F64(columns)
  valley.settlements
    .flat_map(place => place.houses)
    .count(house => boxes.any(box => box.overlaps(around(frame, house, reach))))
}

test "no tag hides a house of Kelthwaite on a phone, as the valley opens or once it's dammed" {
  set_time_limit(120s)
  valley = Valley(1)
  tab = open_game("/?valley=1&run=week", window: phone)
  for span in ["Week", "Day"] {
    tab.click(span)
    expect tab.texts(tags) == ["Try a dam here", "Try a dam here"]
    expect hidden_houses(tab, valley) == 0
  }

  draw_lines(tab, untuned_design)
  expect tab.texts(tags) == ["Dam A · 589 m", "Dam B · 431 m"] and hidden_houses(tab, valley) == 0
}

test "no hint's tag hides a house of Alderthwaite on a phone" {
  set_time_limit(120s)
  tab = open_game("/?valley=18", window: phone)
  tab.click("Hints")
  expect tab.count(tags) == 2 and hidden_houses(tab, Valley(18)) == 0
}

fn ends(path: Line) -> List<Spot> { [path.from, path.to] }

// Draws the first dam, and gives the spots that each of its tags may be beside.
fn draw_dam(tab: BrowserTab, valley: Valley, dam: Line) -> List<List<Spot>> {
  draw(tab, dam)
  works = valley.build(Design { dam_a: bank_to_bank(valley.terrain, dam) })
  lake = works.lake(:dam_a) else panic("this dam holds a lake")
  var things: List<List<Spot>> = [ends(dam)]
  if spill_of(works, :dam_a) is some(:saddle(500..) | :off_map(500..)) {
    things.push([Spot.of_cell(lake.outlet())])
  }

  things
}

// There has to be a tag for each of these things, in this order, within two lines of one of its
// spots.
fn expect_clear_tags(tab: BrowserTab, valley: Valley, things: [List<Spot>]) {
  for (width, height) in [(320, 568), (390, 800), (700, 800), (1440, 900)] {
    tab.resize(width, height)
    (frame, boxes) = (tab.bounding_box(map), tab.bounding_boxes(tags))
    others = tab.bounding_boxes(css(".key, .scale, .ring"))
    expect boxes.size == things.size and hidden_houses(tab, valley) == 0
    expect not tab.overflows_horizontally(tags)
    for index, box in boxes {
      expect box.x >= frame.x and box.x + box.width <= frame.x + frame.width
      expect box.y >= frame.y and box.y + box.height <= frame.y + frame.height
      expect box.height >= 13.0 and not (boxes[..index] + others).any(other => other.overlaps(box))
      expect things[index].any(spot => box.overlaps(around(frame, spot, 2.0 * box.height)))
    }
  }
}

test "the tags of hints and dams are clear and beside them, in a window of any size" {
  set_time_limit(240s)
  valley = Valley(each(1, 18, 19, 642))
  tab = open_game("/?valley={valley.number}")
  if valley.number != 1 { tab.click("Hints") }
  lines = dam_parts.filter_map(part => valley.benchmark.design.line(part))
  expect_clear_tags(tab, valley, lines.map(ends))
  expect_clear_tags(tab, valley, [ends(lines[1])] + draw_dam(tab, valley, lines[0]))
}

test "so are the tags of dams and outlets at the map's edges, beside its key and among houses" {
  set_time_limit(240s)
  valley = Valley(1)
  tab = open_game()
  tab.click("Hints")
  awkward = [
    line(17, 95, 0, 95), line(114, 95, 134, 95), line(100, 30, 57, 64), line(46, 33, 50, 56),
  ]
  for dam in awkward + dams_at_edges.map(((path, _)) => path) {
    expect_clear_tags(tab, valley, draw_dam(tab, valley, dam))
    tab.click("Clear")
  }
}

fn is_within(tab: BrowserTab, target: Str, area: Area) -> Bool {
  (frame, box) = (tab.bounding_box(map), tab.bounding_box(target))
  tick = frame.width / F64(map_width)
  (left, top) = ((box.x - frame.x) / tick, (box.y - frame.y) / tick)
  F64(area.left) <= left
    and F64(area.top) <= top
    and left + box.width / tick <= F64(area.left + area.width)
    and top + box.height / tick <= F64(area.top + area.height)
}

test "the style sheet keeps the key, the scale and a ring within the room that tags leave them" {
  set_time_limit(120s)
  tab = open_game()
  draw(tab, high_dam)
  for ((width, height), em) in [((320, 568), 43), (phone, 35), (desktop, 20)] {
    tab.resize(width, height)
    expect is_within(tab, css(".key"), key_area(em))
    expect is_within(tab, css(".scale"), scale_area(em))
    expect is_within(tab, css(".pin .ring"), ring_area(Spot { x: 68, y: 26 }, em))
  }
}
