import test_tabs { css, role }
import ./player {
  advice, build, card, color, draw, draw_lines, finish, in_high_lake, in_low_lake, map, open_game,
  phone, pixel, point, pull, set_clock, shows_water, total,
}
import ./rules/design { Dam, Design }
import ./rules/designs { dam_below_village, high_dam, low_dam, untuned_design }
import ./rules/grid { Spot }
import ./rules/samples { line }
import ./rules/valley { Valley }
import ./rules/wall { bank_to_bank }

with test_tabs

test "a lake fills while its dam is being drawn, and Escape takes it back" {
  set_time_limit(120s)
  tab = open_game()
  expect not shows_water(tab, in_high_lake)
  pull(tab, high_dam)
  expect shows_water(tab, in_high_lake)
  tab.press("escape")
  tab.pointer_up()
  expect not shows_water(tab, in_high_lake)
}

test "the map shows water just where the rules put it, and a ring on the outlet" {
  set_time_limit(120s)
  valley = Valley(1)
  works = valley.build(Design { dam_a: bank_to_bank(valley.terrain, low_dam) })
  lake = works.lake(:dam_a) else panic("this dam holds a lake")
  tab = open_game()
  draw(tab, low_dam)
  for x in 46..74 {
    spot = Spot { x, y: in_low_lake.y }
    if lake.covers(spot.cell()) { expect shows_water(tab, spot) }
    if valley.terrain.height(spot) > lake.level + 30 { expect color(tab, spot).a == 0 }
  }

  (x, y) = pixel(tab, Spot.of_cell(lake.outlet()))
  (frame, ring) = (tab.bounding_box(map), tab.bounding_box(css(".pin .ring")))
  expect (ring.x + ring.width / 2.0).is_near(frame.x + x, 1.0)
  expect (ring.y + ring.height / 2.0).is_near(frame.y + y, 1.0)
}

test "a second finger calls off the first one's drag" {
  set_time_limit(120s)
  tab = open_game()
  ((x1, y1), (x2, y2)) = (pixel(tab, high_dam.from), pixel(tab, high_dam.to))
  tab.finger_down(map, x1, y1)
  tab.finger_move(map, x2, y2)
  expect shows_water(tab, in_high_lake)
  tab.finger_down(map, 50.0, 50.0, finger: 2)
  tab.finger_up()
  tab.finger_up(finger: 2)
  expect not shows_water(tab, in_high_lake)
}

test "the advice leads from an empty map to a design that can run" {
  set_time_limit(120s)
  tab = open_game()
  expect advice(tab) == "Dam a high valley"
  draw(tab, high_dam)
  expect advice(tab) == "Now dam a second valley"
  draw(tab, line(48, 0, 52, 0))
  expect advice(tab) == "Dam B holds no water"
  draw(tab, low_dam)
  expect advice(tab) == "Join the lakes"
  draw(tab, line(70, 21, 60, 55))
  expect advice(tab) == "The tunnel misses the lake behind Dam B"
  draw(tab, line(60, 55, 60, 68))
  expect advice(tab) == "Ready to run"
}

test "a lake over the village fails the design, and its houses turn red" {
  set_time_limit(120s)
  tab = open_game()
  draw(tab, dam_below_village)
  expect advice(tab) == "This drowns 13 houses in Kelthwaite"
  (x, y) = pixel(tab, Spot { x: 100, y: 26 })
  wall = tab.color_at(map, x, y + 1.5)
  expect wall.r > 200 and wall.g < 60
}

test "the advice counts the houses that are drowned or built over, and names their places" {
  set_time_limit(120s)
  tab = open_game()
  build(tab, Design { dam_a: Dam { line: line(18, 28, 18, 48), height: 60 } })
  expect advice(tab) == "This drowns 57 houses in Ravenbridge and Kelthwaite"
  tab.click("Clear")
  build(tab, Design { dam_a: Dam { line: line(108, 85, 114, 85), height: 20 } })
  expect advice(tab) == "A wall runs through 2 houses in Mossgill"
}

test "the dams have to hold two lakes, at least 10 m apart in height" {
  set_time_limit(120s)
  tab = open_game()
  for (height, decimeters, title) in [
    (25, 95, "The lakes are nearly level"),
    (26, 105, "Join the lakes"),
  ] {
    design = Design {
      dam_a: Dam { line: line(64, 83, 44, 79), height },
      dam_b: Dam { line: line(53, 73, 67, 73), height: 59 },
    }

    works = Valley(1).build(design)
    (some(a), some(b)) = (works.lake(:dam_a), works.lake(:dam_b)) else panic("both hold lakes")
    build(tab, design)
    expect (a.level - b.level).abs() == decimeters and advice(tab) == title
    tab.click("Clear")
  }

  build(tab, Design { dam_a: Dam { line: line(48, 66, 58, 76), height: 50 } })
  build(tab, Design { dam_b: Dam { line: low_dam, height: 57 } })
  expect advice(tab) == "Both dams hold the same lake"
}

// Dam B's eight cells have 0, 11, 34.3, 57, 46, 26.5, 10.6 and 0.2 m of wall, so it costs 350 m ×
// (606 m² × $250 + $10,000). The tunnel runs 2,256 m and falls 155 m, at $40,000 a meter.
test "the cards give each part's size and price, and those add up" {
  set_time_limit(120s)
  tab = open_game()
  draw_lines(tab, untuned_design)
  expect card(tab, :dam_a)
    == "Dam A $48M 51 m tall, 283 m long Holds 6.6 million m³. Spills over its crest."
      + " The surveyor's dam here is 50 m tall."
  expect card(tab, :dam_b)
    == "Dam B $57M 57 m tall, 350 m long Holds 17.8 million m³. Spills over its crest."
      + " The surveyor's dam here is 50 m tall."
  expect card(tab, :tunnel)
    .ends_with("$97M 2.4 km long. Can move 6.6 million m³ between lakes 158 m apart in height.")
  expect tab.texts(css(".tag.lake")) == ["Dam A · 589 m", "Dam B · 431 m"]
  expect total(tab) == "$202M"
}

test "a wall that's too tall leaks round its end, and trimming it loses no water" {
  set_time_limit(120s)
  tab = open_game()
  draw(tab, low_dam)
  tab.type("Height of Dam A", "100")
  expect card(tab, :dam_a).contains("Holds 20.6 million m³. Spills round the wall's end.")
  tab.click("Trim 38 m of wasted wall")
  expect card(tab, :dam_a).contains("62 m tall, 350 m long Holds 20.6 million m³.")
  expect not card(tab, :dam_a).contains("Trim")
}

test "wall that holds the other dam's lake isn't trimmed as wasted" {
  set_time_limit(120s)
  tab = open_game()
  draw(tab, line(64, 21, 64, 1))
  tab.click("Draw Dam B")
  draw(tab, line(65, 27, 77, 11))
  tab.type("Height of Dam A", "120")
  tab.type("Height of Dam B", "97")
  expect tab.texts(css(".tag.lake")) == ["Dam A · 639 m", "Dam B · 642 m"]
  tab.click(css(".part-dam_a .link"))
  expect tab.texts(css(".tag.lake")) == ["Dam A · 639 m", "Dam B · 642 m"]
}

test "Undo takes back a drag, a run of height changes or a Clear, each as one step" {
  set_time_limit(120s)
  tab = open_game()
  expect tab.is_disabled("Undo") and tab.is_disabled("Clear")
  draw(tab, low_dam)
  for height in ["50", "40", "30"] { tab.type("Height of Dam A", height) }

  tab.click("Clear")
  expect total(tab) == "$0M"
  tab.click("Undo")
  expect tab.value("Height of Dam A") == "30"
  tab.press("ctrl+z")
  expect tab.value("Height of Dam A") == "57"
  tab.click("Undo")
  expect total(tab) == "$0M" and tab.is_disabled("Undo")
  tab.click("Redo")
  expect total(tab) == "$57M"
}

test "Undo goes back to a height that has won the day" {
  set_time_limit(120s)
  tab = open_game()
  draw_lines(tab, untuned_design)
  tab.type("Height of Dam B", "37")
  finish(tab, :day)
  tab.type("Height of Dam B", "20")
  tab.click("Undo")
  expect tab.value("Height of Dam B") == "37"
}

type Interlude = run_day | set_clock | trim | other_slider | drag

test "Undo and Redo stop at every design that was run, or changed other than by its slider" {
  set_time_limit(240s)
  tab = open_game()
  tab.set_frame_rate(2)
  draw_lines(tab, untuned_design)
  var stops: List<Text> = [total(tab)]
  for index, interlude in Interlude.all {
    for height in [70, 80 + index] { tab.type("Height of Dam B", "{height}") }

    stops.push(total(tab))
    match interlude {
      :run_day => tab.click("Run the day")
      :set_clock => set_clock(tab, :day, 600)
      :trim => tab.click(css(".part-dam_b .link"))
      :other_slider => tab.type("Height of Dam A", "40")
      :drag => draw(tab, line(70, 24, 70, 19))
    }

    if total(tab) != stops[stops.size - 1] { stops.push(total(tab)) }
  }

  expect stops.size == 9
  for stop in stops.reversed()[1..] {
    tab.click("Undo")
    expect total(tab) == stop
  }

  for stop in stops[1..] {
    tab.click("Redo")
    expect total(tab) == stop
  }
}

test "a chosen card's part is redrawn, and Undo in the middle of a drag ends that drag" {
  set_time_limit(120s)
  tab = open_game()
  draw(tab, low_dam)
  tab.click("Draw Dam A")
  draw(tab, high_dam)
  expect total(tab) == "$48M"
  pull(tab, dam_below_village)
  tab.press("ctrl+z")
  tab.pointer_up()
  expect total(tab) == "$57M"
}

test "a newcomer is shown two sites, and each hint goes when it's taken" {
  set_time_limit(120s)
  tab = open_game()
  expect tab.count(css(".hint")) == 2
  draw(tab, low_dam)
  expect tab.count(css(".hint")) == 1
  tab.click("Hints")
  expect tab.count(css(".hint")) == 0
  tab.click("Help")
  expect tab.count(role(:dialog)) == 1
  tab.click("Back to the map")
  expect tab.count(role(:dialog)) == 0
}

test "a dam can be drawn with the keys alone" {
  set_time_limit(120s)
  tab = open_game()
  tab.focus(map)

  // The cursor starts at (72, 48), and this dam runs from (64, 64) to (57, 64).
  for key in ["shift+left", "shift+down", "shift+down", "enter", "shift+left", "right", "enter"] {
    tab.press(key)
  }

  expect total(tab) == "$57M" and not tab.is_disabled("Undo")
}

test "a tunnel can start in the water beside a dam's end, and isn't scolded on its way" {
  set_time_limit(120s)
  tab = open_game()
  draw(tab, high_dam)
  draw(tab, low_dam)
  pull(tab, line(69, 25, 64, 50))
  expect advice(tab) == "Keep going"
  point(tab, in_low_lake)
  tab.pointer_up()
  expect advice(tab) == "Ready to run"
}

test "the page fits a phone" {
  set_time_limit(120s)
  tab = open_game(window: phone)
  draw_lines(tab, untuned_design)
  expect advice(tab) == "Ready to run" and not tab.overflows_horizontally(css("html"))
}

test "a phone shows the price and the budget with the whole map, during a drag and after it" {
  set_time_limit(120s)
  tab = open_game("/?valley=4")
  expect not tab.is_visible(css(".tally"))
  tab.resize(390, 800)
  expect tab.texts(css(".tally span")) == ["Your design $0M", "Budget $154M"]
  frame = tab.bounding_box(map)
  expect frame.width == 374.0 and frame.height.is_near(374.0 / 1.5, 0.1)

  pull(tab, line(80, 46, 83, 66))
  for is_let_go in [false, true] {
    if is_let_go { tab.pointer_up() }
    expect tab.texts(css(".tally.over span")) == ["Your design $388M", "Budget $154M"]
    expect tab.bounding_box(css("html")).y == 0.0 and tab.bounding_box(map) == frame
    expect not tab.bounding_box(css(".tally")).overlaps(frame)
    for box in tab.bounding_boxes(css(".tally span, #works")) {
      expect box.x >= 0.0 and box.x + box.width <= 390.0
      expect box.y >= 0.0 and box.y + box.height <= 800.0
    }

    expect not tab.overflows_horizontally(css("html"))
  }
}

test "a saddle far from the dam is pointed out" {
  set_time_limit(120s)
  tab = open_game()
  draw(tab, line(46, 33, 50, 56))
  expect card(tab, :dam_a).contains("Spills over a saddle 3.9 km away.")
  (x, _) = pixel(tab, Spot { x: 124, y: 29 })
  saddle_x = tab.bounding_box(map).x + x
  expect tab.bounding_boxes(css(".pin .ring")).any(ring => ring.x < saddle_x < ring.x + ring.width)
  expect tab.count(css(".ring.pond")) == 1
  expect tab.is_visible("Spills here") and tab.is_disabled("Run the day")
}

test "random presses don't break a finished design's page" {
  set_time_limit(120s)
  tab = open_game()
  tab.set_frame_rate(2)
  draw_lines(tab, untuned_design)
  tab.run_random_steps(25)
}

test "the brief gives the town's targets, and the key gives the height under the pointer" {
  set_time_limit(120s)
  tab = open_game()
  expect tab.has_text(css(".brief"), "needs 170 MW")
  expect tab.has_text(css(".brief"), "$219M budget")
    and tab.has_text(css(".brief"), "surveyor's $175M")
  point(tab, low_dam.from)
  expect tab.texts(css(".ground")) == ["Ground 439 m"]
}
