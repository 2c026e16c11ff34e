import ./gorge { dam_at, gorge_terrain }
import ./samples { line }

fn dragged(design: Design, selected: Part, path: Line) -> Design {
  var stroke = grab(design, path.from, 100) else Stroke(selected, path.from)
  stroke.pointer = path.to
  stroke.applied(gorge_terrain(), design)
}

test "a drag on open ground draws the selected part afresh" {
  tuned = Design { dam_a: dam_at(10, 25) }
  expect dragged(tuned, :dam_a, line(30, 46, 30, 50)) == Design { dam_a: dam_at(30, 40) }
  expect dragged(tuned, :tunnel, line(1, 2, 3, 4)) == Design { ..tuned, tunnel: line(1, 2, 3, 4) }
}

test "a slip of the hand changes nothing" {
  design = Design { dam_a: dam_at(10, 25) }
  expect dragged(design, :dam_a, line(30, 46, 31, 47)) == design
}

test "a click changes nothing" (design: Design, selected: Part, spot: Spot) {
  stroke = grab(design, spot, 2000) else Stroke(selected, spot)
  expect stroke.applied(gorge_terrain(), design) == design
}

test "an end moves as far as the pointer does, whatever is selected" {
  design = Design { tunnel: line(10, 10, 20, 20) }
  expect dragged(design, :dam_a, line(21, 21, 31, 21)) == Design { tunnel: line(10, 10, 30, 20) }
}

test "a dam grows with its banks, unless its height was chosen" {
  (lopsided, pull) = (line(10, 45, 10, 49), line(10, 49, 10, 52))
  fitted = Design { dam_b: Dam { line: lopsided, height: 20 } }
  chosen = Design { dam_b: Dam { line: lopsided, height: 33 } }
  expect dragged(fitted, :dam_a, pull).dam_b?.height == 60
  expect dragged(chosen, :dam_a, pull).dam_b?.height == 33
}
