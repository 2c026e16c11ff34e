import /site/src/rules/design { Dam }
import /site/src/rules/gorge { dam_at, gorge_terrain }
import /site/src/rules/grid { cell_count }
import /site/src/rules/samples { line }
import /site/src/rules/span { Span }
import /site/src/rules/valley { Valley, last_valley }

// The size of the type in a window that's 320, 390 and 1440 pixels wide.
const ems = [43, 35, 20]

fn tags_in_gorge(houses: [Spot], design: Design) -> List<Tag> {
  place_tags([], design, Works(gorge_terrain(), houses, design), [], 20)
}

// The dam's north end is at (40, 46), whose center is 405 ticks across and 465 down.
test "a tag goes east of its dam, or west if houses are there, and is left out if it has no room" {
  design = Design { dam_a: dam_at(40, 40) }
  east = Area { left: 425, top: 450, width: 170, height: 30 }
  expect tags_in_gorge([], design) == [Tag { subject: :lake(:dam_a), area: east }]
  expect tags_in_gorge([Spot { x: 50, y: 46 }, Spot { x: 50, y: 50 }], design).map(tag => tag.area)
    == [Area { ..east, left: 215 }]
  expect tags_in_gorge(List.filled_by(cell_count, cell => Spot.of_cell(cell)), design) == []
}

test "two dams that hold one lake have one tag for its far outlet" {
  valley = Valley(1)
  dam = Dam { line: line(46, 33, 50, 56), height: 120 }
  design = Design { dam_a: dam, dam_b: dam }
  expect place_tags([], design, valley.build(design), [], 20).map(tag => tag.subject)
    == [:lake(:dam_a), :outlet, :lake(:dam_b)]
}

test "both hints have room for their tags in every valley, by day and by week" {
  set_time_limit(5m)
  valley = Valley(each(1..last_valley + 1))
  works = valley.build(Design {})
  for span in Span.all {
    hints = dam_parts.filter_map(part => valley.benchmark_for(span)?.design.line(part))
    for em in ems {
      expect place_tags(valley.settlements, Design {}, works, hints, em).size == hints.size
    }
  }
}
