// Which tags the map has, and where each goes. `em` is the size of the map's type, in ticks.
import /site/src/rules/design { Design, Line, Part, dam_parts }
import /site/src/rules/grid { Spot }
import /site/src/rules/settlement { Settlement }
import /site/src/rules/spill { spill_of }
import /site/src/rules/works { Works }
import ./emphasis { emphasis_of }
import ./room { Area, find_room, ticks_per_cell }
import ./sizes { Ems, key_area, name_area, ring_area, scale_area, tag_height, ticks }

pub type Subject = hint | lake(Part) | outlet

pub data Tag { subject: Subject, area: Area }

// A house's roof and outline reach this far from the center of its cell.
const house_reach = 8

// A tag has a fixed width, which fits its longest words.
table width_of(subject: Subject) -> Ems {
  :hint or :lake(_) => 8.5
  :outlet           => 6.5
}

// A tag goes further off if it has no clear place close by, and is left out if it has none there.
const close_gap: Ems = 1.0
const far_gap: Ems = 2.5

pub fn place_tags(
  places: [Settlement],
  design: Design,
  works: Works,
  hints: [Line],
  em: Int,
) -> List<Tag> {
  claim every tag in result { tag.area.is_on_map() }
  claim every tag in result {
    every house in works.houses { not tag.area.overlaps(Area.around(house, house_reach)) }
  }

  claim every later in 0..result.size {
    every earlier in 0..later { not result[later].area.overlaps(result[earlier].area) }
  }

  houses = works.houses.map(house => Area.around(house, house_reach))
  rings = works.lakes.map(lake => ring_area(Spot.of_cell(lake.outlet()), em))
  lines = hints + dam_parts.filter_map(part => design.line(part))
  ends = lines.flat_map(ends_of).map(spot => Area.around(spot, ticks_per_cell))
  var taken = houses + rings + ends + [key_area(em), scale_area(em)]

  // Covering these is allowed, since a long wall or a name could otherwise leave a tag no room.
  busy = lines.flat_map(line => line.spots()).map(spot => Area.around(spot, ticks_per_cell))
    + places.map(place => name_area(place, em))

  var tags = List<Tag>()
  for (subject, spots) in subjects(design, works, hints) {
    invariant every tag in tags { taken.has(tag.area) }

    (width, height) = (ticks(width_of(subject), em), tag_height(em))
    area = find_room(spots, width, height, ticks(close_gap, em), taken, busy)
      else find_room(spots, width, height, ticks(far_gap, em), taken, busy)
      else continue
    taken.push(area)
    tags.push(Tag { subject, area })
  }

  tags
}

// What needs a tag, and the spots that the tag may be beside.
fn subjects(design: Design, works: Works, hints: [Line]) -> List<(Subject, List<Spot>)> {
  var found = hints.map(line => (Subject.hint, ends_of(line)))
  for part in dam_parts {
    lake = works.lake(part) else continue
    line = design.line(part) else continue
    found.push((:lake(part), ends_of(line)))

    // Two dams may share an outlet.
    if emphasis_of(spill_of(works, part)) == :pulse_and_tag {
      outlet: (Subject, List<Spot>) = (:outlet, [Spot.of_cell(lake.outlet())])
      if not found.has(outlet) { found.push(outlet) }
    }
  }

  found
}

// The east end comes first.
fn ends_of(line: Line) -> List<Spot> { [line.from, line.to].sorted_by(spot => -spot.x) }
