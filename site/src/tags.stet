// Which tags the map has, and where each goes. `em` is the size of the map's type, in ticks.
import ./rules/design { Design, Line, Part, dam_parts }
import ./rules/grid { Spot }
import ./rules/room { Area, find_room, map_height, map_width, ticks_per_cell }
import ./rules/settlement { Settlement }
import ./rules/spill { spill_of }
import ./rules/works { Works }

pub type Subject = hint | lake(Part) | outlet

pub data Tag { subject: Subject, area: Area }

// A house's roof and outline reach this far from the center of its cell.
const house_reach = 8

// A tag has a fixed width, which fits its longest words.
table width_of(subject: Subject, em: Int) -> Int {
  :hint    | _ => em * 17 / 2
  :lake(_) | _ => em * 17 / 2
  :outlet  | _ => em * 13 / 2
}

// A tag goes further off if it has no clear place close by, and is left out if it has none there.
pub fn place_tags(
  places: [Settlement],
  design: Design,
  works: Works,
  hints: [Line],
  em: Int,
) -> List<Tag> {
  claim every tag in result { tag.area.is_on_map() }
  claim every tag in result {
    every house in works.houses { not tag.area.overlaps(Area.around(house, house_reach)) }
  }

  claim every later in 0..result.size {
    every earlier in 0..later { not result[later].area.overlaps(result[earlier].area) }
  }

  houses = works.houses.map(house => Area.around(house, house_reach))
  rings = works.lakes.map(lake => Area.around(Spot.of_cell(lake.outlet()), em * 3 / 4))
  lines = hints + dam_parts.filter_map(part => design.line(part))
  ends = lines.flat_map(ends_of).map(spot => Area.around(spot, ticks_per_cell))
  var taken = houses + rings + ends + key_and_scale(em)

  // Covering these is allowed, since a long wall or a name could otherwise leave a tag no room.
  busy = lines.flat_map(line => line.spots()).map(spot => Area.around(spot, ticks_per_cell))
    + places.map(place => name_of(place, em))

  var tags = List<Tag>()
  for (subject, spots) in subjects(design, works, hints) {
    invariant every tag in tags { taken.has(tag.area) }

    (width, height) = (width_of(subject, em), (3 * em).ceil_div(2))
    area = find_room(spots, width, height, em, taken, busy)
      else find_room(spots, width, height, em * 5 / 2, taken, busy)
      else continue
    taken.push(area)
    tags.push(Tag { subject, area })
  }

  tags
}

// What needs a tag, and the spots that the tag may be beside.
fn subjects(design: Design, works: Works, hints: [Line]) -> List<(Subject, List<Spot>)> {
  var found = hints.map(line => (Subject.hint, ends_of(line)))
  for part in dam_parts {
    lake = works.lake(part) else continue
    line = design.line(part) else continue
    found.push((:lake(part), ends_of(line)))

    // An outlet that's far from its dam is easy to overlook. Two dams may share one.
    if spill_of(works, part) is some(:saddle(meters) | :off_map(meters)) and meters >= 500 {
      outlet: (Subject, List<Spot>) = (:outlet, [Spot.of_cell(lake.outlet())])
      if not found.has(outlet) { found.push(outlet) }
    }
  }

  found
}

// The east end comes first.
fn ends_of(line: Line) -> List<Spot> { [line.from, line.to].sorted_by(spot => -spot.x) }

// These two follow views/labels.css.
fn key_and_scale(em: Int) -> List<Area> {
  (key_height, scale_width) = (em * 12 / 5, 20 * ticks_per_cell + em)
  [
    Area { left: 0, top: map_height - key_height, width: 18 * em, height: key_height },
    Area {
      left: map_width - scale_width,
      top: map_height - 3 * em,
      width: scale_width,
      height: 3 * em,
    },
  ]
}

fn name_of(place: Settlement, em: Int) -> Area {
  anchor = Area.around(name_spot(place), 0)
  width = em + place.name.size * em / 2
  Area { left: anchor.left - width / 2, top: anchor.top + em / 2, width, height: em * 3 / 2 }
}

// A place's name hangs just south of this.
pub fn name_spot(place: Settlement) -> Spot {
  Spot { x: place.center.x, y: place.houses.map(house => house.y).max() else place.center.y }
}
