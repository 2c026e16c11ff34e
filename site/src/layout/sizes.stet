// How much of the map each kind of label takes up. The browser lays them out by views/labels.css,
// so each size here names the rules that it has to follow. `em` is the size of the type, in ticks.
import /site/src/rules/grid { Spot, cell_meters }
import /site/src/rules/settlement { Settlement }
import ./room { Area, map_height, map_width, ticks_per_cell }

// A length as a multiple of the type's size, as the style sheet gives it.
pub type Ems = Decimal(2)

// .labels has this line-height, and a tag is one line.
const line_height: Ems = 1.5

// .ring is 1em across, and the rest is for its white rim.
const ring_reach: Ems = 0.75

// .key is a line with 0.1em of padding, 0.6em from the corner. Its words decide its width.
const key_height: Ems = 2.4
const key_width: Ems = 18.0

// .scale is a line over a kilometer's rule, 0.8em from the bottom and 1em from the right.
const scale_height: Ems = 3.0
const scale_inset: Ems = 1.0
const scale_length = 1000 / cell_meters * ticks_per_cell

// .place is about a line tall, and hangs below its spot. Its letters' width is an average.
const name_drop: Ems = 0.5
const name_padding: Ems = 0.5
const letter_width: Ems = 0.5

// This rounds down.
pub fn ticks(length: Ems, em: Int) -> Int { length.units * em / 100 }

// This rounds up, so that a tag's words fit in it.
pub fn tag_height(em: Int) -> Int { (line_height.units * em).ceil_div(100) }

pub fn ring_area(outlet: Spot, em: Int) -> Area { Area.around(outlet, ticks(ring_reach, em)) }

pub fn key_area(em: Int) -> Area {
  height = ticks(key_height, em)
  Area { left: 0, top: map_height - height, width: ticks(key_width, em), height }
}

pub fn scale_area(em: Int) -> Area {
  (width, height) = (scale_length + ticks(scale_inset, em), ticks(scale_height, em))
  Area { left: map_width - width, top: map_height - height, width, height }
}

pub fn name_area(place: Settlement, em: Int) -> Area {
  anchor = Area.around(name_spot(place), 0)
  width = ticks(name_padding * 2 + letter_width * place.name.size, em)
  Area {
    left: anchor.left - width / 2,
    top: anchor.top + ticks(name_drop, em),
    width,
    height: ticks(line_height, em),
  }
}

// A place's name hangs just south of this.
pub fn name_spot(place: Settlement) -> Spot {
  Spot { x: place.center.x, y: place.houses.map(house => house.y).max() else place.center.y }
}
