// A dam as it stands on the ground, and its price.
import ./design { Dam, DamHeight, Line, lowest_dam, tallest_dam }
import ./grid { Spot }
import ./surface { Cell, Height, Surface, meter }
import ./terrain { Terrain }

// Prices are whole millions of dollars, rounded up.
pub type Millions = Int

const dollars_per_meter_of_footing = 10_000
const dollars_per_cubic_meter = 250

// `spots` are those of the line where the ground is lower than the crest.
pub data Wall { spots: List<Spot>, crest: Height, cost: Millions }

pub fn Wall.new(terrain: Terrain, dam: Dam) -> Wall {
  line = dam.line.spots()
  crest = foot_of(terrain, dam.line) + dam.height * meter
  spots = line.filter(spot => terrain.height(spot) < crest)
  concrete = spots.sum(spot => dollars_per_meter(crest - terrain.height(spot))) / line.size
  dollars = (concrete + dollars_per_meter_of_footing) * dam.line.meters()
  Wall { spots, crest, cost: dollars.ceil_div(1_000_000) }
}

// A wall is 10 m thick at the top, and 0.8 m thicker for each meter down.
fn dollars_per_meter(height: Height) -> Int {
  dollars_per_cubic_meter * height * (100 * meter + 4 * height) / (10 * meter * meter)
}

pub spec fn Wall.stands_on(self, cell: Cell) -> Bool {
  any spot in @spots { spot.cell() == cell }
}

pub fn Wall.raise(self, edit surface: Surface) {
  claim surface.columns == old surface.columns and surface.heights.size == old surface.heights.size
  claim every cell, before in old surface.heights {
    surface.heights[cell] == if @stands_on(cell) { max(before, @crest) } else { before }
  }

  for spot in @spots {
    surface.heights[spot.cell()] = max(surface.heights[spot.cell()], @crest)
  }
}

fn foot_of(terrain: Terrain, line: Line) -> Height {
  line.spots().map(spot => terrain.height(spot)).min() else panic("a line has two ends")
}

// The least height at which a dam on this line reaches a level, within the limits on dams.
pub fn height_to_reach(terrain: Terrain, line: Line, level: Height) -> DamHeight {
  (level - foot_of(terrain, line)).ceil_div(meter).clamp(lowest_dam, tallest_dam)
}

// A new dam is as tall as its lower bank, since water would run round anything taller.
pub fn bank_to_bank(terrain: Terrain, line: Line) -> Dam {
  bank = min(terrain.height(line.from), terrain.height(line.to))
  Dam { line, height: height_to_reach(terrain, line, bank) }
}
