// The town and the villages.
import random { Rng }
import ./grid { Spot, cell_count }
import ./terrain { Terrain }

const name_starts = [
  "Alder", "Birk", "Corrie", "Dun", "Eller", "Fern", "Garth", "Hazel", "Kel", "Lang", "Moss",
  "Raven", "Stain", "Thorn", "Ulls", "Wether",
]

// Nobody builds in a stream that drains this many cells.
const brook = 150

pub table Kind | house_count: Int | radius: Int | ending: Str {
  town         | 44               | 6           | "bridge"
  village      | 13               | 3           | "thwaite"
  hamlet       | 5                | 2           | "gill"
}

pub data Settlement { kind: Kind, name: Text, center: Spot, houses: List<Spot> }

// The first halves of some place names, all different.
pub fn pick_names(edit rng: Rng, count: Size) -> List<Text> {
  rng.sample(name_starts, count).map(start => "{start}")
}

pub fn valley_name(number: Int) -> Text {
  ending = ["dale", " Glen", " Fells", "moor", " Vale"][(number - 1) % 5]
  "{name_starts[number % name_starts.size]}{ending}"
}

// People build near the center and on the level, though not tidily.
pub fn settle(edit rng: Rng, terrain: Terrain, kind: Kind, name: Str, center: Spot) -> Settlement {
  var plots = List<(Int, Spot)>()
  for dy in -kind.radius..=kind.radius {
    for dx in -kind.radius..=kind.radius {
      plot = center.moved(dx, dy)
      if plot.cells_from_edge() == 0 or terrain.drainage.catchment[plot.cell()] >= brook {
        continue
      }

      climb = (terrain.height(plot) - terrain.height(center)).abs()
      plots.push((center.meters_to(plot) + climb / 2 + rng.below(260), plot))
    }
  }

  plots.sort_by(((drawback, _)) => drawback)
  plots.truncate(kind.house_count)
  Settlement { kind, name: "{name}{kind.ending}", center, houses: plots.map(((_, plot)) => plot) }
}

// The town is on the widest piece of low ground that's well inside the map.
pub fn town_site(terrain: Terrain) -> Spot {
  inland = List
    .filled_by(cell_count, cell => Spot.of_cell(cell))
    .filter(spot => spot.cells_from_edge() >= 12)
  around = [(4, 0), (-4, 0), (0, 4), (0, -4)]
  inland.min_by(spot => around.sum(((dx, dy)) => terrain.height(spot.moved(dx, dy))))
    else panic("the map has an inside")
}
