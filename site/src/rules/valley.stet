// A numbered puzzle: a map, the people who live on it, and the design to beat.
import random
import ./day { Megawatts, Plant }
import ./design { Design, Part }
import ./grid { Spot }
import ./run { run_days }
import ./settlement { Settlement, pick_names, settle, town_site, valley_name }
import ./span { Span }
import ./survey { Site, find_sites, propose, sparing }
import ./terrain { Terrain }
import ./wall { Millions }
import ./weather { Weather }
import ./weeks { surveyed_week }
import ./works { Works }

pub const last_valley = 999
const smallest_peak = 100

pub type Number = Int where 1 <= it <= last_valley

// The surveyor's design, its price, and the peak demand that's set by it.
pub data Benchmark { design: Design, cost: Millions, peak: Megawatts }

// The first of the settlements is the town. The benchmark is the day's, and the week has its peak.
pub data Valley {
  number: Number,
  name: Text,
  terrain: Terrain,
  settlements: List<Settlement>,
  benchmark: Benchmark,
}

// Mountains that defeat the surveyor are thrown away, so every valley can be won.
pub fn Valley.new(number: Number) -> Valley {
  var seed = u64(number)
  loop {
    if try_valley(number, seed) is some(valley) { return valley }
    seed += last_valley
  }
}

fn try_valley(number: Number, seed: u64) -> Valley? {
  terrain = Terrain(seed)
  sites = find_sites(terrain)

  // The villages stand in the two best basins, so the obvious design drowns them.
  obvious = Works(terrain, [], try propose(terrain, sites).first())
  var rng = random.new(seed)
  names = pick_names(edit rng, 3)
  settlements: List<Settlement> = [
    settle(edit rng, terrain, :town, names[0], town_site(terrain)),
    settle(edit rng, terrain, :village, names[1], try shallows(obvious, :dam_b)),
    settle(edit rng, terrain, :hamlet, names[2], try shallows(obvious, :dam_a)),
  ]
  if not are_apart(settlements) { return none }

  benchmark = try find_benchmark(terrain, sites, settlements.flat_map(place => place.houses))
  Valley { number, name: valley_name(number), terrain, settlements, benchmark }
}

fn shallows(works: Works, part: Part) -> Spot? {
  lake = try works.lake(part)
  spots = lake.bed[lake.bed.size * 2 / 3..].map(bed => Spot.of_cell(bed.cell))
  spots.first_where(spot => spot.cells_from_edge() >= 8)
}

fn are_apart(places: [Settlement]) -> Bool {
  places.all(a => places.all(b => a == b or a.center.meters_to(b.center) >= 800))
}

fn find_benchmark(terrain: Terrain, sites: [Site], houses: [Spot]) -> Benchmark? {
  for design in propose(terrain, sparing(sites, houses)) {
    works = Works(terrain, houses, design)
    :ready(scheme) = works.verdict() else continue

    // The town asks for a tenth less than this design can carry, which leaves room to beat it.
    most = try largest_peak(scheme.plant)
    return Benchmark { design, cost: works.cost(), peak: most * 9 / 100 * 10 }
  }

  none
}

fn largest_peak(plant: Plant) -> Megawatts? {
  if not plant.run(smallest_peak).is_won() { return none }
  var peak = smallest_peak
  for step in [640, 320, 160, 80, 40, 20, 10] {
    if plant.run(peak + step).is_won() { peak += step }
  }

  peak
}

pub fn Valley.town(self) -> read Settlement { @settlements[0] }

pub fn Valley.build(self, design: Design) -> Works {
  // Nobody's house is left out when the works are judged.
  claim every place in @settlements {
    every house in place.houses { result.houses.has(house) }
  }

  Works(@terrain, @settlements.flat_map(place => place.houses), design)
}

// It's none for a week that the surveyor gave up on.
pub fn Valley.benchmark_for(self, span: Span) -> Benchmark? {
  if span == :day { return @benchmark }
  (design, cost) = try surveyed_week(@number)
  Benchmark { ..@benchmark, design, cost }
}

// The budget is a quarter more than the surveyor's price.
pub fn Benchmark.budget(self) -> Millions { (@cost * 5).ceil_div(4) }

// When the lights would first go out in the usual wind. Only a design that has no such blackout
// earns stars, whatever wind it was watched in.
pub fn Valley.usual_blackout(self, span: Span, plant: Plant) -> Int? {
  run_days(plant, @benchmark.peak, Weather.usual(@number).winds(span)).first_blackout()
}

// What a design earns at this price, if the lights never go out.
pub fn Valley.stars_for(self, span: Span, cost: Millions) -> Int {
  benchmark = @benchmark_for(span) else return 3
  if cost < benchmark.cost { 3 } else if cost <= benchmark.budget() { 2 } else { 1 }
}
