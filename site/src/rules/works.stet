// Builds a design on the map, fills its lakes, and decides whether it can run.
import ./day { Plant, least_drop }
import ./design { Design, Line, Part, dam_parts }
import ./grid { Spot }
import ./lake {
  Lake, has_true_sills, holds_water, is_brimful, is_held, is_highest, is_in_sill_order,
  is_same_lake, is_unique, is_whole, pour,
}
import ./reservoir { Reservoir }
import ./surface { Cell, Height, Surface, meter }
import ./terrain { Terrain }
import ./wall { Millions, Wall }

part proofs/works

const dollars_per_meter_of_tunnel = 40_000

// `lake` is the position among the works' lakes of the main one that this dam holds back.
pub data BuiltDam { part: Part, wall: Wall, lake: Int? }

pub data Tunnel { line: Line, meters: Int, cost: Millions }

// One end of a tunnel, with its dam's lake as it's poured from there.
pub data Intake { part: Part, mouth: Spot, lake: Lake }

// A design that can run.
pub data Scheme { plant: Plant, upper: Intake, lower: Intake }

pub type Verdict =
  | floods_houses
  | buries_houses
  | missing(Part)
  | holds_nothing(Part)
  | one_lake
  | tunnel_misses(Part)
  | too_level
  | ready(Scheme)

// `surface` is the ground with the walls on it, and `lakes` includes any side ponds.
pub type Works {
  pub readonly surface: Surface,
  pub readonly dams: List<BuiltDam>,
  pub readonly lakes: List<Lake>,
  pub readonly tunnel: Tunnel?,
  pub readonly houses: List<Spot>,
}
  claim every lake in @lakes { is_whole(@surface, lake) }
  claim are_among(@dams, @lakes)
  // No lake is overlooked: wherever water could stand, it's in one of these.
  claim every cell in 0..@surface.heights.size { is_accounted_for(@surface, @lakes, cell) }
  claim if @tunnel is some(tunnel) { follows_tunnel(@surface, @lakes, @dams, tunnel.line) }

pub fn Works.new(terrain: Terrain, houses: [Spot], design: Design) -> Works {
  claim result.houses == houses and result.tunnel?.line == design.tunnel

  // The lakes are filled on the valley's own ground, with each wall on it and nothing else.
  claim every cell, ground in terrain.ground.heights {
    is_top(result.surface, result.dams.map(dam => dam.wall), cell, ground)
  }

  claim result.dams.map(dam => dam.wall)
    == dam_parts.filter_map(part => Wall(terrain, try design.dam(part)))

  walls = dam_parts.filter_map(part => (part, Wall(terrain, try design.dam(part))))
  var surface = terrain.ground
  for (_, wall) in walls { wall.raise(edit surface) }

  blocked = blocked_cells(terrain, surface)
  lakes = fill(surface, blocked)
  prove every pool: Lake {
    every bed in pool.bed {
      if is_held(surface, pool) { is_under(lakes, bed.cell) }
    }
  } by {
    is_found(terrain, surface, lakes, pool, bed.cell)
  }

  var dams = walls.map(((part, wall)) => BuiltDam {
    part,
    wall,
    lake: main_lake(terrain, wall, blocked, lakes),
  })

  share_out(surface, lakes, edit dams)
  if design.tunnel is some(line) { follow_tunnel(surface, lakes, edit dams, line) }
  Works { surface, dams, lakes, tunnel: design.tunnel.map(line => bore(terrain, line)), houses }
}

// The surface at a cell is the highest of its ground and the crests of the walls that stand on it.
spec fn is_top(surface: Surface, walls: [Wall], cell: Cell, ground: Height) -> Bool {
  top = surface.heights.get(cell) else return false
  top >= ground
    and (every wall in walls { not wall.stands_on(cell) or top >= wall.crest })
    and (top == ground or any wall in walls { wall.stands_on(cell) and top == wall.crest })
}

fn is_under(lakes: [Lake], cell: Cell) -> Bool { lakes.any(lake => lake.covers(cell)) }

spec fn is_accounted_for(surface: Surface, lakes: [Lake], cell: Cell) -> Bool {
  is_under(lakes, cell) or not holds_water(surface, cell)
}

// The cells whose streams now run into a wall. Every lake has at least one of them.
fn blocked_cells(terrain: Terrain, surface: Surface) -> List<Cell> {
  claim every cell, below in terrain.drainage.downstream {
    if surface.has(cell) and surface.has(below) and surface.heights[below] > surface.heights[cell] {
      result.has(cell)
    }
  }

  var blocked = List<Cell>()
  for cell, below in terrain.drainage.downstream {
    if surface.heights[below] > surface.heights[cell] { blocked.push(cell) }
  }

  blocked
}

fn fill(surface: Surface, sources: [Cell]) -> List<Lake> {
  claim every lake in result { is_whole(surface, lake) }
  claim every source in sources { is_accounted_for(surface, result, source) }

  var lakes = List<Lake>()
  lowest_first = sources.sorted_by(cell => surface.heights[cell])
  for at, source in lowest_first {
    invariant every done in lowest_first[..at] { is_accounted_for(surface, lakes, done) }

    if is_under(lakes, source) { continue }
    lake = pour(surface, source)
    if not lake.bed.is_empty() { lakes.push(lake) }
  }

  lakes
}

// A wall may also trap a puddle, or stand at the tail of the other dam's lake. So its own lake is
// chosen both by size and by the size of the stream that the wall stops there.
fn main_lake(terrain: Terrain, wall: Wall, blocked: [Cell], lakes: [Lake]) -> Int? {
  claim if result is some(index) { 0 <= index < lakes.size }

  var best: Int? = none, best_weight = 0
  for cell in blocked {
    if not wall.spots.has(Spot.of_cell(terrain.drainage.downstream[cell])) { continue }
    index = lakes.find_where(lake => lake.covers(cell)) else continue
    weight = terrain.drainage.catchment[cell] * lakes[index].bed.size
    if weight > best_weight { (best, best_weight) = (index, weight) }
  }

  best
}

// If both dams were given the same lake, one of them takes the largest other that lies against its
// wall. A pond that's under a tenth of the size doesn't count.
fn share_out(surface: Surface, lakes: [Lake], edit dams: List<BuiltDam>) {
  proved require are_among(dams, lakes)
  claim are_among(dams, lakes)

  if dams.size != 2 or dams[0].lake != dams[1].lake { return }
  shared = dams[0].lake else return
  by_size = List.filled_by(lakes.size, index => index).sorted_by(index => -lakes[index].bed.size)
  for index in by_size {
    if index == shared or lakes[index].bed.size * 10 < lakes[shared].bed.size { continue }
    side = dams.find_where(dam => is_against(surface, lakes[index], dam.wall)) else continue
    dams[side].lake = index
    return
  }
}

// A wall may have several lakes against it, and the tunnel shows which one the player means.
fn follow_tunnel(surface: Surface, lakes: [Lake], edit dams: List<BuiltDam>, line: Line) {
  proved require are_among(dams, lakes)
  claim are_among(dams, lakes) and follows_tunnel(surface, lakes, dams, line)

  if dams.size != 2 { return }
  if dams[0].lake is some(a) and dams[1].lake is some(b) and links(line, lakes[a], lakes[b]) {
    return
  }

  for a, first in lakes {
    for b, second in lakes {
      if not links(line, first, second) { continue }
      if is_against(surface, first, dams[0].wall) and is_against(surface, second, dams[1].wall) {
        dams[0].lake = a
        dams[1].lake = b
        return
      }
    }
  }
}

// If the tunnel links a lake at one wall to a lake at the other, it links the dams' own lakes.
spec fn follows_tunnel(surface: Surface, lakes: [Lake], dams: [BuiltDam], line: Line) -> Bool {
  if dams.size != 2 { return true }
  can_link = any a in lakes {
    lies_against(surface, a, dams[0].wall)
      and any b in lakes { lies_against(surface, b, dams[1].wall) and links(line, a, b) }
  }

  not can_link
    or (dams[0].lake is some(a)
      and dams[1].lake is some(b)
      and 0 <= a < lakes.size
      and 0 <= b < lakes.size
      and links(line, lakes[a], lakes[b]))
}

spec fn are_among(dams: [BuiltDam], lakes: [Lake]) -> Bool {
  every dam in dams {
    if dam.lake is some(index) { 0 <= index < lakes.size }
  }
}

// The line has an end in each of two lakes that stand at different levels.
fn links(line: Line, a: Lake, b: Lake) -> Bool {
  (from, to) = (line.from.cell(), line.to.cell())
  a.level != b.level and ((a.covers(from) and b.covers(to)) or (a.covers(to) and b.covers(from)))
}

pub fn is_against(surface: Surface, lake: Lake, wall: Wall) -> Bool {
  claim result == lies_against(surface, lake, wall)

  wall.spots.any(spot => lake.bed.any(bed => surface.neighbors(spot.cell()).has(bed.cell)))
}

// A tunnel is a shaft down from the higher mouth, and then a level run to the lower one.
pub fn bore(terrain: Terrain, line: Line) -> Tunnel {
  meters = line.meters() + (terrain.height(line.from) - terrain.height(line.to)).abs() / meter
  Tunnel { line, meters, cost: (meters * dollars_per_meter_of_tunnel).ceil_div(1_000_000) }
}

pub fn Works.dam(self, part: Part) -> read BuiltDam? { @dams.first_where(dam => dam.part == part) }

pub fn Works.lake(self, part: Part) -> read Lake? { @lakes[try @dam(part)?.lake] }

pub fn Works.cost(self) -> Millions { @dams.sum(dam => dam.wall.cost) + (@tunnel?.cost else 0) }

pub fn Works.flooded(self) -> List<Spot> { @houses.filter(house => is_under(@lakes, house.cell())) }

pub fn Works.buried(self) -> List<Spot> {
  @houses.filter(house => @dams.any(dam => dam.wall.spots.has(house)))
}

// The first thing that's wrong with the works, if anything is.
pub fn Works.verdict(self) -> Verdict {
  // A design fails, and so can't run, exactly when one of its full lakes covers a house.
  claim (result is :floods_houses) == any house in @houses {
    any lake in @lakes {
      any bed in lake.bed { bed.cell == house.cell() }
    }
  }

  // The same without trusting the search: it fails exactly when water could stand on a house.
  claim (result is :floods_houses) == any house in @houses { holds_water(@surface, house.cell()) }

  // The lakes that a day is run on are full at their outlets' levels, and never stand any higher.
  claim if result is :ready(scheme) {
    is_brimful(@surface, scheme.upper.lake)
      and scheme.plant.upper.brim() == scheme.upper.lake.level
      and is_brimful(@surface, scheme.lower.lake)
      and scheme.plant.lower.brim() == scheme.lower.lake.level
  }

  // They're the two dams' own lakes, which were checked for houses and have rings on the map.
  claim if result is :ready(scheme) { @is_intake(scheme.upper) and @is_intake(scheme.lower) }

  // They're two different lakes, with the upper one well above the lower, and the tunnel joins
  // them.
  claim if result is :ready(Scheme { upper, lower, .. }) {
    upper.part != lower.part
      and upper.lake.level - lower.lake.level >= least_drop
      and (every bed in upper.lake.bed { not lower.lake.covers(bed.cell) })
      and @joins(upper.lake, lower.lake)
  }

  // The water that a day counts is the water in those lakes on the map.
  claim if result is :ready(Scheme { plant, upper, lower }) {
    plant.upper.measures(@surface, upper.lake) and plant.lower.measures(@surface, lower.lake)
  }

  // No day is run with a house under water.
  claim if result is :ready(Scheme { upper, lower, .. }) {
    every house in @houses {
      not upper.lake.covers(house.cell()) and not lower.lake.covers(house.cell())
    }
  }

  // Nor with one under a wall, which would lift it out of the water's reach.
  claim if result is :ready(_) {
    every dam in @dams {
      every house in @houses { not dam.wall.spots.has(house) }
    }
  }

  // A design with nothing wrong is never refused.
  claim if @lake(:dam_a) is some(a) and @lake(:dam_b) is some(b) and @dams.size == 2 {
    if (a.level - b.level).abs() >= least_drop and @joins(a, b) and @buried().is_empty() {
      result is :ready(_) | :floods_houses
    }
  }

  if not @flooded().is_empty() { return :floods_houses }
  if not @buried().is_empty() { return :buries_houses }
  if @dams.first_where(dam => dam.lake is none) is some(dry) { return :holds_nothing(dry.part) }
  lake_a = @lake(:dam_a) else return :missing(:dam_a)
  lake_b = @lake(:dam_b) else return :missing(:dam_b)
  if lake_a == lake_b { return :one_lake }
  if (lake_a.level - lake_b.level).abs() < least_drop { return :too_level }

  tunnel = @tunnel else return :missing(:tunnel)
  a = @intake(tunnel, :dam_a) else return :tunnel_misses(:dam_a)
  b = @intake(tunnel, :dam_b) else return :tunnel_misses(:dam_b)
  prove every bed in a.lake.bed {
    if b.lake.covers(bed.cell) { a.lake.level == b.lake.level }
  } by {
    is_unique(@surface, a.lake, b.lake, bed.cell)
  }

  :ready(if lake_a.level > lake_b.level { connect(tunnel, a, b) } else { connect(tunnel, b, a) })
}

// A sound design is never refused, whichever lakes were taken for the dams' own. It's enough that
// the tunnel joins water at one wall to water at the other, well above or below it.
pub proof fn refuses_no_sound_design(works: Works, a: Lake, b: Lake) {
  require works.lakes.has(a) and works.lakes.has(b) and works.dams.size == 2
  require works.dam(:dam_a) is some(dam) and lies_against(works.surface, a, dam.wall)
  require works.dam(:dam_b) is some(dam) and lies_against(works.surface, b, dam.wall)
  require works.joins(a, b) and (a.level - b.level).abs() >= least_drop
  require works.buried().is_empty()
  claim works.verdict() is :ready(_) | :floods_houses

  // The dams' own lakes meet these two at the tunnel's ends, so they stand at the same levels.
  prove works.lake(:dam_a) is not none and works.lake(:dam_b) is not none

  line = works.tunnel?.line else return
  proof share_levels(works.surface, works.lakes, line.from.cell())
  proof share_levels(works.surface, works.lakes, line.to.cell())
}

// Some of the lake is next to some of the wall.
pub spec fn lies_against(surface: Surface, lake: Lake, wall: Wall) -> Bool {
  any spot in wall.spots {
    any bed in lake.bed { surface.touches(spot.cell(), bed.cell) }
  }
}

// The tunnel has an end in each of these lakes.
spec fn Works.joins(self, a: Lake, b: Lake) -> Bool {
  line = @tunnel?.line else return false
  (from, to) = (line.from.cell(), line.to.cell())
  (a.covers(from) and b.covers(to)) or (a.covers(to) and b.covers(from))
}

// The intake's lake is its dam's, poured again from an end of the tunnel.
spec fn Works.is_intake(self, intake: Intake) -> Bool {
  line = @tunnel?.line else return false
  index = @dam(intake.part)?.lake else return false
  (intake.mouth == line.from or intake.mouth == line.to)
    and is_whole(@surface, intake.lake)
    and has_true_sills(@surface, intake.lake.bed)
    and intake.lake.bed[0].cell == intake.mouth.cell()
    and is_same_lake(intake.lake, @lakes[index])
}

fn Works.intake(self, tunnel: Tunnel, part: Part) -> Intake? {
  proved require @tunnel == tunnel
  claim if result is some(intake) { intake.part == part and @is_intake(intake) }

  held = try @lake(part)
  mouth = try [tunnel.line.from, tunnel.line.to].first_where(end => held.covers(end.cell()))
  lake = pour(@surface, mouth.cell())
  proof is_unique(@surface, lake, held, mouth.cell())
  Intake { part, mouth, lake }
}

// The machines lose a tenth of the energy, and the tunnel a hundredth for each kilometer.
fn connect(tunnel: Tunnel, take upper: Intake, take lower: Intake) -> Scheme {
  proved require is_in_sill_order(upper.lake.bed) and is_in_sill_order(lower.lake.bed)

  efficiency = 900 - tunnel.meters / 100
  plant = Plant { upper: Reservoir(upper.lake), lower: Reservoir(lower.lake), efficiency }
  Scheme { plant, upper, lower }
}
