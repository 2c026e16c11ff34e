// The surveyor, who looks for a good design so that each valley has a fair target.
import ./design { Dam, DamHeight, Design, Line }
import ./grid { Spot }
import ./lake { Lake, pour }
import ./surface { Height, Surface, meter }
import ./terrain { Terrain }
import ./wall { Millions, Wall, height_to_reach }
import ./works { bore }

const trial_heights: List<DamHeight> = [30, 50]
const directions = [(1, 0), (0, 1), (1, 1), (1, -1)]
const longest_half_wall = 9
const smallest_stream = 60
const smallest_lake = 20

// A scheme gains nothing by storing more than this, in layers of water on a cell times decimeters
// of drop. It's about six gigawatt-hours.
const wanted_storage = 90_000_000

// A dam that's been tried, and the lake that it holds.
pub data Site { dam: Dam, cost: Millions, lake: Lake, volume: Int, deepest: Spot }

// Tries dams at intervals along every stream.
pub fn find_sites(terrain: Terrain, heights: [DamHeight] = trial_heights) -> List<Site> {
  var sites = List<Site>(), tried = List<Spot>()
  for cell in terrain.drainage.upstream_order {
    spot = Spot.of_cell(cell)
    if terrain.drainage.catchment[cell] < smallest_stream or spot.cells_from_edge() < 7 { continue }
    if tried.any(other => (other.x - spot.x).abs() + (other.y - spot.y).abs() < 6) { continue }
    tried.push(spot)
    sites.append(heights.filter_map(height => try_site(terrain, spot, height)))
  }

  sites
}

// Dams the stream just below a spot, with the shortest wall that spans the valley there.
fn try_site(terrain: Terrain, deepest: Spot, height: DamHeight) -> Site? {
  foot = Spot.of_cell(terrain.drainage.downstream[deepest.cell()])
  crest = terrain.height(foot) + height * meter
  spans = directions.filter_map(((dx, dy)) => Line {
    from: try bank(terrain, foot, -dx, -dy, crest),
    to: try bank(terrain, foot, dx, dy, crest),
  })

  line = try spans.min_by(span => span.meters())

  var surface: Surface = copy terrain.ground
  Wall(terrain, Dam { line, height }).raise(edit surface)
  lake = pour(surface, deepest.cell())
  if lake.bed.size < smallest_lake { return none }

  dam = Dam { line, height: height_to_reach(terrain, line, lake.level) }
  volume = lake.bed.sum(bed => lake.level - bed.sill)
  Site { dam, cost: Wall(terrain, dam).cost, lake, volume, deepest }
}

// The first spot in one direction that's as high as the crest.
fn bank(terrain: Terrain, foot: Spot, dx: Int, dy: Int, crest: Height) -> Spot? {
  for reach in 1..=longest_half_wall {
    spot = foot.moved(dx * reach, dy * reach)
    if terrain.height(spot) >= crest { return spot }
  }

  none
}

// The sites whose lakes cover none of these houses.
pub fn sparing(sites: [Site], houses: [Spot]) -> List<Site> {
  homes = Set.of(houses.map(house => house.cell()))
  sites.filter(site => not site.lake.bed.any(bed => homes.has(bed.cell)))
}

// Pairs each site with its best partner downhill, and lists the best value for money first. These
// are estimates, so a caller has to build one to see if it works.
pub fn propose(terrain: Terrain, sites: [Site]) -> List<Design> {
  var rated = List<(Int, Design)>()
  for upper in sites {
    lower = sites.max_by(site => value_for_money(terrain, upper, site)) else continue
    tunnel = Line.between(upper.deepest, lower.deepest) else continue
    design = Design { dam_a: upper.dam, dam_b: lower.dam, tunnel }
    rated.push((value_for_money(terrain, upper, lower), design))
  }

  rated.sorted_by(((value, _)) => -value).map(((_, design)) => design)
}

fn value_for_money(terrain: Terrain, upper: Site, lower: Site) -> Int {
  drop = upper.lake.level - lower.lake.level
  if drop < 60 * meter { return 0 }
  tunnel = Line.between(upper.deepest, lower.deepest) else return 0
  storage = min(min(upper.volume, lower.volume) * drop, wanted_storage)
  storage / (upper.cost + lower.cost + bore(terrain, tunnel).cost)
}
