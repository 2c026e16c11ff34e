// The surveyor's search for a design that lasts the week. It's too slow for the page, which reads
// its answers from weeks.csv.
import ./day { megawatt_hours_until, midnight }
import ./design { Dam, DamHeight, Design, Line, dam_parts }
import ./surface { layer_volume }
import ./survey { find_sites, sparing }
import ./valley { Valley }
import ./wall { Millions }
import ./works { bore }

const trial_heights: List<DamHeight> = List.filled_by(23, step => 10 + 5 * step)

// To get through its calm nights, each of the weeks needs more in store than this much of what the
// town uses in a day.
const least_storage_percent = 170

// This many pairs of dams that win are lowered as far as they'll go, and the cheapest is kept.
const shortlist = 40

// A layer of water on a cell gives a megawatt-hour when it falls this many decimeters, if none is
// lost.
const drop_per_megawatt_hour = 3_600_000_000 / (980 * layer_volume)

pub fn survey_week(valley: Valley) -> Design? {
  var found = List<Design>()
  for design in cheapest_first(valley) {
    if wins(valley, design) != true { continue }
    lean = without_slack(valley, design)
    if has_no_slack(valley, lean) { found.push(lean) }
    if found.size == shortlist { break }
  }

  found.min_by(design => valley.build(design).cost())
}

// Every pair of sites that spares the houses and might store enough, joined at their deepest.
fn cheapest_first(valley: Valley) -> List<Design> {
  houses = valley.settlements.flat_map(place => place.houses)
  sites = sparing(find_sites(valley.terrain, trial_heights), houses)

  daily_needs = megawatt_hours_until(valley.benchmark.peak, midnight)
  least_storage = daily_needs * drop_per_megawatt_hour * least_storage_percent / 100
  var costs = Map<Design, Millions>()
  for upper in sites {
    for lower in sites {
      greatest_drop = upper.lake.level - valley.terrain.height(lower.deepest)
      if min(upper.volume, lower.volume) * greatest_drop < least_storage { continue }
      tunnel = Line.between(upper.deepest, lower.deepest) else continue
      design = Design { dam_a: upper.dam, dam_b: lower.dam, tunnel }
      costs[design] = upper.cost + lower.cost + bore(valley.terrain, tunnel).cost
    }
  }

  costs
    .map((design, cost) => (cost, design))
    .sorted_by(((cost, _)) => cost)
    .map(((_, design)) => design)
}

// It's none if the design can't run at all.
fn wins(valley: Valley, design: Design) -> Bool? {
  :ready(scheme) = valley.build(design).verdict() else return none
  valley.usual_blackout(:week, scheme.plant) is none
}

// The design with a meter off one dam, for each dam that's allowed to be any lower.
fn lowerings(design: Design) -> List<Design> {
  dam_parts.filter_map(part => {
    dam = try design.dam(part)
    design.with_dam(part, Dam { ..dam, height: try DamHeight.of(dam.height - 1) })
  })
}

// Takes off a meter at a time, wherever that saves the most, for as long as the week is won.
fn without_slack(valley: Valley, winner: Design) -> Design {
  var design = copy winner
  loop {
    winners = lowerings(design).filter(lower => wins(valley, lower) == true)
    design = winners.min_by(lower => valley.build(lower).cost()) else return design
  }
}

// A meter less has to show as a blackout, and not as a design that's refused.
fn has_no_slack(valley: Valley, design: Design) -> Bool {
  lowerings(design).all(lower => wins(valley, lower) == false)
}
