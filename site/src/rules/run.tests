import ./design { Design }
import ./designs { day_winner }
import ./samples { at, tank }
import ./span { Span }
import ./valley { Valley }
import ./weather { Weather }

fn week_of(valley: Valley, design: Design) -> Run {
  :ready(built) = valley.build(design).verdict() else panic("this design should run")
  run_days(built.plant, valley.benchmark.peak, Weather.usual(valley.number).nights)
}

test "a scheme that wins the day goes dark three times in the week" {
  run = week_of(Valley(1), day_winner)
  expect [at(0, 6), at(1, 0), at(2, 6), at(3, 6)].map(time => run.water(time).upper)
    == [6_149_500, 1_209_928, 3_247_806, 6_149_500]
  for time in at(2, 17, 43)..=at(3, 0) { expect run.water(time).upper == 6002 }

  var changes = List<Int>()
  for time in 1..=Span.week.end() {
    expect run.water(time).upper + run.water(time).lower == 6_149_500
    if run.is_lit(time) != run.is_lit(time - 1) { changes.push(time) }
  }

  expect changes == [at(2, 17, 43), at(3, 6), at(4, 23, 17), at(5, 6), at(5, 19, 56), at(6, 6)]
  expect not run.is_won() and run.first_blackout() == at(2, 17, 43)
  expect run.minutes_lit() == 114 * 60 + 56 and run.megawatt_hours(170, Span.week.end()) == 12_882
}

// These lakes are so shallow that the drop is always within 0.1 m of 400 m. For a peak of 100 MW, a
// day takes 1.2 million units, and each multiple of the wind lifts 0.5 million.
fn first_cause(upper: Int, lower: Int, winds: [Wind], usual: [Wind]? = none) -> Cause? {
  plant = Plant { upper: tank(4000, upper, 1), lower: tank(0, lower, 1), efficiency: 900 }
  run = run_days(plant, 100, winds)
  run.cause(plant, usual else winds, try run.first_blackout())
}

test "the lake that last stopped the pumps before the first blackout is blamed, or else the tunnel" {
  (small, large) = (1_400_000, 9_000_000)
  expect first_cause(small, large, [3, 3, 1, 6, 0]) == :full_upper(1)
  expect first_cause(large, small, [3, 3, 1, 6, 0]) == :drained_lower(1)
  expect first_cause(small, small, [3, 3, 1, 6, 0]) == :full_upper(1)
  expect first_cause(large, 1_000_000, [3, 3]) == :drained_lower(0)
  expect first_cause(large, small, [2, 6, 0]) == :losses
  expect first_cause(large, large, [3, 3, 3]) is none
}

test "too little wind takes the tunnel's blame, if a night before the blackout is below the usual" {
  (small, large) = (1_400_000, 9_000_000)

  // This blackout is on the second day. A stronger night doesn't make up for a calmer one.
  winds: List<Wind> = [3, 1, 0]
  expect first_cause(large, large, winds, usual: [4, 1, 0]) == :too_little_wind
  expect first_cause(large, large, winds, usual: [1, 2, 0]) == :too_little_wind
  expect first_cause(large, large, winds, usual: [3, 1, 6]) == :losses
  expect first_cause(large, large, winds, usual: [2, 0, 0]) == :losses
  expect first_cause(small, large, winds, usual: [4, 4, 4]) == :full_upper(0)
  expect first_cause(large, small, winds, usual: [4, 4, 4]) == :drained_lower(0)
}

// The drop is 10.5 m with the upper lake full, and 9 m with it drained.
test "too little drop is blamed before a lake that stopped the pumps" {
  plant = Plant { upper: tank(105, 90_000, 5), lower: tank(0, 45_000, 15), efficiency: 900 }
  run = run_days(plant, 10, [6])
  expect run.water(dawn).upper == plant.upper.capacity()
  expect run.first_blackout().map(time => run.cause(plant, [6], time)) == :too_little_drop

  calmer = run_days(plant, 10, [5])
  expect calmer.first_blackout().map(time => calmer.cause(plant, [6], time)) == :too_little_drop
}

// No lakes could have helped, whatever their sizes and however near they are to one level.
test "a first night whose wind has been taken away is always what's blamed" (
  floor: u8,
  areas: (u8, u8),
  later: [u8; 6],
) {
  plant = Plant {
    upper: tank(Int(floor), 1 + 200 * Int(areas.0), 300),
    lower: tank(0, 1 + 200 * Int(areas.1), 100),
    efficiency: 900,
  }

  winds: List<Wind> =
    List.filled_by(7, night => if night == 0 { 0 } else { Int(later[night - 1]) % 7 })
  run = run_days(plant, 100, winds)
  expect run.first_blackout() == dawn
  expect run.cause(plant, Weather.usual(each(1, 2, 3)).nights, dawn) == :too_little_wind
}

// The rules as one loop over the week's minutes, for two tanks. It gives the water that's uphill
// after each minute, and the minutes in which the town went without.
fn plain_week(upper: Tank, lower: Tank, peak: Int, winds: [Int]) -> (List<Int>, List<Int>) {
  percents = [45, 70, 75, 60, 55, 55, 60, 55, 50, 55, 65, 85, 100, 100, 90, 75, 60, 45]
  total = lower.area * lower.depth
  var uphill = 0, is_out = false, amounts = List<Int>(), dark = List<Int>()
  for time in 0..7 * 24 * 60 {
    hour = time / 60 % 24
    drop = (upper.floor + uphill / upper.area) - (lower.floor + (total - uphill) / lower.area)
    if hour < 6 {
      is_out = false
      joules = winds[time / 1440] * peak * 60_000_000 * 9 / 10
      uphill = min(uphill + joules / (max(drop, 100) * 980), min(total, upper.area * upper.depth))
    } else {
      joules = peak * percents[hour - 6] / 100 * 60_000_000
      needed = joules.ceil_div(max(drop, 1) * 980 * 9 / 10)
      is_out = is_out or drop < 100 or needed > uphill
      if is_out { dark.push(time) } else { uphill -= needed }
    }

    amounts.push(uphill)
  }

  (amounts, dark)
}

data Tank { floor: Int, area: Int, depth: Int }

test "a week agrees with one plain loop over its minutes" (
  rise: u8,
  areas: (u8, u8),
  peak: u8,
  nights: [u8; 7],
) {
  upper = Tank { floor: 300 + 10 * Int(rise), area: 1 + 200 * Int(areas.0), depth: 300 }
  lower = Tank { floor: 0, area: 1 + 200 * Int(areas.1), depth: 400 }
  plant = Plant {
    upper: tank(upper.floor, upper.area, upper.depth),
    lower: tank(lower.floor, lower.area, lower.depth),
    efficiency: 900,
  }

  winds: List<Wind> = nights.map(night => Int(night) % 7)
  run = run_days(plant, peak, winds)
  (amounts, dark) = plain_week(upper, lower, peak, winds)
  expect List.filled_by(Span.week.end(), time => run.water(time + 1).upper) == amounts
  expect run.first_blackout() == dark.first() and run.is_won() == dark.is_empty()
  expect run.minutes_lit() == 126 * 60 - dark.size
}
