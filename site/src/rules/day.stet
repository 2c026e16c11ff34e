// One day of pumped storage, a minute at a time. Wind lifts the water until dawn, and from then
// until midnight the town lives on what falls back.
import ./reservoir { Reservoir, Units }
import ./surface { meter }

// Minutes are counted from the midnight that begins the day.
pub const dawn = 6 * 60
pub const midnight = 24 * 60

// What the town needs in each hour from dawn, as a percentage of its peak.
const demand_percents = [45, 70, 75, 60, 55, 55, 60, 55, 50, 55, 65, 85, 100, 100, 90, 75, 60, 45]

// A night's spare wind, as a multiple of the town's peak.
pub type Wind = Int where it >= 0

// A day that's run by itself always has this. A week's winds are in weather.stet.
pub const single_day_wind: Wind = 3

// A unit of water weighs a tonne, and gives up this much for each decimeter that it falls.
const joules_per_drop = 980
const joules_per_megawatt_minute = 60_000_000

// The turbines won't turn on a smaller drop than this.
pub const least_drop = 10 * meter

// How many thousandths of the energy get through the machines and the tunnel, in either direction.
pub type Efficiency = Int where 1 <= it <= 1000

pub type Megawatts = Int where it >= 0

pub data Plant { upper: Reservoir, lower: Reservoir, efficiency: Efficiency }

pub data Water { upper: Units, lower: Units }

// `water[minute]` is where the water is as that minute begins. The lights are on until
// `lights_out`, which is midnight if they never fail.
pub data Day { wind: Wind, water: List<Water>, lights_out: Int }

pub fn Day.is_won(self) -> Bool { @lights_out == midnight }

// The units that go uphill in this minute, or downhill if it's negative.
pub fn Day.flow(self, minute: Int) -> Int {
  if minute == midnight { 0 } else { @water[minute + 1].upper - @water[minute].upper }
}

// What the town asks of the lakes. Before dawn, the wind supplies it.
pub fn demand(peak: Megawatts, minute: Int) -> Megawatts {
  if minute < dawn { 0 } else { peak * demand_percents[(minute - dawn) / 60] / 100 }
}

pub fn megawatt_hours_until(peak: Megawatts, until: Int) -> Int {
  var total = 0
  for time in 0..until { total += demand(peak, time % midnight) }

  total / 60
}

// A minute's water is priced by the drop at the start of that minute.
pub fn Plant.drop(self, water: Water) -> Int {
  @upper.level(water.upper) - @lower.level(water.lower)
}

// The most that can be moved is what the smaller lake can hold.
pub fn Plant.usable_water(self) -> Units { min(@upper.capacity(), @lower.capacity()) }

// No unit has been made or lost since the day began, and neither lake is overfull.
pub spec fn Plant.accounts_for(self, water: Water) -> Bool {
  water.upper + water.lower == @lower.capacity()
    and water.upper <= @upper.capacity()
    and water.lower <= @lower.capacity()
}

// From where the water stands, this many units falling give at least this power for a minute.
spec fn Plant.pays_for(self, water: Water, fallen: Int, megawatts: Int) -> Bool {
  fallen * (@drop(water) * joules_per_drop * @efficiency)
    >= megawatts * joules_per_megawatt_minute * 1000
}

// From where the water stands, this power for a minute is enough to lift this many units.
spec fn Plant.can_lift(self, water: Water, lifted: Int, megawatts: Int) -> Bool {
  lifted * (max(@drop(water), least_drop) * joules_per_drop * 1000)
    <= megawatts * joules_per_megawatt_minute * @efficiency
}

// The machines make no energy: over the same drop, water never gives back more than lifted it.
pub proof fn makes_no_energy(plant: Plant, water: Water, units: Units, wind: Megawatts) {
  require plant.can_lift(water, units, wind)
  claim not plant.pays_for(water, units, wind + 1)
}

// The pumps lifted no more than this power pays for, and less only if they ran out of water or
// room.
pub spec fn Plant.is_pumped(self, before: Water, after: Water, megawatts: Int) -> Bool {
  lifted = after.upper - before.upper
  has_to_stop = after.lower == 0 or after.upper == @upper.capacity()
  lifted >= 0
    and @can_lift(before, lifted, megawatts)
    and (has_to_stop or not @can_lift(before, lifted + 1, megawatts))
}

// The turbines had enough drop, and let fall the fewest whole units that give this power.
pub spec fn Plant.is_generated(self, before: Water, after: Water, megawatts: Int) -> Bool {
  fallen = before.upper - after.upper
  @drop(before) >= least_drop
    and @pays_for(before, fallen, megawatts)
    and not @pays_for(before, fallen - 1, megawatts)
}

// There's too little drop, or all the water that's uphill couldn't give this power for a minute.
spec fn Plant.falls_short(self, water: Water, megawatts: Int) -> Bool {
  @drop(water) < least_drop or not @pays_for(water, water.upper, megawatts)
}

// The day begins with the lower lake full and the upper one drained to the tunnel's mouth, apart
// from any water that the day before left uphill.
pub fn Plant.run(self, peak: Megawatts, wind: Wind = single_day_wind, left: Units = 0) -> Day {
  require left <= @usable_water()
  claim result.wind == wind
  claim result.water.size == midnight + 1 and dawn <= result.lights_out <= midnight
  claim every water in result.water { @accounts_for(water) }

  // All the water that's ever uphill was left there, or lifted by the night's wind.
  claim result.water[0].upper == left
  claim every minute in 0..dawn {
    @is_pumped(result.water[minute], result.water[minute + 1], peak * wind)
  }

  claim every minute in dawn..midnight {
    result.water[minute + 1].upper <= result.water[minute].upper
  }

  // The town is never lit for nothing, and no water is wasted on it.
  claim every minute in dawn..result.lights_out {
    @is_generated(result.water[minute], result.water[minute + 1], demand(peak, minute))
  }

  // Nor is it left in the dark while the lakes could light it.
  claim if result.lights_out < midnight {
    @falls_short(result.water[result.lights_out], demand(peak, result.lights_out))
  }

  // Once the lights are out, the water stays where it is.
  claim every minute in result.lights_out..midnight {
    result.water[minute + 1] == result.water[minute]
  }

  var water: List<Water> = [Water { upper: left, lower: @lower.capacity() - left }]
  for minute in 0..dawn { water.push(@pump(water[minute], peak * wind)) }

  for minute in dawn..midnight {
    after = @generate(water[minute], demand(peak, minute)) else {
      water.grow_by(midnight - minute, water[minute])
      return Day { wind, water, lights_out: minute }
    }

    water.push(after)
  }

  Day { wind, water, lights_out: midnight }
}

// Pumps for a minute, or until the upper lake is full or the lower one is empty.
fn Plant.pump(self, water: Water, megawatts: Megawatts) -> Water {
  claim if @accounts_for(water) {
    @accounts_for(result) and @is_pumped(water, result, megawatts)
  }

  unit_cost = max(@drop(water), least_drop) * joules_per_drop * 1000
  affordable = megawatts * joules_per_megawatt_minute * @efficiency / unit_cost
  lifted = min(affordable, min(water.lower, @upper.capacity() - water.upper))
  Water { upper: water.upper + lifted, lower: water.lower - lifted }
}

// Generates for a minute. It's none if there's too little water, or too little drop.
fn Plant.generate(self, water: Water, megawatts: Megawatts) -> Water? {
  claim if result is some(after) and @accounts_for(water) { @accounts_for(after) }
  claim if result is some(after) { @is_generated(water, after, megawatts) }
  claim if result is none { @falls_short(water, megawatts) }

  drop = @drop(water)
  if drop < least_drop { return none }
  unit_yield = drop * joules_per_drop * @efficiency
  fallen = (megawatts * joules_per_megawatt_minute * 1000).ceil_div(unit_yield)
  if fallen > water.upper { return none }
  Water { upper: water.upper - fallen, lower: water.lower + fallen }
}
