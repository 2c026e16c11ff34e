// Days that follow one another.
import ./day { Day, Megawatts, Plant, Water, Wind, dawn, demand, least_drop, midnight }
import ./span { day_and_minute }

pub data Run { days: List<Day> }

// Runs a day for each night's wind.
pub fn run_days(plant: Plant, peak: Megawatts, winds: [Wind]) -> Run {
  claim result.days.size == winds.size

  // Each day keeps all of a single day's rules, under its own wind.
  claim every i, day in result.days { day == plant.run(peak, winds[i], day.water[0].upper) }

  // The first starts with nothing uphill, and the others with just what the day before left.
  claim if winds.size > 0 { result.days[0].water[0].upper == 0 }
  claim every i in 1..winds.size {
    result.days[i].water[0] == result.days[i - 1].water[midnight]
  }

  // No unit is made or lost from the first minute to the last.
  claim every day in result.days {
    every water in day.water { plant.accounts_for(water) }
  }

  // Water only goes uphill as that night's wind pays for it, and every lit minute spends some.
  claim every i, day in result.days { is_lit_by_wind(plant, peak, winds[i], day) }

  var days = List<Day>()
  for wind in winds {
    days.push(plant.run(peak, wind, days.last()?.water[midnight].upper else 0))
  }

  Run { days }
}

spec fn is_lit_by_wind(plant: Plant, peak: Megawatts, wind: Wind, day: Day) -> Bool {
  day.water.size == midnight + 1 and every minute in 0..midnight {
    (before, after) = (day.water[minute], day.water[minute + 1])
    (after.upper <= before.upper
        or (minute < dawn and wind > 0 and plant.is_pumped(before, after, peak * wind)))
      and if dawn <= minute < day.lights_out {
        plant.is_generated(before, after, demand(peak, minute))
      }
  }
}

pub fn Run.locate(self, time: Int) -> (Int, Int) { day_and_minute(time, @days.size) }

pub fn Run.water(self, time: Int) -> Water {
  (index, minute) = @locate(time)
  @days[index].water[minute]
}

// After a blackout, the town is dark until it's tried again at dawn.
pub fn Run.is_lit(self, time: Int) -> Bool {
  (index, minute) = @locate(time)
  if minute < dawn { return index == 0 or @days[index - 1].is_won() }
  minute < @days[index].lights_out or @days[index].is_won()
}

pub fn Run.is_won(self) -> Bool { @days.all(day => day.is_won()) }

pub fn Run.first_blackout(self) -> Int? {
  index = try @days.find_where(day => not day.is_won())
  index * midnight + @days[index].lights_out
}

// This leaves out the nights, when the town asks nothing of the lakes.
pub fn Run.minutes_lit(self) -> Int { @days.sum(day => day.lights_out - dawn) }

// What the lakes have given the town by this time.
pub fn Run.megawatt_hours(self, peak: Megawatts, until: Int) -> Int {
  var total = 0
  for index, day in @days {
    for minute in 0..min(day.lights_out, until - index * midnight) { total += demand(peak, minute) }
  }

  total / 60
}

// What a blackout is put down to. A lake comes with the day on which it stopped the pumps.
pub type Cause = too_little_drop | full_upper(Int) | drained_lower(Int) | too_little_wind | losses

// Only the night of the blackout and those before it count.
pub fn Run.cause(self, plant: Plant, usual_winds: [Wind], blackout: Int) -> Cause {
  require usual_winds.size == @days.size
  require @days.all(day => day.water.size == midnight + 1)

  // The wind is blamed exactly if there was less than usual and no lake stopped the pumps.
  spec was_calmer = any i in 0..=@locate(blackout).0 { @days[i].wind < usual_winds[i] }
  spec was_stopped = any i in 0..=@locate(blackout).0 {
    @days[i].water[dawn].upper == plant.upper.capacity() or @days[i].water[dawn].lower == 0
  }

  claim (result == :too_little_wind) == (was_calmer and not was_stopped)

  // Otherwise too little drop comes first, and the tunnel last.
  spec is_level = plant.drop(@water(blackout)) < least_drop
  claim (result == :too_little_drop) == (is_level and result != :too_little_wind)
  claim (result == :losses) == not (was_calmer or was_stopped or is_level)

  last_night = @locate(blackout).0
  stop = @last_stop(plant, last_night)
  for index in 0..=last_night {
    if stop is none and @days[index].wind < usual_winds[index] { return :too_little_wind }
  }

  if plant.drop(@water(blackout)) < least_drop { return :too_little_drop }
  stop else :losses
}

// The lake that last stopped the pumps, on this night or an earlier one.
fn Run.last_stop(self, plant: Plant, last_night: Int) -> Cause? {
  for index in reverse 0..=last_night {
    at_dawn = @days[index].water[dawn]
    if at_dawn.upper == plant.upper.capacity() { return :full_upper(index) }
    if at_dawn.lower == 0 { return :drained_lower(index) }
  }

  none
}
