import /site/src/rules/day { Plant, Wind, single_day_wind }
import /site/src/rules/run { Run }
import /site/src/rules/surface { Height }

// What a picture needs to know about one instant of a run. Its `minute` is the time of day.
pub data Instant {
  minute: Int,
  wind: Wind,
  upper_level: Height,
  lower_level: Height,
  flow: Int,
  is_lit: Bool,
}

pub fn Instant.new(plant: Plant, run: Run, time: Int) -> Instant {
  (index, minute) = run.locate(time)
  day = run.days[index]
  Instant {
    minute,
    wind: day.wind,
    upper_level: plant.upper.level(day.water[minute].upper),
    lower_level: plant.lower.level(day.water[minute].lower),
    flow: day.flow(minute),
    is_lit: run.is_lit(time),
  }
}

// A still noon, with both lakes full as they are on the plan.
pub fn Instant.planned(plant: Plant) -> Instant {
  (upper_level, lower_level) = (plant.upper.brim(), plant.lower.brim())
  Instant {
    minute: 12 * 60,
    wind: single_day_wind,
    upper_level,
    lower_level,
    flow: 0,
    is_lit: true,
  }
}
