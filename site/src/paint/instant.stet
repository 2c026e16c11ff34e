import /site/src/rules/day { Day, Plant, Water }
import /site/src/rules/surface { Height }

// What a picture needs to know about one minute of a day.
pub data Instant { minute: Int, upper_level: Height, lower_level: Height, flow: Int, is_lit: Bool }

pub fn Instant.new(plant: Plant, run: Day, minute: Int) -> Instant {
  Instant {
    minute,
    upper_level: plant.upper.level(run.water[minute].upper),
    lower_level: plant.lower.level(run.water[minute].lower),
    flow: run.flow(minute),
    is_lit: minute < run.lights_out or run.is_won(),
  }
}

// A still noon, with both lakes full as they are on the plan.
pub fn Instant.planned(plant: Plant) -> Instant {
  (upper_level, lower_level) = (plant.upper.brim(), plant.lower.brim())
  Instant { minute: 12 * 60, upper_level, lower_level, flow: 0, is_lit: true }
}
