import ./samples { tank }

// These lakes are so shallow that the drop is always within 0.1 m of 400 m.
fn shallow_plant(upper: Int, lower: Int) -> Plant {
  Plant { upper: tank(4000, upper, 1), lower: tank(0, lower, 1), efficiency: 900 }
}

expect megawatt_hours_until(100, midnight) == 1200
expect megawatt_hours_until(170, 7 * midnight) == 14_245
expect megawatt_hours_until(100, 7 * 60 + 30) == 45 + 35

// The day's claims take the demand as they find it.
test "the town asks for nothing before dawn, and then for the same all through each hour" {
  by_hour: List<Int> = [0, 0, 0, 0, 0, 0, 76, 119, 127, 102, 93, 93]
    + [102, 93, 85, 93, 110, 144, 170, 170, 153, 127, 102, 76]
  for minute in 0..midnight { expect demand(170, minute) == by_hour[minute / 60] }
}

// The claims take the drop as they find it, too.
test "the drop is from one lake's surface to the other's" {
  plant = Plant { upper: tank(4000, 10, 50), lower: tank(1000, 20, 50), efficiency: 900 }
  expect plant.drop(Water { upper: 0, lower: 1000 }) == 4000 - 1050
  expect plant.drop(Water { upper: 400, lower: 600 }) == 4040 - 1030
}

// A unit gives 1 t × 9.8 × 400 m × 0.9 = 3.528 MJ. So each minute of the first hour's 45 MW takes
// 766 whole units, and of the second hour's 70 MW takes 1,191. 61,000 units last 60 + 12 minutes.
test "the lights go out when the smaller lake's water is spent" {
  expect shallow_plant(61_000, 900_000).run(100).lights_out == 7 * 60 + 12
  expect shallow_plant(900_000, 61_000).run(100).lights_out == 7 * 60 + 12
}

// 300 MW for a minute is 18,000 MJ, of which 16,200 get through, and a unit takes 3.92 to lift.
test "large lakes are pumped all night, and last all day" {
  day = shallow_plant(9_000_000, 9_000_000).run(100)
  expect day.flow(1) == 4132 and day.flow(dawn - 1) == 4132
  expect day.flow(dawn) == -766 and day.flow(midnight) == 0
  expect day.is_won()
}

test "lakes at nearly one level light nothing" {
  plant = Plant { upper: tank(50, 900_000, 1), lower: tank(0, 900_000, 1), efficiency: 900 }
  expect plant.run(1).lights_out == dawn
}

test "the town gets under half of the wind, if 40% is lost each way" (
  floor: u16,
  area: u32,
  depth: u8,
  peak: u8,
) {
  plant = Plant { upper: tank(floor, area, depth), lower: tank(0, area, depth), efficiency: 600 }
  day = plant.run(peak)
  expect megawatt_hours_until(peak, day.lights_out) <= Int(peak) * single_day_wind * 6 / 2
}
