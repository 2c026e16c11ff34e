// Short ways to write the values that tests need.
import ./design { Line }
import ./grid { Column, Row, Spot }
import ./reservoir { Reservoir }
import ./weather { Weather }

pub fn line(x1: Column, y1: Row, x2: Column, y2: Row) -> Line {
  Line { from: Spot { x: x1, y: y1 }, to: Spot { x: x2, y: y2 } }
}

// A time in a run. Monday is day 0.
pub fn at(day: Int, hour: Int, minute: Int = 0) -> Int { (day * 24 + hour) * 60 + minute }

// A lake with upright sides.
pub fn tank(floor: Int, area: Int, depth: Int) -> Reservoir {
  Reservoir { floor, volumes: List.filled_by(depth + 1, layers => layers * area) }
}

// Reads a digit for each night, from Monday on.
pub fn weather_of(digits: Str) -> Weather {
  var weather = Weather.usual(1)
  for night, digit in digits.bytes { weather.set(night, Int(digit - '0')) }

  weather
}
