import ./design { Dam }
import ./gorge { line }
import ./run { scheme }
import ./weather { weather_of }

// This costs $180M in valley 1, and wins its usual week.
pub const winner = Design {
  dam_a: Dam { line: line(66, 27, 72, 27), height: 58 },
  dam_b: Dam { line: line(57, 64, 64, 64), height: 41 },
  tunnel: line(69, 26, 60, 65),
}

fn price(span: Span, winds: Str, design: Design) -> Millions? {
  Win.of(Valley(1), span, weather_of(winds), design)?.cost
}

test "a design that wins the usual week only counts if it's lit under the wind that's set" {
  expect price(:week, "5414224", winner) == 180
  expect price(:week, "5414223", winner) == 180 and price(:week, "6666666", winner) == 180
  expect price(:week, "5414222", winner) is none and price(:week, "5404224", winner) is none
}

test "a design that's only lit because the wind was changed is no win" {
  valley = Valley(1)
  :ready(built) = valley.build(scheme(37)).verdict() else panic("this design should run")
  expect run_days(built.plant, valley.benchmark.peak, weather_of("6666666").nights).is_won()
  expect price(:week, "6666666", scheme(37)) is none
}

test "the week's wind has no say in the day" {
  expect price(:day, "0000000", scheme(37)) == 168 and price(:day, "6666666", scheme(34)) is none
}
