import ./designs { day_winner, week_winner, with_low_dam_at }
import ./samples { weather_of }

fn price(span: Span, winds: Str, design: Design) -> Millions? {
  Win.of(Valley(1), span, weather_of(winds), design)?.cost
}

test "a design that wins the usual week only counts if it's lit under the wind that's set" {
  expect price(:week, "5414224", week_winner) == 180
  expect price(:week, "5414223", week_winner) == 180 and price(:week, "6666666", week_winner) == 180
  expect price(:week, "5414222", week_winner) is none
    and price(:week, "5404224", week_winner) is none
}

test "a design that's only lit because the wind was changed is no win" {
  valley = Valley(1)
  :ready(built) = valley.build(day_winner).verdict() else panic("this design should run")
  expect run_days(built.plant, valley.benchmark.peak, weather_of("6666666").nights).is_won()
  expect price(:week, "6666666", day_winner) is none
}

test "the week's wind has no say in the day" {
  expect price(:day, "0000000", day_winner) == 168
    and price(:day, "6666666", with_low_dam_at(34)) is none
}
