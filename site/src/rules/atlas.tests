// A saved design is only coordinates, and a best price is only a number, so neither means anything
// once its valley has changed. atlas.csv pins each valley as players already have it.
//
// If a test here fails, undo the change. One that has to stay needs the saved attempts to be set
// aside (progress.stet) before atlas.csv is written afresh from `entry_for`.
import crc { crc32 }
import ./day { midnight }
import ./design { Dam, Design, dam_parts, lowest_dam }
import ./run { run_days }
import ./valley { Benchmark, Number, Valley, last_valley }
import ./weather { Weather }

const atlas: Str = embed "atlas.csv"

fn checksum(numbers: [Int]) -> Text { crc32(0, numbers.map(number => "{number}").join(" ")).hex(8) }

// The water that the surveyor's design has left at midnight pins how a day runs there.
fn entry_for(number: Number) -> Text {
  valley = Valley(number)
  works = valley.build(valley.benchmark.design)
  :ready(scheme) = works.verdict() else panic("the surveyor's design can't run")
  day = scheme.plant.run(valley.benchmark.peak)
  expect day.is_won()

  ground = checksum(valley.terrain.ground.heights + valley.terrain.drainage.downstream)
  houses = checksum(works.houses.map(house => house.cell()).sorted())
  targets = "{valley.benchmark.peak},{valley.benchmark.budget()},{valley.benchmark.cost}"
  "{number},{ground},{houses},{targets},{day.water[midnight].upper}"
}

test "every valley can be won, and has the ground, houses and targets that it always had" {
  set_time_limit(5m)
  number = each(1..last_valley + 1)
  expect entry_for(number) == atlas.lines()[number]
}

fn minutes_dark(valley: Valley, design: Design) -> Int {
  :ready(scheme) = valley.build(design).verdict() else panic("the design can't run")
  week = run_days(scheme.plant, valley.benchmark.peak, Weather.usual(valley.number).nights)
  126 * 60 - week.minutes_lit()
}

// README.md has this list too.
const given_up = [
  11, 117, 121, 146, 186, 198, 209, 244, 297, 303, 343, 351, 471, 515, 519, 543, 548, 585, 627, 651,
  710, 737, 750, 791, 798, 803, 838, 931, 963,
]

expect last_valley - given_up.size >= 950

test "the surveyor's design lights every week at its price, and a meter off either dam doesn't" {
  set_time_limit(5m)
  valley = Valley(each(1..last_valley + 1))
  expect (valley.benchmark_for(:week) is none) == given_up.has(valley.number)
  Benchmark { design, cost, .. } = valley.benchmark_for(:week) else return
  expect minutes_dark(valley, design) == 0 and valley.build(design).cost() == cost
  for part in dam_parts {
    dam = design.dam(part) else panic("a winner has both dams")
    if dam.height == lowest_dam { continue }
    expect minutes_dark(valley, design.with_dam(part, Dam { ..dam, height: dam.height - 1 })) > 0
  }
}
