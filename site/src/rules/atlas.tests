// A saved design is only coordinates, and a best price is only a number, so neither means anything
// once its valley has changed. atlas.csv pins each valley as players already have it.
//
// If a test here fails, undo the change. One that has to stay needs the saved attempts to be set
// aside (progress.stet) before atlas.csv is written afresh from `entry_for`.
import crc { crc32 }
import ./day { midnight }
import ./valley { Number, Valley, last_valley }

const atlas: Str = embed "atlas.csv"

fn checksum(numbers: [Int]) -> Text { crc32(0, numbers.map(number => "{number}").join(" ")).hex(8) }

// The water that the surveyor's design has left at midnight pins how a day runs there.
fn entry_for(number: Number) -> Text {
  valley = Valley(number)
  works = valley.build(valley.benchmark.design)
  :ready(scheme) = works.verdict() else panic("the surveyor's design can't run")
  day = scheme.plant.run(valley.benchmark.peak)
  expect day.is_won()

  ground = checksum(valley.terrain.ground.heights + valley.terrain.drainage.downstream)
  houses = checksum(works.houses.map(house => house.cell()).sorted())
  targets = "{valley.benchmark.peak},{valley.budget()},{valley.benchmark.cost}"
  "{number},{ground},{houses},{targets},{day.water[midnight].upper}"
}

test "every valley can be won, and has the ground, houses and targets that it always had" {
  set_time_limit(5m)
  number = each(1..last_valley + 1)
  expect entry_for(number) == atlas.lines()[number]
}
