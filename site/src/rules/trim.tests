import random { Rng }
import ./design { Design, Line, dam_parts, lowest_dam, tallest_dam }
import ./grid { Spot, columns, rows }
import ./lake { Lake }

fn dam_near(edit rng: Rng, center: Spot) -> Dam {
  loop {
    from = center.moved(rng.below(25) - 12, rng.below(25) - 12)
    line = Line.between(from, center.moved(rng.below(25) - 12, rng.below(25) - 12)) else continue
    return Dam { line, height: lowest_dam + rng.below(tallest_dam - lowest_dam + 1) }
  }
}

fn outline(lake: Lake) -> (Int, List<Int>) { (lake.level, lake.bed.map(bed => bed.cell).sorted()) }

// The dams are drawn close together, so that their walls often hold each other's water.
test "a trim lowers neither dam's lake, nor any that's larger than its own" (seed: u32) {
  set_time_limit(120s)
  terrain = Terrain(seed)
  var rng = random.new(seed)
  for _ in 0..20 {
    center = Spot { x: rng.below(columns), y: rng.below(rows) }
    design = Design { dam_a: dam_near(edit rng, center), dam_b: dam_near(edit rng, center) }
    before = Works(terrain, [], design)
    for part in dam_parts {
      dam = design.dam(part) else panic("both dams were drawn")
      height = trimmed_height(terrain, before, part, dam) else continue
      own = before.lake(part) else panic("only a dam with a lake is trimmed")
      after = Works(terrain, [], design.with_dam(part, Dam { ..dam, height }))
      expect height < dam.height and after.cost() <= before.cost()
      for lake in before.lakes {
        is_pond = lake != before.lake(:dam_a) and lake != before.lake(:dam_b)
        if is_pond and lake.volume(before.surface) <= own.volume(before.surface) { continue }
        expect after.lakes.any(kept => outline(kept) == outline(lake))
      }
    }
  }
}

test "a design that can run still can after a trim" (seed: u32) {
  set_time_limit(120s)
  trim_running_designs(seed)
}

test "a wall that only meets its lake high on the shore isn't trimmed away from it" {
  trim_running_designs(198064827)
}

fn trim_running_designs(seed: u32) {
  terrain = Terrain(seed)
  var rng = random.new(seed)
  for _ in 0..20 {
    center = Spot { x: rng.below(columns), y: rng.below(rows) }
    dams = Design { dam_a: dam_near(edit rng, center), dam_b: dam_near(edit rng, center) }
    mouths = Works(terrain, [], dams).lakes.map(lake => Spot.of_cell(lake.bed[0].cell))
    [from, to] = rng.sample(mouths, min(mouths.size, 2)) else continue
    design = Design { ..dams, tunnel: Line { from, to } }
    before = Works(terrain, [], design)
    if before.verdict() is not :ready(_) { continue }
    for part in dam_parts {
      dam = design.dam(part) else panic("both dams were drawn")
      height = trimmed_height(terrain, before, part, dam) else continue
      expect Works(terrain, [], design.with_dam(part, Dam { ..dam, height })).verdict() is :ready(_)
    }
  }
}
