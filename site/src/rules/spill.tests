import ./design { Design }
import ./gorge { dam_at, gorge_terrain, terrain_of }

test "a lake spills over its crest, round its end or over the other dam" {
  works = Works(gorge_terrain(), [], Design { dam_a: dam_at(10, 40), dam_b: dam_at(60, 100) })
  expect spill_of(works, :dam_a) == :over_crest and spill_of(works, :dam_b) == :round_end
  expect spill_of(works, :tunnel) is none

  sunken = Works(gorge_terrain(), [], Design { dam_a: dam_at(10, 40), dam_b: dam_at(12, 10) })
  expect spill_of(sunken, :dam_b) == :over_other_dam
}

test "a notch in the side of the gorge is a saddle, and caps the lake below its crest" {
  var ground = copy gorge_terrain().ground
  for y in 0..48 { ground.heights[Spot { x: 15, y }.cell()] = 753 + y }

  works = Works(terrain_of(ground), [], Design { dam_a: dam_at(10, 40) })
  expect spill_of(works, :dam_a) == :saddle(250) and works.lake(:dam_a)?.level == 800
}
