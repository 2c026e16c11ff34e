// Lemmas for the claims in reservoir.stet.
part of reservoir

// The water that stands between each cell's sill and a level.
spec fn above_sills(bed: [Bed], level: Int) -> Int {
  bed.sum(here => max(level - here.sill, 0)) * layer_volume
}

proof fn adds_a_layer(bed: [Bed], level: Int, area: Int) {
  require 0 <= area <= bed.size and every i, here in bed { (here.sill <= level) == (i < area) }
  claim above_sills(bed, level + 1) == above_sills(bed, level) + area * layer_volume

  if bed.size > 0 {
    adds_a_layer(bed[..bed.size - 1], level, min(area, bed.size - 1))
  }
}

// The water below the sills is the same at any level.
proof fn ground_cancels(surface: Surface, lake: Lake, low: Int, high: Int) {
  require every bed in lake.bed { surface.has(bed.cell) }
  claim lake.volume_at(surface, high) - lake.volume_at(surface, low)
    == above_sills(lake.bed, high) - above_sills(lake.bed, low)
}
