// The part of a lake that a tunnel can drain and refill.
import ./lake { Bed, Lake, has_true_sills, is_in_sill_order }
import ./surface { Height, Surface, layer_volume }

part proofs/reservoir

// Water is counted in whole units, each of which is a cubic meter.
pub type Units = Int where it >= 0

// `volumes[n]` is the water that it takes to stand n decimeters above the floor.
pub data Reservoir { floor: Height, volumes: List<Units> } where volumes.size > 0

// The lake must have been poured from the tunnel's mouth, since its sills are measured from there.
pub fn Reservoir.new(lake: Lake) -> Reservoir {
  proved require is_in_sill_order(lake.bed)
  claim result.brim() == lake.level
  claim every surface: Surface {
    if has_true_sills(surface, lake.bed) and lake.bed.size > 0 and lake.bed[0].sill <= lake.level {
      result.measures(surface, lake)
    }
  }

  floor = min(lake.bed.first()?.sill else lake.level, lake.level)
  var volumes: List<Units> = [0]
  for level in floor..lake.level {
    invariant volumes.size == level - floor + 1
    invariant every n, volume in volumes { volume == above_sills(lake.bed, floor + n) }

    area = lake.bed.partition_point(bed => bed.sill <= level)
    proof adds_a_layer(lake.bed, level, area)
    volumes.push(volumes[volumes.size - 1] + area * layer_volume)
  }

  prove every surface: Surface {
    every n in 0..volumes.size {
      if has_true_sills(surface, lake.bed) {
        volumes[n] == lake.volume_at(surface, floor + n) - lake.volume_at(surface, floor)
      }
    }
  } by {
    ground_cancels(surface, lake, floor, floor + n)
  }

  Reservoir { floor, volumes }
}

// The table runs from the ground at the lake's source to the lake's full level, and each entry is
// the water that the lake on the map gains in rising that far.
pub spec fn Reservoir.measures(self, surface: Surface, lake: Lake) -> Bool {
  source = lake.bed.first()?.cell else return false
  surface.has(source)
    and @floor == surface.heights[source]
    and @floor + @volumes.size - 1 == lake.level
    and every n, volume in @volumes {
      volume == lake.volume_at(surface, @floor + n) - lake.volume_at(surface, @floor)
    }
}

pub fn Reservoir.capacity(self) -> Units { @volumes[@volumes.size - 1] }

pub fn Reservoir.brim(self) -> Height { @floor + @volumes.size - 1 }

// How high this much water stands, rounded down.
pub fn Reservoir.level(self, water: Units) -> Height {
  claim result <= @brim()
  claim if @volumes[0] <= water { result >= @floor and @volumes[result - @floor] <= water }
  claim result == @brim() or water < @volumes[result - @floor + 1]

  @floor + @volumes.partition_point(volume => volume <= water) - 1
}
