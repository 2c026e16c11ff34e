// The part of a lake that a tunnel can drain and refill.
import ./lake { Lake }
import ./surface { Height, layer_volume }

// Water is counted in whole units, each of which is a cubic meter.
pub type Units = Int where it >= 0

// `volumes[n]` is the water that it takes to stand n decimeters above the floor.
pub data Reservoir { floor: Height, volumes: List<Units> } where volumes.size > 0

// The lake must have been poured from the tunnel's mouth, since its sills are measured from there.
pub fn Reservoir.new(lake: Lake) -> Reservoir {
  claim result.brim() == lake.level

  floor = min(lake.bed.first()?.sill else lake.level, lake.level)
  var volumes: List<Units> = [0]
  for level in floor..lake.level {
    area = lake.bed.partition_point(bed => bed.sill <= level)
    volumes.push(volumes[volumes.size - 1] + area * layer_volume)
  }

  Reservoir { floor, volumes }
}

pub fn Reservoir.capacity(self) -> Units { @volumes[@volumes.size - 1] }

pub fn Reservoir.brim(self) -> Height { @floor + @volumes.size - 1 }

// How high this much water stands, rounded down.
pub fn Reservoir.level(self, water: Units) -> Height {
  claim result <= @brim()

  @floor + @volumes.partition_point(volume => volume <= water) - 1
}
