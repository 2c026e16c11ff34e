// The mountains as a shaded picture, at a finer grain than the rules use.
import extra/perlin { Noise }
import /site/src/rules/grid { cell_meters, columns, rows }
import /site/src/rules/surface { Surface, meter }
import ./color { Color, along }

pub const samples_per_cell = 4
pub const width = columns * samples_per_cell
pub const height = rows * samples_per_cell

// These run from the map's lowest ground to its highest.
const tints = [
  (0.0, Color(0x86ad78)),
  (0.2, Color(0xa9c288)),
  (0.42, Color(0xd3d49e)),
  (0.62, Color(0xe0c99c)),
  (0.8, Color(0xcbb69f)),
  (0.95, Color(0xf6f3ee)),
]

const sunlight = Color(0xfffbe0)
const shadow = Color(0x34475c)

// The ground's height in meters, row by row.
pub data Relief { meters: List<F64> }

pub fn Relief.new(ground: Surface) -> Relief {
  coarse = ground.heights.map(decimeters => F64(decimeters) / F64(meter))
  Relief { meters: stretch(stretch(coarse, columns), rows) }
}

// Makes each row finer with a spline, and turns rows into columns. So twice does both directions.
fn stretch(samples: [F64], row_size: Int) -> List<F64> {
  var stretched = List<F64>()
  for fine in 0..row_size * samples_per_cell {
    position = (F64(fine) + 0.5) / F64(samples_per_cell) - 0.5
    at = position.floor().to_int_clamped()
    [a, b, c, d] =
      [at - 1, at, at + 1, at + 2].map(index => index.clamp(0, row_size - 1)) else continue
    for row in samples.chunks(row_size) {
      stretched.push(catmull_rom(row[a], row[b], row[c], row[d], position - F64(at)))
    }
  }

  stretched
}

fn catmull_rom(a: F64, b: F64, c: F64, d: F64, t: F64) -> F64 {
  b + 0.5 * t * (c - a + t * (2.0 * a - 5.0 * b + 4.0 * c - d + t * (3.0 * (b - c) + d - a)))
}

pub fn Relief.at(self, x: Int, y: Int) -> F64 {
  @meters[y.clamp(0, height - 1) * width + x.clamp(0, width - 1)]
}

// Four bytes for each sample, tinted by height and lit from the northwest.
pub fn Relief.pixels(self) -> List<u8> {
  var lowest = @meters[0], highest = @meters[0]
  for sample in @meters {
    (lowest, highest) = (min(lowest, sample), max(highest, sample))
  }

  var pixels = List<u8>()
  for y in 0..height {
    for x in 0..width {
      tint = along(tints, (@at(x, y) - lowest) / (highest - lowest))
      light = @light_at(x, y)
      lit = if light > 0.0 {
        tint.mixed(sunlight, light * 0.8)
      } else {
        tint.mixed(shadow, light * -0.85)
      }

      pixels.extend([byte(lit.red), byte(lit.green), byte(lit.blue), 255])
    }
  }

  pixels
}

// From -1 in deep shade to 1 in full sun. Steep ground is roughened, to look like rock.
fn Relief.light_at(self, x: Int, y: Int) -> F64 {
  run = 2.0 * F64(cell_meters) / F64(samples_per_cell)
  east = (@at(x + 1, y) - @at(x - 1, y)) / run
  south = (@at(x, y + 1) - @at(x, y - 1)) / run
  steepness = east * east + south * south
  rock = 0.16 * min(steepness, 0.7) * Noise { grid_spacing: 6.0 }.sample(F64(x), F64(y))
  (0.55 * east + 0.7 * south + rock) / (1.0 + steepness).sqrt()
}

fn byte(part: F64) -> u8 { u8(part.to_int_clamped(0, 255)) }

test "the relief lines up with the ground" {
  ramp = List.filled_by(columns * rows, cell => 80 * (cell % columns) + 800 * (cell / columns))
  relief = Relief(Surface { columns, heights: ramp })

  // This sample is an eighth of a cell to the southeast of the center of (10, 20).
  expect relief.at(42, 82) == 81.0 + 1610.0
}
