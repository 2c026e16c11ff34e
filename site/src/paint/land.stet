// The layer of the map that's painted once for each valley.
import browser
import random
import extra/perlin { Noise }
import /site/src/rules/grid { Spot, cell_count, columns, rows }
import /site/src/rules/surface { Cell, meter }
import /site/src/rules/terrain { Terrain }
import /site/src/rules/valley { Valley }
import ./pen { Pen, add_line, fill_shape, stroke_line }
import ./point { Point }
import ./relief { Relief, samples_per_cell }
import ./squares { crossings }

pub const contour_meters = 20
const smallest_stream = 45

pub fn paint_land(pen: Pen, valley: Valley) {
  shape = Relief(valley.terrain.ground)
  paint_shading(pen, shape)
  paint_contours(pen, shape, F64(contour_meters), "rgb(105 76 40 / 0.3)", 0.08)
  paint_contours(pen, shape, F64(5 * contour_meters), "rgb(105 76 40 / 0.36)", 0.16)
  paint_woods(pen, valley)
  paint_streams(pen, valley.terrain)
}

fn paint_shading(pen: Pen, shape: Relief) {
  picture = OffscreenCanvas(relief.width, relief.height)
  picture_pen = picture.get_context("2d") else return
  picture_pen.put_image_data(ImageData(Uint8ClampedArray(shape.pixels()), relief.width), 0, 0)
  pen.image_smoothing_quality = :high
  pen.draw_image(picture, -0.5, -0.5, columns, rows)
}

fn paint_contours(pen: Pen, shape: Relief, interval: F64, color: Str, width: F64) {
  pen.begin_path()
  for y in 0..relief.height by 2 {
    for x in 0..relief.width by 2 {
      (a, b, c, d) =
        (shape.at(x, y), shape.at(x + 2, y), shape.at(x + 2, y + 2), shape.at(x, y + 2))
      var level = (min(min(a, b), min(c, d)) / interval).ceil() * interval
      while level < max(max(a, b), max(c, d)) {
        points = crossings([a - level, b - level, c - level, d - level])
          .map(point => on_map(Point { x: F64(x), y: F64(y) } + point * 2.0))
        for pair in points.chunks(2) { add_line(pen, pair) }
        level += interval
      }
    }
  }

  pen.stroke_style = color
  pen.line_width = width

  // Rounding the ends of so many short lines would take longer than all the rest.
  pen.line_cap = :butt
  pen.stroke()
  pen.line_cap = :round
}

fn on_map(sample: Point) -> Point {
  half = Point { x: 0.5, y: 0.5 }
  (sample + half) / F64(samples_per_cell) - half
}

// Woods are only scenery. They grow in patches, and thin out with height.
fn paint_woods(pen: Pen, valley: Valley) {
  var rng = random.new(valley.number)
  patches = Noise { grid_spacing: 24.0, seed: u64(valley.number), octaves: 2 }
  for cell in 0..cell_count {
    spot = Spot.of_cell(cell)
    altitude = F64(valley.terrain.height(spot) / meter)
    if rng.float() > 2.4 * patches.sample(F64(spot.x), F64(spot.y)) - (altitude - 330.0) / 260.0 {
      continue
    }

    if valley.settlements.any(place => place.center.meters_to(spot) < 400) { continue }

    root = Point.at(spot) + Point { x: rng.float() - 0.5, y: rng.float() - 0.5 }
    tree = [Point { x: 0.0, y: -0.6 }, Point { x: 0.3, y: 0.25 }, Point { x: -0.3, y: 0.25 }]
    fill_shape(pen, tree.map(corner => root + corner), "rgb(44 92 58 / 0.5)")
  }
}

fn paint_streams(pen: Pen, terrain: Terrain) {
  for cell, catchment in terrain.drainage.catchment {
    if catchment < smallest_stream { continue }
    reach = [stream_point(terrain, cell), stream_point(terrain, terrain.drainage.downstream[cell])]
    stroke_line(pen, reach, "#4b93bd", min(0.06 + 0.014 * F64(catchment).sqrt(), 0.6))
  }
}

// Averaging a few cells takes the staircase out of a stream.
fn stream_point(terrain: Terrain, cell: Cell) -> Point {
  var total = Point { x: 0.0, y: 0.0 }, at = cell
  for _ in 0..4 {
    total += Point.of_cell(at)
    at = terrain.drainage.downstream[at]
  }

  total / 4.0
}
