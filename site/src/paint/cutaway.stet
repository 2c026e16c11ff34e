// A scheme from the side. Its heights are to scale, and each lake widens as the real one does.
import browser
import math { pi, tau }
import /site/src/rules/day { Plant, dawn }
import /site/src/rules/reservoir { Reservoir }
import /site/src/rules/surface { Height }
import ./buildings { ink, lamplight, paint_flow, paint_house }
import ./color { Color }
import ./instant { Instant }
import ./pen { Pen, fill_disc, fill_shape, stroke_line }
import ./point { Point }
import ./sky { darkness, sky_color }

pub const width = 340.0
const height = 150.0
const top = 46.0
const bottom = 122.0
const tunnel_y = 137.0
const upper_dam_x = 128.0
const lower_dam_x = 272.0
const lake_width = 84.0

pub fn paint_cutaway(pen: Pen, plant: Plant, now: Instant) {
  paint_sky(pen, now.minute)

  // The ground goes over the water, and so gives it its shape.
  pen.fill_style = "#2f8fd6"
  pen.fill_rect(upper_dam_x - lake_width, y_of(plant, now.upper_level), lake_width, height)
  pen.fill_rect(lower_dam_x - lake_width, y_of(plant, now.lower_level), lake_width, height)
  paint_ground(pen, plant, now.minute)
  paint_dam(pen, plant, plant.upper, upper_dam_x)
  paint_dam(pen, plant, plant.lower, lower_dam_x)
  paint_machinery(pen, plant, now)
  paint_town(pen, now.is_lit)
}

fn at(x: F64, y: F64) -> Point { Point { x, y } }

fn y_of(plant: Plant, level: Height) -> F64 {
  lowest = min(plant.lower.floor, plant.upper.floor)
  bottom - (bottom - top) * F64(level - lowest) / F64(plant.upper.brim() - lowest)
}

fn paint_sky(pen: Pen, minute: Int) {
  pen.fill_style = sky_color(minute).css()
  pen.fill_rect(0, 0, width, height)
  for star in 1..28 {
    fill_disc(
      pen,
      at(F64(star * 137 % 340), F64(star * star * 31 % 97)),
      0.7,
      "rgb(255 255 255 / {darkness(minute)})",
    )
  }

  daylight = (F64(minute) / 60.0 - 5.5) / 14.0
  fill_disc(pen, at(width * daylight, 58.0 - 40.0 * (pi * daylight).sin()), 9.0, "#fff3c4")
}

// A lake's bed, from its far shore down to the foot of its dam.
fn bed(plant: Plant, lake: Reservoir, dam_x: F64) -> List<Point> {
  areas = List.filled_by(lake.volumes.size - 1, n => F64(lake.volumes[n + 1] - lake.volumes[n]))
  var points = List<Point>()
  for layer, area in reverse areas {
    reach = 10.0 + (lake_width - 10.0) * area / areas[areas.size - 1]
    points.push(at(dam_x - reach, y_of(plant, lake.floor + layer)))
  }

  points + [at(dam_x + 12.0, y_of(plant, lake.floor))]
}

fn paint_ground(pen: Pen, plant: Plant, minute: Int) {
  skyline = [at(-2.0, top - 6.0), at(34.0, top - 8.0)]
    + bed(plant, plant.upper, upper_dam_x)
    + bed(plant, plant.lower, lower_dam_x)
    + [at(lower_dam_x + 14.0, bottom), at(width + 2.0, bottom)]
  rock = Color(0x8b7d68).mixed(Color(0x39404f), darkness(minute))
  fill_shape(pen, skyline + [at(width + 2.0, height), at(-2.0, height)], rock.css())
  stroke_line(pen, skyline, Color(0x6f9c5e).mixed(Color(0x37544a), darkness(minute)).css(), 2.0)
}

fn paint_dam(pen: Pen, plant: Plant, lake: Reservoir, x: F64) {
  (crest, foot) = (y_of(plant, lake.brim()) - 1.0, y_of(plant, lake.floor) + 2.0)
  fill_shape(pen, [at(x, foot), at(x, crest), at(x + 3.0, crest), at(x + 10.0, foot)], "#e4e2da")
}

fn paint_machinery(pen: Pen, plant: Plant, now: Instant) {
  (shaft_x, tail_x) = (upper_dam_x - 7.0, lower_dam_x - 7.0)
  pipe = [
    at(shaft_x, y_of(plant, plant.upper.floor) + 4.0),
    at(shaft_x, tunnel_y),
    at(tail_x, tunnel_y),
    at(tail_x, y_of(plant, plant.lower.floor) + 4.0),
  ]
  paint_flow(pen, pipe, 5.0, now)

  turbine = at(165.0, tunnel_y)
  fill_disc(pen, turbine, 10.0, ink)
  paint_blades(pen, turbine, 6, 6.5, F64(-now.flow.clamp(-1, 1) * now.minute) * 0.07, lamplight)

  for hub in [at(12.0, 21.0), at(31.0, 15.0)] {
    stroke_line(pen, [hub, at(hub.x, top - 8.0)], "white", 1.2)
    paint_blades(pen, hub, 3, 9.0, hub.x + F64(min(now.minute, dawn) * now.wind) * 0.02, "white")
  }
}

fn paint_blades(pen: Pen, hub: Point, count: Int, length: F64, turned: F64, color: Str) {
  for blade in 0..count {
    angle = turned + tau * F64(blade) / F64(count)
    stroke_line(pen, [hub, hub + at(angle.cos(), angle.sin()) * length], color, 1.5)
  }
}

fn paint_town(pen: Pen, is_lit: Bool) {
  size = 11.0
  pen.scale(size, size)
  for x in [297.0, 312.0, 327.0] {
    paint_house(
      pen,
      at(x, bottom - 6.0) / size,
      if is_lit { lamplight } else { "#566070" },
      "#7b4636",
    )
  }
}
