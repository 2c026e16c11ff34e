// How the light changes through the day.
import ./color { Color, along }

const night = Color(0x0a1740)
const twilight = Color(0xe58f6b)
const noon = Color(0xa9d6f2)

const skies = [
  (4.5, night),
  (6.0, twilight),
  (7.5, noon),
  (17.5, noon),
  (19.0, twilight),
  (20.5, night),
]

pub fn sky_color(minute: Int) -> Color { along(skies, F64(minute) / 60.0) }

// What the land is tinted with, which is the sky's color on its way to night.
pub fn shade_color(minute: Int) -> Color { sky_color(minute).mixed(night, darkness(minute)) }

// From 0 in full daylight to 1 at night.
pub fn darkness(minute: Int) -> F64 {
  (((F64(minute) / 60.0 - 12.5).abs() - 5.0) / 3.0).clamp(0.0, 1.0)
}

expect [0, 6, 12, 19, 24].map(hour => darkness(hour * 60)) == [1.0, 0.5, 0.0, 0.5, 1.0]
