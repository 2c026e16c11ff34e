// Each part runs from 0 to 255.
pub data Color { red: F64, green: F64, blue: F64 }
pub Color is vector

pub fn Color.new(hex: Int) -> Color {
  Color { red: F64(hex >> 16), green: F64((hex >> 8) & 255), blue: F64(hex & 255) }
}

pub fn Color.mixed(self, other: Color, part: F64) -> Color {
  self + (other - self) * part.clamp(0.0, 1.0)
}

pub fn Color.css(self) -> Text { "rgb({@red.round()} {@green.round()} {@blue.round()})" }

// The color at a position along a gradient, whose stops are in rising order.
pub fn along(stops: [(F64, Color)], position: F64) -> Color {
  next = stops.partition_point(((start, _)) => start < position).clamp(1, stops.size - 1)
  ((from, before), (to, after)) = (stops[next - 1], stops[next])
  before.mixed(after, (position - from) / (to - from))
}

expect along([(0.0, Color(0x000000)), (4.0, Color(0x4080c0))], 1.0) == Color(0x102030)
expect along([(0.0, Color(0x000000)), (4.0, Color(0x4080c0))], 9.0) == Color(0x4080c0)
