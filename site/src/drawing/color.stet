// Colors that can be blended. A channel may go past 255, for light that's brighter than white.

pub data Color { red: F64, green: F64, blue: F64 }

pub fn Color.new(red: F64, green: F64, blue: F64) -> Color { Color { red, green, blue } }

pub fn blend(from: F64, to: F64, share: F64) -> F64 { from + (to - from) * share.clamp(0.0, 1.0) }

pub fn Color.toward(self, other: Color, share: F64) -> Color {
  Color(
    blend(@red, other.red, share),
    blend(@green, other.green, share),
    blend(@blue, other.blue, share),
  )
}

pub fn Color.lit_by(self, light: Color, strength: F64) -> Color {
  scale = strength / 255.0
  Color(@red * light.red * scale, @green * light.green * scale, @blue * light.blue * scale)
}

pub fn Color.css(self, opacity: F64 = 1.0) -> Text {
  rgb = (channel(@red) * 256 + channel(@green)) * 256 + channel(@blue)
  if opacity >= 1.0 { "#{rgb.hex(6)}" } else { "#{rgb.hex(6)}{channel(opacity * 255.0).hex(2)}" }
}

fn channel(value: F64) -> Int { value.to_int_clamped(0, 255) }

// The color at a point along a gradient, whose stops are in rising order.
pub fn along(stops: [(F64, Color)], at: F64) -> Color {
  next = stops.find_where(stop => stop.0 > at) else return stops[stops.size - 1].1
  if next == 0 { return stops[0].1 }
  (low, high) = (stops[next - 1], stops[next])
  low.1.toward(high.1, (at - low.0) / (high.0 - low.0))
}
