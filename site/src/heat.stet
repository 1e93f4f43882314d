// The heat map's colors. Anything blue is chilled, and anything yellow or red is comfortable.
import colors { Color }

data Stop { warmth: F64, red: F64, green: F64, blue: F64 }

const stops = [
  Stop { warmth: 0.0, red: 92.0, green: 72.0, blue: 232.0 },
  Stop { warmth: 3000.0, red: 56.0, green: 140.0, blue: 250.0 },
  Stop { warmth: 5200.0, red: 140.0, green: 220.0, blue: 245.0 },
  Stop { warmth: 6000.0, red: 240.0, green: 244.0, blue: 226.0 },
  Stop { warmth: 7000.0, red: 255.0, green: 216.0, blue: 120.0 },
  Stop { warmth: 8000.0, red: 255.0, green: 164.0, blue: 72.0 },
  Stop { warmth: 10_000.0, red: 240.0, green: 78.0, blue: 66.0 },
]

pub fn color(warmth: F64) -> Color {
  above = stops.find_where(stop => stop.warmth > warmth) else (stops.size - 1)
  (low, high) = (stops[above - 1], stops[above])
  part = (warmth - low.warmth) / (high.warmth - low.warmth)
  red = blend(low.red, high.red, part)
  green = blend(low.green, high.green, part)
  blue = blend(low.blue, high.blue, part)
  colors.rgb(red, green, blue)
}

fn blend(from: F64, to: F64, part: F64) -> u8 {
  u8((from + (to - from) * part).round().to_int_clamped(0, 255))
}

expect color(0.0) == colors.rgb(92, 72, 232)
expect color(7500.0) == colors.rgb(255, 190, 96)
expect color(10_000.0) == colors.rgb(240, 78, 66)
