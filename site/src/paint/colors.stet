import ../film { FilmId }
import ../light { Brightness }

pub const ink = "#171528"
pub const mint = "#7fe8b4"

pub data Rgb { red: F64, green: F64, blue: F64 }
pub Rgb is vector

fn Rgb.new(red: F64, green: F64, blue: F64) -> Rgb { Rgb { red, green, blue } }

// Real films are gray. These take the colors of a dawn, so that dim shades are easy to tell apart.
const dawn: List<(Brightness, Rgb)> = [
  (0, Rgb(0, 0, 0)),
  (30_000, Rgb(52, 28, 92)),
  (60_000, Rgb(100, 40, 116)),
  (125_000, Rgb(172, 56, 112)),
  (190_000, Rgb(216, 84, 92)),
  (250_000, Rgb(238, 118, 76)),
  (375_000, Rgb(250, 166, 80)),
  (500_000, Rgb(254, 207, 116)),
  (light.daylight, Rgb(255, 247, 226)),
]

fn blend(brightness: Brightness) -> Rgb {
  next = max(dawn.partition_point(stop => stop.0 < brightness), 1)
  (low, darker) = dawn[next - 1]
  (high, lighter) = dawn[next]
  darker + (lighter - darker) * (F64(brightness - low) / F64(high - low))
}

pub fn shade(brightness: Brightness) -> Text {
  color = blend(brightness)
  "rgb({color.red.round()} {color.green.round()} {color.blue.round()})"
}

// Each film's handle has a cool color, which can't be mistaken for light.
pub table tag_color(id: FilmId) -> Literal {
  1    => "#5fd4f4"
  2    => "#7fe8b4"
  3    => "#b3a6ff"
  4    => "#cdec6b"
  5    => "#7fb0ff"
  6    => "#f2b0f0"
  else => "#d3dde8"
}

expect blend(0) == Rgb(0, 0, 0) and blend(15_000) == Rgb(26, 14, 46)

test "more light always looks brighter" {
  lumas = List.filled_by(1001, i => {
    color = blend(i * 1000)
    0.21 * color.red + 0.72 * color.green + 0.07 * color.blue
  })

  for i in 1..lumas.size { expect lumas[i - 1] < lumas[i] }
}
