// The color of paper that has a given amount of grounds on it.
import ./field { blend }

pub data Color { red: F64, green: F64, blue: F64 }

data Stop { grounds: Int, color: Color }

const darkest = 9000

// Colors are worked out ahead for every this many units of grounds.
const step = 4

const stops = [
  Stop { grounds: 0, color: rgb(249, 244, 232) },
  Stop { grounds: 150, color: rgb(240, 223, 192) },
  Stop { grounds: 400, color: rgb(224, 192, 143) },
  Stop { grounds: 900, color: rgb(191, 142, 85) },
  Stop { grounds: 1800, color: rgb(143, 91, 46) },
  Stop { grounds: 3600, color: rgb(93, 54, 27) },
  Stop { grounds: darkest, color: rgb(50, 29, 17) },
]

const colors = List.filled_by(darkest / step, index => between_stops(index * step))

pub inline fn color_of(grounds: F64) -> Color {
  colors[(grounds / F64(step)).to_int_clamped(0, darkest / step - 1)]
}

fn rgb(red: Int, green: Int, blue: Int) -> Color {
  Color { red: F64(red), green: F64(green), blue: F64(blue) }
}

fn between_stops(grounds: Int) -> Color {
  next = stops.partition_point(stop => stop.grounds <= grounds)
  (pale, dark) = (stops[next - 1], stops[next])
  share = F64(grounds - pale.grounds) / F64(dark.grounds - pale.grounds)
  Color {
    red: blend(pale.color.red, dark.color.red, share),
    green: blend(pale.color.green, dark.color.green, share),
    blue: blend(pale.color.blue, dark.color.blue, share),
  }
}

expect color_of(0.0) == rgb(249, 244, 232)
expect color_of(2700.0).red == 118.0
expect color_of(1e12).red.is_near(50.0, 0.1)
