// The color of paper that has a given amount of grounds on it.
import ./cells { Units }

pub data Color { red: u8, green: u8, blue: u8 }

data Stop { grounds: Int, color: Color }

pub const darkest = 9000

// Colors are worked out ahead for every this many units of grounds.
const step = 4

const stops = [
  Stop { grounds: 0, color: rgb(249, 244, 232) },
  Stop { grounds: 150, color: rgb(240, 223, 192) },
  Stop { grounds: 400, color: rgb(224, 192, 143) },
  Stop { grounds: 900, color: rgb(191, 142, 85) },
  Stop { grounds: 1800, color: rgb(143, 91, 46) },
  Stop { grounds: 3600, color: rgb(93, 54, 27) },
  Stop { grounds: darkest, color: rgb(50, 29, 17) },
]

const colors = List.filled_by(darkest / step, index => between_stops(index * step))

pub inline fn color_of(grounds: Units) -> Color { colors[min(grounds, darkest - 1) / step] }

fn rgb(red: u8, green: u8, blue: u8) -> Color { Color { red, green, blue } }

fn between_stops(grounds: Int) -> Color {
  next = stops.partition_point(stop => stop.grounds <= grounds)
  (pale, dark) = (stops[next - 1], stops[next])
  (part, whole) = (grounds - pale.grounds, dark.grounds - pale.grounds)
  Color {
    red: between(pale.color.red, dark.color.red, part, whole),
    green: between(pale.color.green, dark.color.green, part, whole),
    blue: between(pale.color.blue, dark.color.blue, part, whole),
  }
}

fn between(from: Int, to: Int, part: Int, whole: Int) -> u8 {
  u8(from + (to - from) * part / whole)
}

expect color_of(0) == rgb(249, 244, 232)
expect color_of(2700).red == 118
expect color_of(1_000_000_000_000) == rgb(51, 30, 18)
