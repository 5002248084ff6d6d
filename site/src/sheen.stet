// How wax catches the light. It's tinted most along its edge, so a thin line is easy to follow and
// a broad patch still looks like white paper.
import ./cells { Bounds, spot_at, whole_sheet }
import ./sepia { Color }
import ./wax { Wax }

// The edge is this many spots wide, which is less than `look.reach`.
const edge_width = 2

// Each of these is mixed into the pixel under it, at this percentage.
data Glaze { color: Color, percent: Int }

const face = Glaze { color: Color { red: 205, green: 228, blue: 255 }, percent: 34 }
const edge = Glaze { color: Color { red: 132, green: 172, blue: 212 }, percent: 55 }

// `pixels` has four bytes for each spot in the bounds.
pub fn glaze(edit pixels: [u8], bounds: Bounds, wax: Wax) {
  if wax.area == 0 { return }
  for y in bounds.top..bounds.bottom {
    for x in bounds.left..bounds.right {
      if not wax.has(spot_at(x, y)) { continue }
      coat = if is_on_edge(wax, x, y) { edge } else { face }
      at = 4 * ((y - bounds.top) * bounds.width() + x - bounds.left)
      pixels[at] = mixed(pixels[at], coat.color.red, coat.percent)
      pixels[at + 1] = mixed(pixels[at + 1], coat.color.green, coat.percent)
      pixels[at + 2] = mixed(pixels[at + 2], coat.color.blue, coat.percent)
    }
  }
}

// This looks along the diagonals, so the thinnest line is all edge at any angle.
fn is_on_edge(wax: Wax, x: Int, y: Int) -> Bool {
  (left, right, top, bottom) = (x - edge_width, x + edge_width, y - edge_width, y + edge_width)
  is_bare(wax, left, top)
    or is_bare(wax, right, top)
    or is_bare(wax, left, bottom)
    or is_bare(wax, right, bottom)
}

inline fn is_bare(wax: Wax, x: Int, y: Int) -> Bool {
  whole_sheet.has(x, y) and not wax.has(spot_at(x, y))
}

inline fn mixed(under: Int, over: Int, percent: Int) -> u8 {
  u8(under + (over - under) * percent / 100)
}
