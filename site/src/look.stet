// How paper, stain and liquid catch the light, which comes from the top left. This runs for each
// pixel, so it keeps to whole numbers except along a puddle's edge.
import random
import ./cells {
  Bounds, Coordinate, Units, sheet_height, sheet_width, spot_at, spot_count, whole_sheet,
}
import ./field { Field, blend, ramp }
import ./sepia { Color, color_of, darkest }

// A wet spot affects the pixels up to this far from it, by its gloss and its shadow.
pub const reach = 8

// Shares are counted out of this.
const whole = 1024
type Share = Int where 0 <= it <= 2 * whole

inline fn as_share(fraction: F64) -> Share { (fraction * F64(whole)).to_int_clamped(0, 2 * whole) }

// Paper is a little darker when it's wet.
const wet_light = 0.95

// One of the paper's small bumps. A hollow shows more of its grounds, and a slope is lit or shaded.
pub data Tooth { hold: u16, light: u16 }

pub fn paper_tooth() -> List<Tooth> {
  bounds = whole_sheet.grown(2)
  var heights = Field(bounds, :fine), rng = random.new(1)
  for y in bounds.top..bounds.bottom {
    for x in bounds.left..bounds.right { heights.add(x, y, rng.float() - 0.5) }
  }

  heights.blur(1)
  List.filled_by(spot_count, spot => {
    (x, y) = (spot % sheet_width, spot / sheet_width)
    Tooth {
      hold: u16(as_share(1.0 - heights.at(x, y))),
      light: u16(as_share(1.0 + 0.06 * facing_light(heights, x, y))),
    }
  })
}

inline fn facing_light(heights: Field, x: Coordinate, y: Coordinate) -> F64 {
  heights.at(x + 1, y + 1) - heights.at(x - 1, y - 1)
}

// What the liquid adds to one pixel. `light` scales its color, and `gloss` mixes that with white.
pub data Look { grounds: Units = 0, light: Share = whole, gloss: Share = 0 }

pub inline fn Look.over(self, tooth: Tooth, dried: Units) -> Color {
  color = color_of(@grounds + min(dried, 2 * darkest) * tooth.hold / whole)
  light = @light * tooth.light / whole
  Color {
    red: @lit(color.red, light),
    green: @lit(color.green, light),
    blue: @lit(color.blue, light),
  }
}

inline fn Look.lit(self, channel: u8, light: Int) -> u8 {
  shaded = min(channel * light / whole, 255)
  if @gloss == 0 { return u8(shaded) }
  u8(shaded + (255 - shaded) * @gloss / whole)
}

// The liquid over one patch. `outline` and `grounds` are blurred alike, and `surface` is blurred
// further, so that it curves down to the edge as a meniscus does.
pub type Film { outline: Field, grounds: Field, surface: Field }

// `afloat` has the grounds that are afloat on each spot of the sheet, and is negative where it's
// dry.
pub fn Film.new(patch: Bounds, afloat: [i16]) -> Film {
  bounds = patch.grown(reach)
  var outline = Field(bounds, :fine), grounds = Field(bounds, :fine)
  for y in max(bounds.top, 0)..min(bounds.bottom, sheet_height) {
    for x in max(bounds.left, 0)..min(bounds.right, sheet_width) {
      amount = afloat[spot_at(x, y)]
      if amount < 0 { continue }
      outline.add(x, y, 1.0)
      grounds.add(x, y, F64(amount))
    }
  }

  outline.blur(1)
  Film { surface: outline.blurred(2), grounds: grounds.blurred(1), outline }
}

pub inline fn Film.look_at(self, x: Coordinate, y: Coordinate) -> Look {
  height = @surface.at(x, y)
  if height < 0.001 { return Look {} }
  if height < 0.999 { return @meniscus_at(x, y, height) }
  Look { grounds: @grounds.at(x, y).to_int_clamped(0, darkest), light: as_share(wet_light) }
}

fn Film.meniscus_at(self, x: Coordinate, y: Coordinate, height: F64) -> Look {
  outline = @outline.at(x, y)
  wet = ramp(outline, 0.3, 0.7)
  slope = facing_light(@surface, x, y)
  shadow = -0.45 * min(slope, 0.0)
  dark_border = 0.4 * wet * (1.0 - outline)
  Look {
    grounds: (wet * @grounds.at(x, y) / max(outline, 0.3)).to_int_clamped(0, darkest),
    light: as_share(blend(1.0, wet_light, wet) - shadow - dark_border),
    gloss: as_share(0.7 * ramp(height, 0.62, 0.85) * ramp(slope, 0.1, 0.28)),
  }
}
