// Draws a sheet as pixels. Only the tiles that may have changed are drawn again.
import random
import ./cells { Bounds, Units, sheet_height, sheet_width, spot_count, whole_sheet }
import ./field { Field, ramp }
import ./sepia { color_of }
import ./sheet { Sheet }

const tile_side = 56
const tile_columns = sheet_width / tile_side
const tile_rows = sheet_height / tile_side

// A wet spot affects the pixels up to this far from it, by its gloss and its shadow.
const reach = 8

// `pixels` has four bytes for each, which are red, green, blue and alpha.
pub data Patch { bounds: Bounds, pixels: List<u8> }

pub type Picture {
  tooth: Field,       // The paper's small bumps, which catch both light and grounds.
  afloat: List<i32>,  // The grounds afloat on each spot, or -1 where it's dry.
  stale_tiles: List<Bool>,
}

pub fn Picture.new() -> Picture {
  Picture {
    tooth: paper_tooth(),
    afloat: List.filled(spot_count, i32(-1)),
    stale_tiles: List.filled(tile_columns * tile_rows, true),
  }
}

fn paper_tooth() -> Field {
  bounds = whole_sheet.grown(2)
  var tooth = Field(bounds, :fine), rng = random.new(1)
  for y in bounds.top..bounds.bottom {
    for x in bounds.left..bounds.right { tooth.add(x, y, 8.0 * (rng.float() - 0.5)) }
  }

  tooth.blurred(1)
}

pub fn Picture.mark_all_stale(edit self) { @stale_tiles.fill(true) }

// Call this before a tick that follows a pour, since a small drip can dry before it's ever drawn.
pub fn Picture.mark_puddles_stale(edit self, sheet: Sheet) {
  for puddle in sheet.puddles {
    for cell in puddle.cells {
      (left, right) = (tile_of(cell.x - reach, sheet_width), tile_of(cell.x + reach, sheet_width))
      for y in [cell.y - reach, cell.y + reach] {
        row = tile_of(y, sheet_height)
        @stale_tiles[row * tile_columns + left] = true
        @stale_tiles[row * tile_columns + right] = true
      }
    }
  }
}

inline fn tile_of(position: Int, limit: Int) -> Int {
  u32(position.clamp(0, limit - 1)) / tile_side
}

// Returns a patch for each run of stale tiles.
pub fn Picture.update(edit self, sheet: Sheet) -> List<Patch> {
  var to_draw = replace(edit @stale_tiles, List.filled(tile_columns * tile_rows, false))

  // What's wet now has to be drawn this time, and next time too, when it may have dried.
  @mark_puddles_stale(sheet)
  for tile, is_wet in @stale_tiles { to_draw[tile] = to_draw[tile] or is_wet }

  @afloat.fill(-1)
  for puddle in sheet.puddles {
    for cell in puddle.cells { @afloat[cell.spot()] = i32(min(cell.grounds, 1_000_000)) }
  }

  runs_of(to_draw).map(bounds => @draw(bounds, sheet.stain))
}

fn runs_of(tiles: [Bool]) -> List<Bounds> {
  var runs = List<Bounds>()
  for tile, is_stale in tiles {
    if not is_stale { continue }
    (left, top) = (tile % tile_columns * tile_side, tile / tile_columns * tile_side)
    if left > 0 and tiles[tile - 1] {
      runs[runs.size - 1].right += tile_side
    } else {
      runs.push(Bounds { left, top, right: left + tile_side, bottom: top + tile_side })
    }
  }

  runs
}

// The liquid over one patch. `outline` and `grounds` are blurred alike, and `surface` is blurred
// further, so that it curves down to the edge as a meniscus does.
data Film { outline: Field, grounds: Field, surface: Field }

fn Picture.film_over(self, patch: Bounds) -> Film {
  bounds = patch.grown(reach)
  var outline = Field(bounds, :fine), grounds = Field(bounds, :fine)
  for y in max(bounds.top, 0)..min(bounds.bottom, sheet_height) {
    for x in max(bounds.left, 0)..min(bounds.right, sheet_width) {
      afloat = @afloat[y * sheet_width + x]
      if afloat < 0 { continue }
      outline.add(x, y, 1.0)
      grounds.add(x, y, F64(afloat))
    }
  }

  outline.blur(1)
  Film { surface: outline.blurred(2), grounds: grounds.blurred(1), outline }
}

fn Picture.draw(self, bounds: Bounds, stain: [Units]) -> Patch {
  film = @film_over(bounds)
  var pixels = List.filled(4 * bounds.width() * bounds.height(), u8(255)), at = 0
  for y in bounds.top..bounds.bottom {
    for x in bounds.left..bounds.right {
      var look = @dry_look(x, y, stain[y * sheet_width + x])
      if film.surface.at(x, y) > 0.001 { film.cover(x, y, edit look) }
      color = color_of(look.grounds)
      pixels[at] = look.lit(color.red)
      pixels[at + 1] = look.lit(color.green)
      pixels[at + 2] = look.lit(color.blue)
      at += 4
    }
  }

  Patch { bounds, pixels }
}

// What shows at one pixel. `light` scales its color, and `gloss` mixes that with white.
data Look { grounds: F64, light: F64, gloss: F64 = 0.0 }

inline fn Look.lit(self, channel: F64) -> u8 {
  u8((channel * @light * (1.0 - @gloss) + 255.0 * @gloss).to_int_clamped(0, 255))
}

// The light comes from the top left, so this is positive on a slope that faces it.
inline fn facing_light(heights: Field, x: Int, y: Int) -> F64 {
  heights.at(x + 1, y + 1) - heights.at(x - 1, y - 1)
}

inline fn Picture.dry_look(self, x: Int, y: Int, dried: Units) -> Look {
  Look {
    grounds: F64(dried) * (1.0 - 0.12 * @tooth.at(x, y)),
    light: 1.0 + 0.008 * facing_light(@tooth, x, y),
  }
}

inline fn Film.cover(self, x: Int, y: Int, edit look: Look) {
  (outline, height) = (@outline.at(x, y), @surface.at(x, y))
  wet = ramp(outline, 0.3, 0.7)
  slope = facing_light(@surface, x, y)
  look.grounds += wet * @grounds.at(x, y) / max(outline, 0.3)
  look.light *= 1.0 - 0.05 * wet + 0.45 * min(slope, 0.0) - 0.4 * wet * (1.0 - outline)
  look.gloss = 0.6 * ramp(height, 0.62, 0.85) * ramp(slope, 0.12, 0.3)
}
