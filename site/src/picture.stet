// Draws a sheet as pixels. Only the tiles that may have changed are drawn again.
import ./cells { Bounds, Units, sheet_height, sheet_width, spot_at, spot_count }
import ./look { Film, Tooth, paper_tooth, reach }
import ./sepia { darkest }
import ./sheen
import ./sheet { Sheet }

const tile_side = 40
const tile_columns = sheet_width / tile_side
const tile_rows = sheet_height / tile_side

// `pixels` has four bytes for each, which are red, green, blue and alpha.
pub data Patch { bounds: Bounds, pixels: List<u8> }

pub type Picture {
  tooth: List<Tooth>,
  afloat: List<i16>,  // The grounds afloat on each spot, or -1 where it's dry.
  stale_tiles: List<Bool>,
}

pub fn Picture.new() -> Picture {
  Picture {
    tooth: paper_tooth(),
    afloat: List.filled(spot_count, i16(-1)),
    stale_tiles: List.filled(tile_columns * tile_rows, true),
  }
}

pub fn Picture.mark_all_stale(edit self) { @stale_tiles.fill(true) }

pub fn Picture.mark_stale(edit self, changed: Bounds) {
  near = changed.grown(reach)
  for row in tile_of(near.top, sheet_height)..=tile_of(near.bottom, sheet_height) {
    for column in tile_of(near.left, sheet_width)..=tile_of(near.right, sheet_width) {
      @stale_tiles[row * tile_columns + column] = true
    }
  }
}

// Call this before a tick that follows a pour, since a small drip can dry before it's ever drawn.
pub fn Picture.mark_puddles_stale(edit self, sheet: Sheet) {
  for puddle in sheet.puddles {
    for cell in puddle.cells {
      (left, right) = (tile_of(cell.x - reach, sheet_width), tile_of(cell.x + reach, sheet_width))
      for y in [cell.y - reach, cell.y + reach] {
        row = tile_of(y, sheet_height)
        @stale_tiles[row * tile_columns + left] = true
        @stale_tiles[row * tile_columns + right] = true
      }
    }
  }
}

inline fn tile_of(position: Int, limit: Int) -> Int {
  u32(position.clamp(0, limit - 1)) / tile_side
}

// Returns a patch for each run of stale tiles.
pub fn Picture.update(edit self, sheet: Sheet) -> List<Patch> {
  var to_draw = replace(edit @stale_tiles, List.filled(tile_columns * tile_rows, false))

  // What's wet now has to be drawn this time, and next time too, when it may have dried.
  @mark_puddles_stale(sheet)
  for tile, is_wet in @stale_tiles { to_draw[tile] = to_draw[tile] or is_wet }

  var patches = @draw_tiles(to_draw, sheet)
  for edit patch in patches { sheen.glaze(edit patch.pixels, patch.bounds, sheet.wax) }

  patches
}

// Returns patches for the whole sheet.
pub fn Picture.without_wax(edit self, sheet: Sheet) -> List<Patch> {
  @draw_tiles(List.filled(tile_columns * tile_rows, true), sheet)
}

fn Picture.draw_tiles(edit self, tiles: [Bool], sheet: Sheet) -> List<Patch> {
  @afloat.fill(-1)
  for puddle in sheet.puddles {
    for cell in puddle.cells { @afloat[cell.spot()] = i16(min(cell.grounds, darkest)) }
  }

  runs_of(tiles).map(bounds => @draw(bounds, sheet.stain))
}

fn runs_of(tiles: [Bool]) -> List<Bounds> {
  var runs = List<Bounds>()
  for tile, is_stale in tiles {
    if not is_stale { continue }
    (left, top) = (tile % tile_columns * tile_side, tile / tile_columns * tile_side)
    if left > 0 and tiles[tile - 1] {
      runs[runs.size - 1].right += tile_side
    } else {
      runs.push(Bounds { left, top, right: left + tile_side, bottom: top + tile_side })
    }
  }

  runs
}

fn Picture.draw(self, bounds: Bounds, stain: [Units]) -> Patch {
  film = Film(bounds, @afloat)
  var pixels = List.filled(4 * bounds.width() * bounds.height(), u8(255)), at = 0
  for y in bounds.top..bounds.bottom {
    for x in bounds.left..bounds.right {
      spot = spot_at(x, y)
      color = film.look_at(x, y).over(@tooth[spot], stain[spot])
      pixels[at] = color.red
      pixels[at + 1] = color.green
      pixels[at + 2] = color.blue
      at += 4
    }
  }

  Patch { bounds, pixels }
}
