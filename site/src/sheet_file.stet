// The form in which a painting is kept between visits: a heading, and then the whole sheet.
import bytes { Bytes }
import leb128
import ./cells { Units, spot_count }
import ./drying { longest_slip }
import ./puddle { Edge, Puddle, are_separate_pools, spreading_ticks }
import ./sheet { Sheet }
import ./wax { Wax }

const heading = "coffee rings 2\n"

// Earlier pages kept no puddles. Their files have this heading, and then each spot's grounds.
const dry_heading = "coffee rings 1\n"

// This would blacken the whole sheet over 500 times. A damaged file could have more, and its sums
// would overflow if they gathered on one spot.
const most_grounds = 5_000_000_000_000

// This would flood the sheet ten million times. Much more would overflow a puddle's thickness.
const most_water = 10_000_000_000_000_000

data Contents is Bytes {
  stain: List<Units>,
  puddles: List<Puddle> = [],
  evaporated: Units = 0,
  wax: List<Bool>? = none,  // Whether each spot is waxed, if any is.
}

// Whether the file has all of this sheet: every spot's grounds and wax, and every puddle just as it
// is.
pub spec fn holds(file: [u8], sheet: Sheet) -> Bool {
  file.starts_with(heading) and any contents: Contents {
    bytes.spells(file[heading.size..], contents)
      and contents.stain == sheet.stain
      and contents.puddles == sheet.puddles
      and contents.evaporated == sheet.evaporated
      and if contents.wax is some(spots) { spots == sheet.wax.spots } else { sheet.wax.area == 0 }
  }
}

pub fn encode(sheet: Sheet) -> List<u8> {
  claim holds(result, sheet)

  contents = Contents {
    stain: sheet.stain,
    puddles: sheet.puddles,
    evaporated: sheet.evaporated,
    wax: if sheet.wax.area > 0 { sheet.wax.spots } else { none },
  }

  concat([heading, bytes.encode(contents)])
}

// Returns none unless the file has a sheet that's safe to pour on and dry.
pub fn decode(file: [u8]) -> Sheet? {
  claim if result is some(sheet) {
    sheet.grounds_poured <= most_grounds and sheet.water_poured <= most_water
  }

  claim every kept: Sheet {
    if holds(file, kept) and result is some(sheet) { sheet == kept }
  }

  contents = try read(file)
  if contents.stain.size != spot_count or not contents.is_within_limits() { return none }
  sheet = try contents.into_sheet()
  is_sound = are_separate_pools(sheet.puddles) and sheet.puddles.all(it => is_possible(it.edge))
  if is_sound { sheet } else { none }
}

// Undoes `encode`. A file that has come from the browser needs `decode` instead.
pub fn unpack(file: [u8]) -> Sheet {
  claim every kept: Sheet {
    if holds(file, kept) { result == kept }
  }

  contents = read(file) else panic("`encode` wrote it")
  contents.into_sheet() else panic("it was a sheet")
}

fn read(file: [u8]) -> Contents? {
  if file.strip_prefix(heading) is some(body) { return bytes.try_decode<Contents>(body) }

  body = try file.strip_prefix(dry_heading)
  var stain = List<Units>(), at = 0
  for _ in 0..spot_count { stain.push(try Int.of(try leb128.read(body, edit at))) }

  if at == body.size { Contents { stain } } else { none }
}

fn Contents.into_sheet(take self) -> Sheet? {
  Contents { stain, puddles, evaporated, wax } = take self
  spots = wax else return Sheet.restored(stain, puddles, evaporated, Wax())
  if spots.size != spot_count { return none }
  Sheet.restored(stain, puddles, evaporated, Wax.on(spots))
}

fn Contents.is_within_limits(self) -> Bool {
  afloat = @puddles.sum(puddle => puddle.cells.sum(cell => i128(cell.grounds)))
  afloat + @stain.sum(grounds => i128(grounds)) <= most_grounds
    and @puddles.sum(puddle => i128(puddle.water)) + @evaporated <= most_water
}

fn is_possible(edge: Edge) -> Bool {
  match edge {
    :spreading(ticks) => ticks <= spreading_ticks
    :holding(down_to) => 0 <= down_to <= most_water
    :slipping(ticks, slipped_at) => ticks <= longest_slip and 0 <= slipped_at <= most_water
  }
}
