// A border of wax around the sheet, which gives a wash a straight white edge.
import ./cells { Spot, sheet_width, spot_count, whole_sheet }
import ./puddle { is_wet }
import ./sheet { Sheet, changed_only_wax }

const inside = whole_sheet.grown(-40)

// The outer 40 spots of a sheet that's 1,120 by 840.
pub spec fn is_in_margin(spot: Spot) -> Bool {
  (x, y) = (spot % 1120, spot / 1120)
  x < 40 or x >= 1080 or y < 40 or y >= 800
}

pub spec fn is_whole(sheet: Sheet) -> Bool {
  every spot: Spot {
    if is_in_margin(spot) { sheet.wax.has(spot) }
  }
}

pub spec fn is_dry(sheet: Sheet) -> Bool {
  every spot: Spot {
    if is_in_margin(spot) { not is_wet(sheet.puddles, spot) }
  }
}

// A margin is `ready` if it's dry all round, and some of it has no wax.
pub type State = wet | ready | whole

pub fn state_of(sheet: Sheet) -> State {
  claim (result == :wet) == not is_dry(sheet)
  claim (result == :whole) == is_whole(sheet)

  prove every puddle in sheet.puddles {
    every cell in puddle.cells {
      is_wet(sheet.puddles, cell.spot()) and is_in_margin(cell.spot()) != inside.has(cell.x, cell.y)
    }
  }

  if sheet.puddles.any(it => it.cells.any(cell => not inside.has(cell.x, cell.y))) { return :wet }
  if spots().all(spot => sheet.wax.has(spot)) { :whole } else { :ready }
}

// Wax skips a wet spot, and a later pour could mark the gap. So the margin has to be dry.
pub fn put_on(edit sheet: Sheet) {
  proved require is_dry(sheet)
  claim changed_only_wax(old sheet, sheet)
  claim every spot: Spot {
    sheet.wax.has(spot) == (is_in_margin(spot) or old sheet.wax.has(spot))
  }

  sheet.rub_wax(spots())
}

fn spots() -> List<Spot> {
  claim every spot: Spot { result.has(spot) == is_in_margin(spot) }

  var found = List<Spot>()
  for spot in 0..spot_count {
    if not inside.has(spot % sheet_width, spot / sheet_width) { found.push(spot) }
  }

  found
}
