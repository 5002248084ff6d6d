// The figures that the page shows about a sheet.
import ./sheet { Sheet }

const units_in_a_milliliter = 10_000_000

pub data Reading {
  pools: Int = 0,
  water: Int = 0,
  grounds: Int = 0,
  afloat: Int = 0,
  has_wax: Bool = false,
}

pub fn Reading.of(sheet: Sheet) -> Reading {
  claim result.water == sheet.puddles.sum(puddle => puddle.water)
  claim result.grounds - result.afloat == sheet.stain.sum()

  Reading {
    pools: sheet.puddles.size,
    water: sheet.water_poured - sheet.evaporated,
    grounds: sheet.grounds_poured,
    afloat: sheet.puddles.sum(puddle => puddle.grounds()),
    has_wax: sheet.wax.area > 0,
  }
}

pub fn Reading.has_picture(self) -> Bool { @pools != 0 or @grounds != 0 }
pub fn Reading.is_blank(self) -> Bool { not @has_picture() and not @has_wax }

// This rounds up, so that it only says 0.0 when the sheet is dry.
pub fn Reading.milliliters(self) -> Text {
  tenths = (10 * @water).ceil_div(units_in_a_milliliter)
  "{tenths / 10}.{tenths % 10} ml"
}

// This rounds down, so that it only says 100% when the last unit has settled.
pub fn Reading.settled(self) -> Text {
  if @grounds == 0 { "–" } else { "{100 * (@grounds - @afloat) / @grounds}%" }
}

expect Reading { water: 1 }.milliliters() == "0.1 ml"
expect Reading { water: 123_000_000 }.milliliters() == "12.3 ml"
expect Reading { grounds: 1000, afloat: 1 }.settled() == "99%"
expect Reading {}.settled() == "–"
