import ./cells { Cell }
import ./splash { Drop, Liquid, Splash }

// Reads a drawing in which a digit is a cell's depth and a dot is dry paper.
pub fn cells_from(rows: [Str], grounds: Int = 10) -> List<Cell> {
  var cells = List<Cell>()
  for y, row in rows {
    for x, mark in row.bytes {
      depth = mark.to_digit(10) else continue
      cells.push(Cell { x, y, grounds, depth })
    }
  }

  cells
}

// The cells in the sheet's top left corner that pass the test.
pub fn cells_where(is_wet: fn(Int, Int) -> Bool, grounds: Int = 500) -> List<Cell> {
  var cells = List<Cell>()
  for y in 0..120 {
    for x in 0..200 {
      if is_wet(x, y) { cells.push(Cell { x, y, grounds }) }
    }
  }

  cells
}

pub fn is_within(dx: Int, dy: Int, radius: Int) -> Bool { dx * dx + dy * dy <= radius * radius }

// Two round pools, around (40, 40) and (140, 40), with a narrow neck between them.
pub fn dumbbell() -> List<Cell> {
  cells_where((x, y) => {
    is_within(x - 40, y - 40, 28)
      or is_within(x - 140, y - 40, 28)
      or (40 < x < 140 and 37 < y < 43)
  })
}

pub fn square_splash(liquid: Liquid, left: Int, top: Int, side: Int) -> Splash {
  drops =
    List.filled_by(side * side, at => Drop { x: left + at % side, y: top + at / side, water: 1000 })
  Splash { liquid, drops }
}
