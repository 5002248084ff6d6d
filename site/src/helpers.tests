import ./cells { Cell }

// Reads a drawing in which a digit is a cell's depth and a dot is dry paper.
pub fn cells_from(rows: [Str], grounds: Int = 10) -> List<Cell> {
  var cells = List<Cell>()
  for y, row in rows {
    for x, mark in row.bytes {
      depth = mark.to_digit(10) else continue
      cells.push(Cell { x, y, grounds, depth })
    }
  }

  cells
}
