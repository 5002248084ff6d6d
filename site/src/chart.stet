// Finds a puddle's cells by where they are, and works out which of them are joined.
import ./cells { Bounds, Cell, Coordinate }

const dry = -1

// Liquid joins across a cell's sides, and not across its corners.
const sides = [(-1, 0), (1, 0), (0, -1), (0, 1)]

pub type Chart { bounds: Bounds, indexes: List<i32>, pub readonly cells: ProofOnly<List<Cell>> }
  // Each cell's slot is filled, and each slot that's filled names a cell that's there.
  claim every cell in @cells {
    @bounds.has(cell.x, cell.y)
      and @indexes.get(slot_of(@bounds, cell.x, cell.y)) is some(index)
      and index != dry
  }
  claim every slot, index in @indexes {
    index == dry or (@cells.get(index) is some(cell) and slot_of(@bounds, cell.x, cell.y) == slot)
  }

spec fn slot_of(bounds: Bounds, x: Int, y: Int) -> Int {
  (y - bounds.top) * (bounds.right - bounds.left) + x - bounds.left
}

pub fn Chart.new(cells: [Cell]) -> Chart {
  claim result.cells == cells

  bounds = Bounds.around(cells)
  var indexes = List.filled(bounds.width() * bounds.height(), i32(dry))
  for index, cell in cells {
    indexes[(cell.y - bounds.top) * bounds.width() + cell.x - bounds.left] = i32(index)
  }

  Chart { bounds, indexes, cells: proof_only(cells) }
}

// Returns the index of the cell that's at this place, if there is one.
pub inline fn Chart.find(self, x: Coordinate, y: Coordinate) -> Int? {
  claim match result {
    some(found) => @cells.get(found) is some(cell) and cell.x == x and cell.y == y
    none => every cell in @cells { cell.x != x or cell.y != y }
  }

  if not @bounds.has(x, y) { return none }
  index: Int = @indexes[(y - @bounds.top) * @bounds.width() + x - @bounds.left]
  if index == dry { none } else { index }
}

// Whether the cell is on one of the chart's, or beside one.
pub fn Chart.touches(self, cell: Cell) -> Bool {
  @find(cell.x, cell.y) is not none
    or sides.any(((dx, dy)) => @find(cell.x + dx, cell.y + dy) is not none)
}

// Numbers the separate pools from 0. Returns each cell's number, and how many pools there are.
pub fn number_pools(cells: [Cell]) -> (List<Int>, Size) {
  chart = Chart(cells)
  var numbers = List.filled(cells.size, dry), count: Size = 0, reached = List<Int>()
  for start in 0..cells.size {
    if numbers[start] != dry { continue }
    numbers[start] = count
    reached.push(start)
    while reached.pop() is some(index) {
      for (dx, dy) in sides {
        next = chart.find(cells[index].x + dx, cells[index].y + dy) else continue
        if numbers[next] != dry { continue }
        numbers[next] = count
        reached.push(next)
      }
    }

    count += 1
  }

  (numbers, count)
}
