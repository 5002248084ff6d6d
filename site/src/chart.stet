// Finds a puddle's cells by where they are, and works out which of them are joined.
import ./cells { Bounds, Cell, Coordinate, cells_on, has_no_spot_twice }

const dry = -1

// Liquid joins across a cell's sides, and not across its corners.
const sides = [(-1, 0), (1, 0), (0, -1), (0, 1)]

pub type Chart { bounds: Bounds, indexes: List<i32>, pub readonly cells: ProofOnly<List<Cell>> }
  // Each cell's slot is filled, and each slot that's filled names a cell that's there.
  claim every cell in @cells {
    @bounds.has(cell.x, cell.y)
      and @indexes.get(slot_of(@bounds, cell.x, cell.y)) is some(index)
      and index != dry
  }
  claim every slot, index in @indexes {
    index == dry or (@cells.get(index) is some(cell) and slot_of(@bounds, cell.x, cell.y) == slot)
  }

spec fn slot_of(bounds: Bounds, x: Int, y: Int) -> Int {
  (y - bounds.top) * (bounds.right - bounds.left) + x - bounds.left
}

pub fn Chart.new(cells: [Cell]) -> Chart {
  claim result.cells == cells

  bounds = Bounds.around(cells)
  var indexes = List.filled(bounds.width() * bounds.height(), i32(dry))
  for index, cell in cells {
    indexes[(cell.y - bounds.top) * bounds.width() + cell.x - bounds.left] = i32(index)
  }

  Chart { bounds, indexes, cells: proof_only(cells) }
}

// Returns the index of the cell that's at this place, if there is one.
pub inline fn Chart.find(self, x: Coordinate, y: Coordinate) -> Int? {
  claim match result {
    some(found) => @cells.get(found) is some(cell) and cell.x == x and cell.y == y
    none => every cell in @cells { cell.x != x or cell.y != y }
  }

  if not @bounds.has(x, y) { return none }
  index: Int = @indexes[(y - @bounds.top) * @bounds.width() + x - @bounds.left]
  if index == dry { none } else { index }
}

// Whether the cell is on one of the chart's, or beside one.
pub fn Chart.touches(self, cell: Cell) -> Bool {
  @find(cell.x, cell.y) is not none
    or sides.any(((dx, dy)) => @find(cell.x + dx, cell.y + dy) is not none)
}

pub spec fn share_a_side(a: Cell, b: Cell) -> Bool {
  (a.x == b.x and (a.y - b.y).abs() == 1) or (a.y == b.y and (a.x - b.x).abs() == 1)
}

// Whether these spots can be taken away from the other cells without parting any two neighbors.
pub spec fn is_clean_cut(spots: Set<Int>, cells: [Cell]) -> Bool {
  every a in cells {
    every b in cells {
      if share_a_side(a, b) { spots.has(a.spot()) == spots.has(b.spot()) }
    }
  }
}

spec fn neighbors_share_number(cells: [Cell], numbers: [Int], index: Int) -> Bool {
  numbers.size == cells.size and 0 <= index < cells.size and every other, cell in cells {
    if share_a_side(cells[index], cell) { numbers[other] == numbers[index] }
  }
}

// No clean cut parts two cells that have the same number.
spec fn each_number_is_joined(cells: [Cell], numbers: [Int]) -> Bool {
  numbers.size == cells.size and every spots: Set<Int> {
    if is_clean_cut(spots, cells) {
      every i, a in cells {
        every j, b in cells {
          if numbers[i] == numbers[j] and numbers[i] != dry {
            spots.has(a.spot()) == spots.has(b.spot())
          }
        }
      }
    }
  }
}

proof fn spots_differ(cells: [Cell]) {
  require has_no_spot_twice(cells)
  claim cells.all_distinct(cell => cell.spot())

  prove every later, cell in cells { cells_on(cells[..later], cell.spot()) == 0 }
}

// Numbers the separate pools from 0. Returns each cell's number, and how many pools there are.
pub fn number_pools(cells: [Cell]) -> (List<Int>, Size) {
  proved require has_no_spot_twice(cells)
  claim every index in 0..cells.size { neighbors_share_number(cells, result.0, index) }
  claim each_number_is_joined(cells, result.0)
  claim every number in result.0 { 0 <= number < result.1 }
  claim every number in 0..result.1 { result.0.has(number) }

  proof spots_differ(cells)
  chart = Chart(cells)
  var numbers = List.filled(cells.size, dry), count: Size = 0, reached = List<Int>()
  for start in 0..cells.size {
    // Each pool that has been numbered is whole, and joined.
    invariant reached.is_empty() and each_number_is_joined(cells, numbers)
    invariant every number in 0..count { numbers.has(number) }
    invariant every i, number in numbers {
      if number == dry {
        i >= start
      } else {
        number < count and neighbors_share_number(cells, numbers, i)
      }
    }

    if numbers[start] != dry { continue }
    numbers[start] = count
    reached.push(start)
    spec before = numbers
    while reached.pop() is some(index) {
      // The pool grows outward from `start`. Only the cells in `reached` may have neighbors to add.
      invariant each_number_is_joined(cells, numbers)
      invariant every i, number in numbers {
        number == before[i] or (before[i] == dry and number == count)
      }

      invariant every i in reached { numbers.get(i) == count }
      invariant every i, number in numbers {
        number == dry or reached.has(i) or neighbors_share_number(cells, numbers, i)
      }

      for side, (dx, dy) in sides {
        invariant each_number_is_joined(cells, numbers)
        invariant every i, number in numbers {
          number == before[i] or (before[i] == dry and number == count)
        }

        invariant numbers.get(index) == count and every i in reached { numbers.get(i) == count }
        invariant every i, number in numbers {
          number == dry or i == index or reached.has(i) or neighbors_share_number(cells, numbers, i)
        }

        invariant every i, cell in cells {
          every done in 0..side {
            if cell.x == cells[index].x + sides[done].0
                and cell.y == cells[index].y + sides[done].1 {
              numbers[i] == count
            }
          }
        }

        next = chart.find(cells[index].x + dx, cells[index].y + dy) else continue
        if numbers[next] != dry { continue }
        numbers[next] = count
        reached.push(next)
      }

      prove every i, cell in cells {
        (x, y) = (cells[index].x, cells[index].y)
        (if cell.x == x + sides[0].0 and cell.y == y + sides[0].1 { numbers[i] == count })
          and (if cell.x == x + sides[1].0 and cell.y == y + sides[1].1 { numbers[i] == count })
          and (if cell.x == x + sides[2].0 and cell.y == y + sides[2].1 { numbers[i] == count })
          and (if cell.x == x + sides[3].0 and cell.y == y + sides[3].1 { numbers[i] == count })
      }

      prove neighbors_share_number(cells, numbers, index)
    }

    count += 1
  }

  (numbers, count)
}
