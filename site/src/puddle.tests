import ./helpers { cells_from }

test "a puddle in one piece stays as it is" {
  puddle = Puddle { cells: cells_from(["33.33", "33133"]), water: 100 }
  expect puddle.split() == [puddle]
}

test "pools share the water by volume, and keep their own grounds" {
  pools = Puddle { cells: cells_from(["11.9.1", "11...."]), water: 100 }.split()
  expect pools.map(pool => pool.water) == [28, 64, 8]
  expect pools.map(pool => pool.grounds()) == [40, 10, 10]
}

test "cells that meet only at a corner are separate pools" {
  expect Puddle { cells: cells_from(["1.", ".1"]), water: 1 }.split().size == 2
}

fn are_neighbors(a: Cell, b: Cell) -> Bool { (a.x - b.x).abs() + (a.y - b.y).abs() == 1 }

fn is_one_piece(cells: [Cell]) -> Bool {
  var reached: List<Cell> = [cells[0]]
  for _ in cells {
    reached =
      cells.filter(cell => reached.any(other => other == cell or are_neighbors(other, cell)))
  }

  reached.size == cells.size
}

test "any shape splits into whole pools that don't touch" (pattern: u32, water: u32) {
  var cells: List<Cell> = [Cell { x: 5, y: 5 }]
  for bit in 0..32 {
    if ((pattern >> bit) & 1) == 1 { cells.push(Cell { x: bit % 6, y: bit / 6, grounds: bit }) }
  }

  pools = Puddle { cells, water }.split()
  expect pools.sum(pool => pool.cells.size) == cells.size
  for cell in cells { expect pools.count(pool => pool.cells.has(cell)) == 1 }
  for index, pool in pools {
    expect is_one_piece(pool.cells)
    for other in pools[..index] {
      expect not pool.cells.any(a => other.cells.any(b => are_neighbors(a, b)))
    }
  }
}

test "an edge lets go of its thinnest cells, and never parts two that tie" {
  var puddle = Puddle { cells: cells_from(["5291273"]), water: 100 }
  expect puddle.let_go(2).map(cell => cell.x) == [3]
  expect puddle.let_go(2).map(cell => cell.x) == [1, 4]
  expect puddle.cells.map(cell => cell.depth) == [5, 9, 7, 3]
}

test "an edge never lets go of the deepest cells" {
  var puddle = Puddle { cells: cells_from(["4144"]), water: 100 }
  expect puddle.let_go(99).size == 1
  expect puddle.let_go(99).is_empty()
}
