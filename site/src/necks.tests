import ./gesture { Brush }
import ./helpers { cells_where, dumbbell, is_within }
import ./studio { blank_studio, drag, sheet_of, tick }

test "a dumbbell is pinched right across its neck, and not in its pools" {
  cells = dumbbell()
  lost = pinch(cells)
  expect any x in 68..=112 {
    every y in 38..=42 { lost.at(x, y) == 1.0 }
  }

  expect cells.all(cell => 55 < cell.x < 125 or lost.at(cell.x, cell.y) == 0.0)
}

test "a tail that leads nowhere is no neck, whichever way it runs" {
  slope = each(0..=8)
  cells = cells_where((x, y) => {
    is_within(x - 30, y - 30, 25) or (x > 30 and (8 * (y - 30) - slope * (x - 30)).abs() < 24)
  })

  expect middles_of_necks(cells, Field.inland(cells)).is_empty()
}

test "a slight waist is no neck" {
  cells = cells_where((x, y) => is_within(x - 50, y - 50, 30) or is_within(x - 95, y - 50, 30))
  expect middles_of_necks(cells, Field.inland(cells)).is_empty()
}

test "the smallest spill, led into a wide one by the spoon, parts from it and finishes first" {
  set_time_limit(2m)
  var studio = blank_studio(each(0..4))
  for x in [150, 250, 350, 450] {
    drag(edit studio, Brush { tool: :spill, liquid: :weak, size: 10 }, [x])
  }

  drag(edit studio, Brush { tool: :spill, liquid: :espresso, size: 1 }, [600])
  drag(edit studio, Brush { tool: :spoon, liquid: :filter, size: 2 }, [600, 560, 500])
  expect sheet_of(studio).puddles.size == 1
  while sheet_of(studio).puddles
      .any(it => it.cells.size > 5000 and it.cells.any(cell => cell.x == 600)) {
    tick(edit studio, :room)
  }

  // It was poured on about 450 spots.
  expect sheet_of(studio).puddles.any(it => it.cells.count(cell => cell.x > 585) > 150)
  while sheet_of(studio).puddles.any(it => it.cells.any(cell => cell.x > 585)) {
    tick(edit studio, :room)
  }

  expect sheet_of(studio).puddles.any(it => it.cells.size > 5000)
}
