import ./helpers { cells_where, dumbbell, is_within }

test "a dumbbell is pinched right across its neck, and not in its pools" {
  cells = dumbbell()
  lost = pinch(cells)
  expect any x in 68..=112 {
    every y in 38..=42 { lost.at(x, y) == 1.0 }
  }

  expect cells.all(cell => 55 < cell.x < 125 or lost.at(cell.x, cell.y) == 0.0)
}

test "a tail that leads nowhere is no neck, whichever way it runs" {
  slope = each(0..=8)
  cells = cells_where((x, y) => {
    is_within(x - 30, y - 30, 25) or (x > 30 and (8 * (y - 30) - slope * (x - 30)).abs() < 24)
  })

  expect middles_of_necks(cells, Field.inland(cells)).is_empty()
}

test "a slight waist is no neck" {
  cells = cells_where((x, y) => is_within(x - 50, y - 50, 30) or is_within(x - 95, y - 50, 30))
  expect middles_of_necks(cells, Field.inland(cells)).is_empty()
}
