import ./helpers { dumbbell }

fn index_at(cells: [Cell], x: Int) -> Int {
  cells.find_where(cell => cell.x == x and cell.y == 40) else panic("that spot is dry")
}

test "a neck is thinner than the pools that it joins, however the paper buckles" {
  cells = dumbbell()
  found = depths(cells, u64(each(0..20)))
  expect found[index_at(cells, 90)] < min(found[index_at(cells, 40)], found[index_at(cells, 140)])
}

test "the pull is strongest just inside the edge, and there's none in the middle" {
  cells = dumbbell()
  found = pulls(cells, u64(each(0..5)))
  expect found[index_at(cells, 14)] > 4 * found[index_at(cells, 21)] > 0
  expect found[index_at(cells, 40)] == 0
}
