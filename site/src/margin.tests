import ./helpers { margin_spots, rectangle, square_splash }

test "the margin is the outer 40 spots on all four sides, with square corners" {
  var sheet = Sheet()
  expect state_of(sheet) == :ready
  put_on(edit sheet)
  expect state_of(sheet) == :whole
  expect sheet.wax.area == 150_400 and margin_spots().all(spot => sheet.wax.has(spot))
  for (x, y) in [(39, 400), (1080, 400), (560, 39), (560, 800)] {
    expect sheet.wax.has(y * sheet_width + x)
  }

  for (x, y) in [(40, 40), (1079, 799)] { expect not sheet.wax.has(y * sheet_width + x) }
}

test "one wet spot makes the margin wet, but a puddle that only borders on it doesn't" {
  (x, y, dx, dy) = each((40, 400, -1, 0), (1079, 400, 1, 0), (560, 40, 0, -1), (560, 799, 0, 1))
  var sheet = Sheet()
  sheet.pour(square_splash(:water, x, y, 1))
  expect state_of(sheet) == :ready
  sheet.pour(square_splash(:water, x + dx, y + dy, 1))
  expect state_of(sheet) == :wet
}

test "a margin that lacks one spot isn't whole, however much wax is farther in" {
  (x, y) = each((0, 0), (39, 400), (1119, 839))
  var sheet = Sheet()
  sheet.rub_wax(rectangle(0, 0, 1120, 840))
  expect state_of(sheet) == :whole
  sheet.scrape(rectangle(x, y, 1, 1))
  expect state_of(sheet) == :ready
}
