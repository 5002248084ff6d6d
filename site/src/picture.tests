import random
import ./helpers { drawn_afresh, paste, rectangle, square_splash }

test "wet and dried grounds show where they are, and darker for more" {
  var sheet = Sheet.stained(List.filled_by(spot_count, spot => if spot / sheet_width == 300 {
    400
  } else {
    0
  }))

  sheet.pour(square_splash(:espresso, 100, 20, 40))
  canvas = drawn_afresh(sheet)
  (x, y, blue) = each((40, 120, 232), (120, 40, 44), (700, 300, 143), (700, 301, 232))
  expect (Int(canvas[4 * (y * sheet_width + x) + 2]) - blue).abs() < 10
}

test "redrawing only the stale tiles gives the same picture as drawing it all" {
  var sheet = Sheet(), picture = Picture(), rng = random.new(1)
  var canvas = List.filled(4 * spot_count, u8(0))
  paste(edit canvas, picture.update(sheet))

  // This ends exactly at a tile's edge, so its shadow falls on tiles that are dry.
  sheet.pour(square_splash(:espresso, 50, 50, 70))
  while not sheet.puddles.is_empty() {
    picture.mark_puddles_stale(sheet)
    for _ in 0..40 { sheet.dry(edit rng) }
    paste(edit canvas, picture.update(sheet))
    for index, byte in drawn_afresh(sheet) { expect (Int(canvas[index]) - byte).abs() <= 1 }
  }

  expect picture.update(sheet).is_empty()
}

test "wax is cooler than what's under it, and a thin line stands out on any stain" {
  var sheet = Sheet.stained(List.filled(spot_count, each(0, 150, 400, 900, 1800, 3600, 9000)))
  plain = drawn_afresh(sheet)
  sheet.rub_wax(rectangle(100, 100, 4, 60) + rectangle(200, 100, 60, 60))
  waxed = drawn_afresh(sheet)
  for x in 90..270 {
    at = 4 * (130 * sheet_width + x)
    (red, blue) = (Int(waxed[at]) - plain[at], Int(waxed[at + 2]) - plain[at + 2])
    if 100 <= x < 104 {
      expect blue - red > 40
    } else if 200 <= x < 260 {
      expect blue - red > 15
    } else {
      expect waxed[at..at + 4] == plain[at..at + 4]
    }
  }
}
