import random
import ./blot { Point }
import ./gesture { Brush }
import ./helpers { drawn_afresh, paste, rectangle, square_splash }
import ./sheet_file
import ./studio { blank_studio, obey, open, redraw, sheet_of, sized, stroke, tick, unkept }

test "wet and dried grounds show where they are, and darker for more" {
  var sheet = Sheet.stained(List.filled_by(spot_count, spot => if spot / sheet_width == 300 {
    400
  } else {
    0
  }))

  sheet.pour(square_splash(:espresso, 100, 20, 40))
  canvas = drawn_afresh(sheet)
  (x, y, blue) = each((40, 120, 232), (120, 40, 44), (700, 300, 143), (700, 301, 232))
  expect (Int(canvas[4 * (y * sheet_width + x) + 2]) - blue).abs() < 10
}

test "redrawing only the stale tiles gives the same picture as drawing it all" {
  var sheet = Sheet(), picture = Picture(), rng = random.new(1)
  var canvas = List.filled(4 * spot_count, u8(0))
  paste(edit canvas, picture.update(sheet))

  // This ends exactly at a tile's edge, so its shadow falls on tiles that are dry.
  sheet.pour(square_splash(:espresso, 50, 50, 70))
  while not sheet.puddles.is_empty() {
    picture.mark_puddles_stale(sheet)
    for _ in 0..40 { sheet.dry(edit rng) }
    paste(edit canvas, picture.update(sheet))
    for index, byte in drawn_afresh(sheet) { expect (Int(canvas[index]) - byte).abs() <= 1 }
  }

  expect picture.update(sheet).is_empty()
}

test "wax is cooler than what's under it, and a thin line stands out on any stain" {
  var sheet = Sheet.stained(List.filled(spot_count, each(0, 150, 400, 900, 1800, 3600, 9000)))
  plain = drawn_afresh(sheet)
  sheet.rub_wax(rectangle(100, 100, 4, 60) + rectangle(200, 100, 60, 60))
  waxed = drawn_afresh(sheet)
  for x in 90..270 {
    at = 4 * (130 * sheet_width + x)
    (red, blue) = (Int(waxed[at]) - plain[at], Int(waxed[at + 2]) - plain[at + 2])
    if 100 <= x < 104 {
      expect blue - red > 40
    } else if 200 <= x < 260 {
      expect blue - red > 15
    } else {
      expect waxed[at..at + 4] == plain[at..at + 4]
    }
  }
}

test "a speck that dries between two frames is still drawn" {
  var studio = open(sheet_file.encode(Sheet()), 1)
  _ = redraw(edit studio)
  spoon = Brush { tool: :spoon, liquid: :espresso, size: 1 }
  obey(edit studio, :hand(:press(spoon, Point { x: 300.0, y: 100.0 })))
  obey(edit studio, :hand(:lift))
  while not sheet_of(studio).puddles.is_empty() { tick(edit studio, :dryer) }

  expect redraw(edit studio).any(patch => patch.bounds.has(300, 100))
}

test "each stroke of wax or the scraper is drawn as it would be afresh" {
  var studio = blank_studio(1), canvas = List.filled(4 * spot_count, u8(0))

  // The scraper's line ends at a tile's edge, so it gives the wax in the next tile an edge too.
  for (brush, y) in [(sized(:wax, 10), 400), (sized(:scraper, 1), 397)] {
    paste(edit canvas, redraw(edit studio))
    stroke(edit studio, brush, [(100, y), (700, y)])
    paste(edit canvas, redraw(edit studio))
    is_same = canvas == drawn_afresh(sheet_of(studio))
    expect is_same
  }
}

test "drawing again gives the whole picture, and isn't a change to keep" {
  var studio = open(sheet_file.encode(Sheet()), 1)
  whole = redraw(edit studio)
  expect redraw(edit studio).is_empty()
  obey(edit studio, :draw_again)
  expect redraw(edit studio) == whole and unkept(studio) == :nothing
}
