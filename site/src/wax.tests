// The Wax and Scraper tools. dam.tests has what wax does to a spill.
import ./blot { Point }
import ./cells { sheet_width }
import ./gesture { Brush, BrushSize }
import ./helpers { rectangle, wet_spots }
import ./studio {
  blank_studio, blow_dry, divided_studio, drag, is_waxed, obey, sheet_of, sized, stroke, tick,
}

test "a line of wax is straight and even, however long the hand rests and however fast it moves" {
  var studio = blank_studio(1)
  stroke(edit studio, sized(:wax, 1), [(200, 100), (900, 700)], hold: 60)
  for spot, has_wax in sheet_of(studio).wax.spots {
    (x, y) = (F64(spot % sheet_width) - 199.5, F64(spot / sheet_width) - 99.5)
    (along, across) = ((7.0 * x + 6.0 * y) / 85.0.sqrt(), (7.0 * y - 6.0 * x) / 85.0.sqrt())
    beyond = max(0.0, max(-along, along - 100.0 * 85.0.sqrt()))
    expect has_wax == (beyond.powi(2) + across.powi(2) <= 4.0)
  }
}

test "wax is from 4 to 60 spots wide, and the scraper takes off just the same shape" {
  (size, width) = each((1, 4), (2, 10), (4, 22), (7, 42), (10, 60))
  var studio = blank_studio(1)
  drag(edit studio, sized(:wax, BrushSize(size)), [-50, 300, 301, 700])
  for x in [0, 300, 690] {
    expect List.filled_by(840, y => Int(is_waxed(studio, x, y))).sum() == width
  }

  before = copy sheet_of(studio).wax
  drag(edit studio, sized(:scraper, BrushSize(size)), [-50, 700])
  expect sheet_of(studio).wax.area == 0
  drag(edit studio, sized(:wax, 10), [0, 1120])
  broad = sheet_of(studio).wax.area
  drag(edit studio, sized(:scraper, BrushSize(size)), [-50, 700])
  expect sheet_of(studio).wax.area == broad - before.area
}

test "wax skips a puddle, which dries just as it would have, and leaves a gap" {
  var studio = blank_studio(1), untouched = blank_studio(1)
  drag(edit studio, sized(:spill, 4), [400])
  drag(edit untouched, sized(:spill, 4), [400])
  for _ in 0..30 {
    tick(edit studio, :room)
    tick(edit untouched, :room)
  }

  expect sheet_of(studio).puddles[0].edge is :holding(_)
  wet = wet_spots(sheet_of(studio))
  drag(edit studio, sized(:wax, 3), [300, 500])
  drag(edit studio, sized(:scraper, 1), [200])

  // This one rests on the puddle until it has dried.
  obey(edit studio, :hand(:press(sized(:wax, 1), Point { x: 400.0, y: 420.0 })))
  while not sheet_of(untouched).puddles.is_empty() {
    is_same = sheet_of(studio).puddles == sheet_of(untouched).puddles
    expect is_same
    tick(edit studio, :room)
    tick(edit untouched, :room)
  }

  obey(edit studio, :hand(:move(Point { x: 400.0, y: 420.0 })))
  is_same = sheet_of(studio).stain == sheet_of(untouched).stain
  expect is_same
  for x in 300..500 {
    expect is_waxed(studio, x, 420) != wet.has(420 * sheet_width + x)
  }
}

test "wax seals a rim and keeps paper clean under water, until it's scraped off" {
  set_time_limit(2m)
  var studio = blank_studio(1)
  drag(edit studio, Brush { tool: :spill, liquid: :espresso, size: 5 }, [500])
  blow_dry(edit studio)
  for x in [544, 410] { drag(edit studio, sized(:wax, 10), [x]) }
  (rim, clean) = (rectangle(525, 400, 40, 40), rectangle(390, 400, 40, 40))
  sealed = rim.map(spot => sheet_of(studio).stain[spot])
  expect sealed.any(grounds => grounds > 3000)
  stroke(edit studio, Brush { tool: :spill, liquid: :water, size: 10 }, [(500, 420)], hold: 30)
  wet = wet_spots(sheet_of(studio))
  expect wet.has(420 * sheet_width + 375) and wet.has(420 * sheet_width + 580)
  blow_dry(edit studio)
  expect rim.map(spot => sheet_of(studio).stain[spot]) == sealed
  expect clean.all(spot => sheet_of(studio).stain[spot] == 0)

  stain = copy sheet_of(studio).stain
  drag(edit studio, sized(:scraper, 10), [410, 544])
  is_same = sheet_of(studio).stain == stain
  expect is_same
  drag(edit studio, Brush { tool: :spill, liquid: :water, size: 5 }, [544])
  expect 2 * rim.sum(spot => sheet_of(studio).stain[spot]) < sealed.sum()
}

test "scraping doesn't join the pools that wax divided, but a pour does" {
  var studio = divided_studio()
  drag(edit studio, sized(:spill, 6), [400, 720])
  before = copy sheet_of(studio)
  stroke(edit studio, sized(:scraper, 1), [(560, 0), (560, 840)])
  is_same = sheet_of(studio).puddles == before.puddles and sheet_of(studio).stain == before.stain
  expect is_same and sheet_of(studio).wax.area == 0 and before.puddles.size == 2
  drag(edit studio, sized(:spill, 2), [560])
  expect sheet_of(studio).puddles.size == 1
}
