import ./blot { Point }
import ./cells { sheet_width }
import ./gesture { BrushSize, Tool }
import ./helpers { rectangle, splash_where, wet_spots }
import ./studio {
  Studio, blank_studio, blow_dry, divided_studio, drag, obey, sheet_of, sized, status_of, stroke,
  tick, ticks_a_second,
}

type Near = Int where 0 <= it < 12
type Steps = List<(Near, Near)> where it.size >= 1
type Block = (Near, Near, Near, Near)

fn wax_on(blocks: [Block]) -> Wax {
  var wax = Wax()
  for (left, top, width, height) in blocks {
    for spot in rectangle(left, top, width, height) { wax.set(spot, true) }
  }

  wax
}

fn spots_of(parts: [Splash]) -> List<Int> {
  parts.flat_map(part => part.drops.map(drop => drop.spot())).sorted()
}

test "a splash that covers wax wets just what a slow flood from the path does" (
  across: List<(Near, Near, Near)>,
  down: List<(Near, Near, Near)>,
  holes: List<(Near, Near)>,
  steps: Steps,
) {
  set_time_limit(2m)
  splash = splash_where(:filter, (x, y) => x < 12 and y < 12 and (x == 6 or not holes.has((x, y))))
  var wax = wax_on([(6, 6, 1, 1)])
  for (x, y, length) in across {
    for spot in rectangle(x, y, length, 1) { wax.set(spot, true) }
  }

  for (x, y, length) in down {
    for spot in rectangle(x, y, 1, length) { wax.set(spot, true) }
  }

  path = steps.map(((x, y)) => Place { x, y })
  open = spots_of([splash]).filter(spot => not wax.has(spot))
  var wet = open.filter(spot => path.any(step => step.spot() == spot))
  loop {
    spread =
      open.filter(spot => [0, 1, -1, sheet_width, -sheet_width].any(step => wet.has(spot + step)))
    if spread == wet { break }
    wet = spread
  }

  expect spots_of(dam(splash, wax, path)) == wet
}

test "a splash in two pieces that covers no wax lands whole, unless wax walls one off" {
  splash = splash_where(:filter, (x, y) => y < 5 and (x < 3 or 7 < x < 11))
  path = [Place { x: 1, y: 1 }]
  expect dam(splash, wax_on([(5, 0, 1, each(0, 1, 4))]), path) == [splash]
  expect spots_of(dam(splash, wax_on([(5, 0, 1, 5)]), path))
    == rectangle(0, 0, 3, 5).map(it => Int(it))
}

const square = [(400, 300), (600, 300), (600, 500), (400, 500), (400, 300)]

test "a spill fills a square of wax, and dries to a rim with straight sides and square corners" {
  set_time_limit(2m)
  var studio = blank_studio(each(0..3))
  stroke(edit studio, sized(:wax, 2), square)
  stroke(edit studio, sized(:spill, 10), [(500, 400)], hold: 3 * ticks_a_second)
  expect sheet_of(studio).puddles.size == 1
  is_filled =
    wet_spots(sheet_of(studio)) == Set.of(rectangle(405, 305, 190, 190).map(it => Int(it)))
  expect is_filled

  blow_dry(edit studio)
  expect status_of(studio).reading.settled() == "100%"
  stain = sheet_of(studio).stain
  middle = rectangle(450, 350, 100, 100).sum(spot => stain[spot]) / 10_000
  for (left, top, width, height) in [
    (406, 306, 188, 1), (406, 493, 188, 1), (406, 306, 1, 188), (593, 306, 1, 188),
  ] {
    expect rectangle(left, top, width, height).all(spot => stain[spot] > middle)
  }
}

test "a spill leaks through a gap in the wax" {
  set_time_limit(2m)
  var studio = blank_studio(1)
  stroke(edit studio, sized(:wax, 2), square)
  stroke(edit studio, sized(:scraper, 7), [(500, 280), (500, 320)])
  stroke(edit studio, sized(:spill, 10), [(500, 400)], hold: 3 * ticks_a_second)
  expect sheet_of(studio).puddles.size == 1
  expect wet_spots(sheet_of(studio)).has(280 * sheet_width + 450)
}

type Inside = Int where -90 <= it <= 61
type Wandering = List<(Inside, Inside, Bool)> where 1 <= it.size <= 6

test "a hand that stays in a corner that wax has closed off wets nothing outside it" (
  is_spoon: Bool,
  size: BrushSize,
  places: Wandering,
  seed: u32,
) {
  set_time_limit(3m)
  var studio = blank_studio(seed)
  stroke(edit studio, sized(:wax, 1), [(60, 0), (60, 60), (0, 60)])
  for index, (x, y, rests) in places {
    // It may stray onto the wax, but not past its rounded corner.
    point = Point { x: F64(x), y: F64(min(y, 119 - x)) }
    brush = sized(if is_spoon { :spoon } else { :spill }, size)
    obey(edit studio, :hand(if index == 0 { :press(brush, point) } else { :move(point) }))
    for _ in 0..5 * Int(rests) { tick(edit studio, :paused) }
  }

  expect sheet_of(studio).puddles.all(it => it.cells.all(cell => cell.x < 58 and cell.y < 58))
}

test "a hand that goes around a corner of wax in small steps pours nothing beyond it" {
  var studio = blank_studio(1)
  stroke(edit studio, sized(:wax, 1), [(560, 0), (560, 400), (1120, 400)])
  stroke(edit studio, sized(:spill, 10), [(557, 397), (557, 403), (900, 403)])
  expect sheet_of(studio).puddles.size == 1
  expect not sheet_of(studio).puddles[0].cells.any(cell => cell.x > 560 and cell.y < 400)
}

// How many puddles are left of the line, and how many are right of it.
fn sides(studio: Studio) -> (Int, Int) {
  puddles = sheet_of(studio).puddles
  (
    puddles.count(it => it.cells.any(cell => cell.x < 560)),
    puddles.count(it => it.cells.any(cell => cell.x >= 560)),
  )
}

test "a line of wax can't be passed at the paper's edge, even by a hand beyond it" {
  var studio = divided_studio()
  stroke(edit studio, sized(:spill, 6), [(540, each(10, 0, -30, 839, 870))], hold: 60)
  expect sides(studio) == (1, 0)
}

test "a hand that rests on wax pours nothing, even if it has only just crept onto it" {
  var studio = divided_studio()
  stroke(edit studio, sized(each(Tool.spill, :spoon), 6), [(560, each(400, -5))], hold: 60)
  expect sheet_of(studio).water_poured == 0

  obey(edit studio, :hand(:press(sized(:spill, 6), Point { x: 556.0, y: 400.0 })))
  obey(edit studio, :hand(:move(Point { x: 559.0, y: 400.0 })))
  poured = sheet_of(studio).water_poured
  for _ in 0..30 { tick(edit studio, :paused) }
  expect sheet_of(studio).water_poured == poured
}

test "a stream that's dragged across wax pours on both sides, as thickly as usual" {
  set_time_limit(2m)
  var studio = divided_studio()
  (tool, stride) = (each(Tool.spill, :spoon), each(1, 5, 16, 80, 320))
  drag(edit studio, sized(tool, 6), List.filled_by(320 / stride + 1, step => 400 + step * stride))
  expect sides(studio) == (1, 1) and sheet_of(studio).puddles.size == 2

  // A dab of Filter has 750 grounds on each spot, and 1,000 units of water.
  for puddle in sheet_of(studio).puddles {
    expect puddle.cells.all(cell => 750 <= cell.grounds < 1500)
    expect 3 * puddle.water == 4 * puddle.grounds()
  }
}

test "a hand that wavers on and off the wax doesn't pour a new film each time" {
  var studio = divided_studio()
  drag(edit studio, sized(:spill, 10), [550])
  once = sheet_of(studio).water_poured
  obey(edit studio, :undo)
  obey(edit studio, :hand(:press(sized(:spill, 10), Point { x: 550.0, y: 420.0 })))
  for x in [559.0, 550.0, 559.0, 550.0] {
    obey(edit studio, :hand(:move(Point { x, y: 420.0 })))
    for _ in 0..3 { tick(edit studio, :paused) }
  }

  expect sheet_of(studio).water_poured < 2 * once
}

test "the cup and drips land on both sides of wax, wherever the hand is" {
  var studio = divided_studio()
  stroke(edit studio, sized(each(Tool.cup, :drips), 5), [(each(555, 560), 400)])
  expect sides(studio).0 > 0 and sides(studio).1 > 0
  expect not sheet_of(studio).puddles.any(it => it.cells.any(cell => 558 <= cell.x <= 561))
}
