import ./cells { sheet_width }
import ./chart { number_pools }
import ./helpers { dry_out, is_within, rectangle, splash_where, square_splash, wet_spots }
import ./splash { Liquid }

test "a splash joins the puddles that it touches, and no others" {
  var sheet = Sheet()
  sheet.pour(square_splash(:espresso, 0, 0, 10))
  sheet.pour(square_splash(:weak, 15, 0, 10))
  sheet.pour(square_splash(:weak, 0, 11, 2))
  sheet.pour(square_splash(:water, 5, 0, 10))
  expect sheet.puddles.map(it => (it.cells.size, it.water, it.grounds()))
    == [(4, 4000, 1280), (250, 300_000, 212_000)]
}

test "water lifts the dried grounds that it covers, and lays them down again" {
  var sheet = Sheet.stained(List.filled(spot_count, 170))
  sheet.pour(square_splash(:water, 0, 0, 20))
  expect sheet.stain[19] == 70 and sheet.stain[20] == 170
  expect sheet.puddles[0].grounds() == 400 * 100
  dry_out(edit sheet)
  expect sheet.stain.sum() == 170 * spot_count and sheet.stain[20] == 170
}

test "every liquid lifts some dried grounds, and the weaker it is the more it lifts" {
  lifted = [Liquid.water, :weak, :filter, :espresso].map(liquid => {
    var sheet = Sheet.stained(List.filled(spot_count, 1020))
    sheet.pour(square_splash(liquid, 0, 0, 3))
    1020 - sheet.stain[1]
  })

  expect lifted == [600, 340, 255, 204]
}

test "pouring into a puddle that has begun to shrink starts a new ring" {
  var sheet = Sheet(), rng = random.new(1)
  sheet.pour(square_splash(:weak, 0, 0, 40))
  while sheet.puddles[0].cells.size > 1200 { sheet.dry(edit rng) }

  sheet.pour(square_splash(:espresso, 18, 18, 4))
  expect sheet.puddles.any(puddle => puddle.cells.size > 1000 and puddle.edge is :spreading(_))
}

type Near = Int where 0 <= it <= 24
type Step = pour(Liquid, Near, Near, Near) | wait(Near)

// The claims cover the totals. This covers what they leave out, which is where the liquid is.
test "puddles stay whole and apart, and dry only where they were poured" (steps: List<Step>) {
  var sheet = Sheet(), rng = random.new(steps.size), wetted = Set<Int>()
  for step in steps {
    match step {
      :pour(liquid, left, top, side) => {
        splash = square_splash(liquid, left, top, side / 2)
        for drop in splash.drops { _ = wetted.add(drop.spot()) }
        sheet.pour(splash)
      }
      :wait(ticks) => for _ in 0..ticks { sheet.dry(edit rng) }
    }

    wet = sheet.puddles.flat_map(puddle => puddle.cells)
    expect Set.of(wet.map(cell => cell.spot())).size == wet.size
    expect sheet.puddles.all(puddle => number_pools(puddle.cells).1 == 1)
    expect number_pools(wet).1 == sheet.puddles.size
  }

  dry_out(edit sheet)
  var dried = 0
  for spot in wetted { dried += sheet.stain[spot] }

  expect dried == sheet.grounds_poured and sheet.evaporated == sheet.water_poured
}

test "espresso that's added late darkens only what was still wet" {
  var sheet = Sheet(), rng = random.new(1)
  sheet.pour(square_splash(:weak, 0, 0, 60))
  while sheet.puddles.sum(puddle => puddle.cells.size) > 1800 { sheet.dry(edit rng) }

  sheet.pour(square_splash(:espresso, 25, 25, 10))
  before = copy sheet.stain
  wet = wet_spots(sheet)
  dry_out(edit sheet)
  for spot, grounds in sheet.stain { expect (grounds > before[spot]) == wet.has(spot) }
}

type Outline = disc | ring | cross | wedge

fn outlined(outline: Outline, liquid: Liquid, middle: Int) -> Splash {
  splash_where(liquid, (x, y) => {
    (dx, dy) = (x - middle, y - 30)
    is_within(dx, dy, 24) and match outline {
      :disc => true
      :ring => not is_within(dx, dy, 15)
      :cross => dx.abs() < 3 or dy.abs() < 7
      :wedge => dy.abs() < dx
    }
  })
}

// Lets a tick pass, and returns how many spots were let go by puddles that are still wet.
fn dry_thinnest_first(edit sheet: Sheet, edit rng: Rng) -> Int {
  before = copy sheet.puddles
  sheet.dry(edit rng)
  wet = wet_spots(sheet)
  var slipped = 0
  for puddle in before {
    kept = puddle.cells.filter(cell => wet.has(cell.spot()))
    thinnest = kept.map(cell => cell.depth).min() else continue
    expect kept.size == puddle.cells.count(cell => cell.depth >= thinnest)
    slipped += puddle.cells.size - kept.size
  }

  slipped
}

test "edges do slip, and thinnest first, before and after a second pour" (
  first: Outline,
  second: Outline,
  offset: Near,
  delay: Near,
  seed: u32,
) {
  set_time_limit(2m)
  var sheet = Sheet(), rng = random.new(seed)
  sheet.pour(outlined(first, :weak, 20))
  for _ in 0..4 * delay { _ = dry_thinnest_first(edit sheet, edit rng) }

  sheet.pour(outlined(second, :espresso, 20 + 2 * offset))
  area = sheet.puddles.sum(puddle => puddle.cells.size)
  var slipped = 0
  while not sheet.puddles.is_empty() { slipped += dry_thinnest_first(edit sheet, edit rng) }

  expect 4 * slipped > area
}

// The index of the puddle that's on this spot.
fn puddle_at(sheet: Sheet, x: Int, y: Int) -> Int? {
  sheet.puddles.find_where(puddle => puddle.cells.any(cell => cell.spot() == y * sheet_width + x))
}

test "a neck that a second pour has flooded is no longer the thinnest part" {
  var sheet = Sheet(), rng = random.new(each(0..5))
  sheet.pour(splash_where(:filter, (x, y) => {
    is_within(x - 30, y - 60, 20)
      or is_within(x - 170, y - 60, 20)
      or (30 < x < 170 and 57 < y < 63)
  }))

  while sheet.puddles[0].edge is not :holding(_) { sheet.dry(edit rng) }
  sheet.pour(splash_where(:water, (x, y) => is_within(x - 100, y - 60, 30)))
  while puddle_at(sheet, 60, 60) is not none or puddle_at(sheet, 140, 60) is not none {
    sheet.dry(edit rng)
  }

  expect Set.of([30, 100, 170].filter_map(x => puddle_at(sheet, x, 60))).size == 3
}

test "a neck that's poured between two shrinking pools dries before they do" {
  var sheet = Sheet(), rng = random.new(each(0..5))
  sheet.pour(splash_where(:filter, (x, y) => is_within(x % 100 - 50, y - 60, 35)))
  while sheet.puddles.sum(puddle => puddle.cells.size) > 6000 { sheet.dry(edit rng) }

  sheet.pour(splash_where(:espresso, (x, y) => 50 < x < 150 and 57 < y < 63))
  expect puddle_at(sheet, 50, 60) == puddle_at(sheet, 150, 60)
  while puddle_at(sheet, 100, 60) is not none { sheet.dry(edit rng) }

  expect Set.of([50, 150].filter_map(x => puddle_at(sheet, x, 60))).size == 2
}

test "a splash lands on both sides of wax, and what would fall on it is never poured" {
  var sheet = Sheet()
  sheet.rub_wax(rectangle(3, 0, 1, 10))
  sheet.pour(square_splash(:filter, 0, 0, 10))
  expect sheet.puddles.map(it => (it.cells.size, it.water)) == [(30, 30_000), (60, 60_000)]
  expect sheet.water_poured == 90_000 and sheet.grounds_poured == 90 * 750
}

type Handling = pour(Liquid, Near, Near) | wax(Near, Near) | scrape(Near, Near) | wait(Near)

test "wax agrees with a plain map of the grounds that it has sealed in" (steps: List<Handling>) {
  set_time_limit(2m)
  var sheet = Sheet(), rng = random.new(steps.size), sealed = Map<Int, Int>()
  for step in steps {
    was_wet = wet_spots(sheet)
    match step {
      :pour(liquid, left, top) => sheet.pour(square_splash(liquid, left, top, 12))
      :wax(left, top) => {
        sheet.rub_wax(rectangle(left, top, 3, 12))
        for spot in rectangle(left, top, 3, 12) {
          if not was_wet.has(spot) { _ = sealed.get_or_insert(spot, sheet.stain[spot]) }
        }
      }
      :scrape(left, top) => {
        sheet.scrape(rectangle(left, top, 12, 3))
        for spot in rectangle(left, top, 12, 3) { _ = sealed.swap_remove(spot) }
      }
      :wait(ticks) => for _ in 0..3 * ticks { sheet.dry(edit rng) }
    }

    wet = wet_spots(sheet)
    expect sheet.wax.area == sealed.size
    for spot, grounds in sealed {
      expect sheet.wax.has(spot) and not wet.has(spot) and sheet.stain[spot] == grounds
    }
  }
}
