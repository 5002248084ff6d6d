import ./chart { number_pools }
import ./helpers { square_splash }
import ./splash { Liquid }

fn dry_out(edit sheet: Sheet) {
  var rng = random.new(1)
  while not sheet.puddles.is_empty() { sheet.dry(edit rng) }
}

test "a splash joins the puddles that it touches, and no others" {
  var sheet = Sheet()
  sheet.pour(square_splash(:espresso, 0, 0, 10))
  sheet.pour(square_splash(:weak, 15, 0, 10))
  sheet.pour(square_splash(:weak, 0, 11, 2))
  sheet.pour(square_splash(:water, 5, 0, 10))
  expect sheet.puddles.map(it => (it.cells.size, it.water, it.grounds()))
    == [(4, 4000, 1280), (250, 300_000, 212_000)]
}

test "water lifts the dried grounds that it covers, and lays them down again" {
  var sheet = Sheet.stained(List.filled(spot_count, 170))
  sheet.pour(square_splash(:water, 0, 0, 20))
  expect sheet.stain[19] == 70 and sheet.stain[20] == 170
  expect sheet.puddles[0].grounds() == 400 * 100
  dry_out(edit sheet)
  expect sheet.stain.sum() == 170 * spot_count and sheet.stain[20] == 170
}

test "pouring into a puddle that has begun to shrink starts a new ring" {
  var sheet = Sheet(), rng = random.new(1)
  sheet.pour(square_splash(:weak, 0, 0, 40))
  while sheet.puddles[0].cells.size > 1200 { sheet.dry(edit rng) }

  sheet.pour(square_splash(:espresso, 18, 18, 4))
  expect sheet.puddles.any(puddle => puddle.cells.size > 1000 and puddle.edge is :spreading(_))
}

type Near = Int where 0 <= it <= 24
type Step = pour(Liquid, Near, Near, Near) | wait(Near)

// The claims cover the totals. This covers what they leave out, which is where the liquid is.
test "puddles stay whole and apart, and dry only where they were poured" (steps: List<Step>) {
  var sheet = Sheet(), rng = random.new(steps.size), wetted = Set<Int>()
  for step in steps {
    match step {
      :pour(liquid, left, top, side) => {
        splash = square_splash(liquid, left, top, side / 2)
        for drop in splash.drops { _ = wetted.add(drop.spot()) }
        sheet.pour(splash)
      }
      :wait(ticks) => for _ in 0..ticks { sheet.dry(edit rng) }
    }

    wet = sheet.puddles.flat_map(puddle => puddle.cells)
    expect Set.of(wet.map(cell => cell.spot())).size == wet.size
    expect sheet.puddles.all(puddle => number_pools(puddle.cells).1 == 1)
    expect number_pools(wet).1 == sheet.puddles.size
  }

  dry_out(edit sheet)
  var dried = 0
  for spot in wetted { dried += sheet.stain[spot] }

  expect dried == sheet.grounds_poured and sheet.evaporated == sheet.water_poured
}

test "espresso that's added late darkens only what was still wet" {
  var sheet = Sheet(), rng = random.new(1)
  sheet.pour(square_splash(:weak, 0, 0, 60))
  while sheet.puddles.sum(puddle => puddle.cells.size) > 1800 { sheet.dry(edit rng) }

  sheet.pour(square_splash(:espresso, 25, 25, 10))
  before = copy sheet.stain
  wet = Set.of(sheet.puddles.flat_map(puddle => puddle.cells.map(cell => cell.spot())))
  dry_out(edit sheet)
  for spot, grounds in sheet.stain { expect (grounds > before[spot]) == wet.has(spot) }
}
