// A sheet of paper, with its puddles, its stain and its wax. It changes only by `pour`, `dry`,
// `rub_wax` and `scrape`.
import random { Rng }
import ./cells { Bounds, Cell, Spot, Units, cells_on, grounds_in, spot_count }
import ./chart { Chart }
import ./currents { only_grew }
import ./drying
import ./puddle { Puddle, dried_thinnest_first, is_wet, times_wet, total_grounds, total_water }
import ./splash { Drop, Liquid, Splash, lifted_by }
import ./wax { Wax }

pub type Sheet {
  pub readonly stain: List<Units>,  // The dried grounds on each spot.
  pub readonly puddles: List<Puddle> = [],
  pub readonly wax: Wax = Wax(),
  pub readonly water_poured: Int = 0,
  pub readonly grounds_poured: Int,
  pub readonly evaporated: Int = 0,
}
  // Every unit that was ever poured is accounted for.
  claim @water_poured == total_water(@puddles) + @evaporated
  claim @grounds_poured == total_grounds(@puddles) + @stain.sum()
  // No spot is in two puddles, or twice in one.
  claim every spot: Int { times_wet(@puddles, spot) <= 1 }
  // Dried grounds leave a spot only when more is poured and a puddle then covers it. Any method
  // that's added later has to keep to that too.
  claim every method { lifted_only_under_puddles(old self, self) }
  // A waxed spot is never wet, and its grounds never change.
  claim every spot: Int { not (@wax.has(spot) and is_wet(@puddles, spot)) }
  claim every method { kept_sealed(old self, self) }

spec fn lifted_only_under_puddles(before: Sheet, after: Sheet) -> Bool {
  after.stain.size == before.stain.size and every spot in 0..before.stain.size {
    after.stain[spot] >= before.stain[spot]
      or (is_wet(after.puddles, spot) and after.water_poured > before.water_poured)
  }
}

spec fn kept_sealed(before: Sheet, after: Sheet) -> Bool {
  every spot: Int {
    if before.wax.has(spot) or after.wax.has(spot) {
      after.stain.get(spot) == before.stain.get(spot)
    }
  }
}

pub spec fn changed_only_wax(before: Sheet, after: Sheet) -> Bool {
  identical(after, Sheet { ..before, wax: after.wax })
}

pub fn Sheet.new() -> Sheet { Sheet.stained(List.filled(spot_count, 0)) }

pub fn Sheet.stained(take stain: List<Units>) -> Sheet {
  require stain.size == spot_count

  Sheet { grounds_poured: stain.sum(), stain }
}

// Puts a kept sheet together again. Returns none if any spot would be wet twice over, or both wet
// and waxed.
pub fn Sheet.restored(
  take stain: List<Units>,
  take puddles: List<Puddle>,
  evaporated: Units,
  take wax: Wax,
) -> Sheet? {
  require stain.size == spot_count
  claim (result is not none)
    == every spot: Int { times_wet(puddles, spot) + Int(wax.has(spot)) <= 1 }
  claim if result is some(sheet) {
    sheet.stain == stain
      and sheet.puddles == puddles
      and sheet.evaporated == evaporated
      and sheet.wax == wax
  }

  var is_taken = copy wax.spots
  for index, puddle in puddles {
    // A spot is taken just if it's waxed, or has been wet once so far.
    invariant is_taken.size == spot_count and every spot: Int {
      times_wet(puddles[..index], spot) + Int(wax.has(spot)) == Int(is_taken.get(spot) == true)
    }

    for done, cell in puddle.cells {
      invariant is_taken.size == spot_count and every spot: Int {
        times_wet(puddles[..index], spot)
            + cells_on(puddle.cells[..done], spot)
            + Int(wax.has(spot))
          == Int(is_taken.get(spot) == true)
      }

      if is_taken[cell.spot()] { return none }
      is_taken[cell.spot()] = true
    }
  }

  Sheet {
    water_poured: puddles.sum(puddle => puddle.water) + evaporated,
    grounds_poured: puddles.sum(puddle => puddle.grounds()) + stain.sum(),
    stain,
    puddles,
    wax,
    evaporated,
  }
}

// Waxes those of the spots that are dry.
pub fn Sheet.rub_wax(edit self, spots: [Spot]) {
  claim identical(self, Sheet { ..old self, wax: @wax })
  claim every spot: Spot {
    @wax.has(spot) == (old @wax.has(spot) or (spots.has(spot) and not is_wet(@puddles, spot)))
  }

  // Puddles can't be looked up by place, so it's quickest to wax every spot and then wipe theirs.
  for spot in spots { @wax.set(spot, true) }
  spec rubbed = @wax
  for index, puddle in @puddles {
    invariant every spot: Int {
      @wax.has(spot) == (rubbed.has(spot) and not is_wet(@puddles[..index], spot))
    }

    for done, cell in puddle.cells {
      invariant every spot: Int {
        @wax.has(spot)
          == (rubbed.has(spot)
            and not is_wet(@puddles[..index], spot)
            and cells_on(puddle.cells[..done], spot) == 0)
      }

      @wax.set(cell.spot(), false)
    }
  }
}

pub fn Sheet.scrape(edit self, spots: [Spot]) {
  claim identical(self, Sheet { ..old self, wax: @wax })
  claim every spot: Spot {
    @wax.has(spot) == (old @wax.has(spot) and not spots.has(spot))
  }

  for spot in spots { @wax.set(spot, false) }
}

// Lets one tick pass.
pub fn Sheet.dry(edit self, edit rng: Rng) {
  claim only_grew(old @stain, @stain) and @wax == old @wax
  claim @water_poured == old @water_poured and @grounds_poured == old @grounds_poured
  claim every puddle in old @puddles { dried_thinnest_first(puddle.cells, @puddles) }

  // No puddle spreads, and a dry spot is left exactly as it was.
  claim every spot: Int { times_wet(@puddles, spot) <= times_wet(old @puddles, spot) }
  claim every spot, grounds in old @stain {
    is_wet(old @puddles, spot) or @stain.get(spot) == grounds
  }

  for index, puddle in take replace(edit @puddles, []) {
    invariant total_water(@puddles) + @evaporated
      == total_water((old @puddles)[..index]) + old @evaporated
    invariant total_grounds(@puddles) + @stain.sum()
      == total_grounds((old @puddles)[..index]) + (old @stain).sum()

    // What's left of the puddles so far lies within them, on their thickest spots.
    invariant every spot: Int {
      times_wet(@puddles, spot) <= times_wet((old @puddles)[..index], spot)
    }

    // Each of them has let go of its thinnest spots first.
    invariant every done in 0..index { dried_thinnest_first((old @puddles)[done].cells, @puddles) }

    @evaporated += drying.evaporation(puddle)
    pools = drying.dry(puddle, edit @stain, edit rng)
    proof puddles_dry_separately(old @puddles, index, @puddles, pools)
    @puddles.append(pools)
  }
}

// Since puddles don't overlap, what's left of one can't wet a spot that another has let go of.
proof fn puddles_dry_separately(before: [Puddle], index: Int, earlier: [Puddle], pools: [Puddle]) {
  require 0 <= index < before.size
  require every spot: Int { times_wet(before, spot) <= 1 }
  require every spot: Int { times_wet(earlier, spot) <= times_wet(before[..index], spot) }
  require every spot: Int {
    times_wet(pools, spot) <= cells_on(before[index].cells, spot)
  }

  claim every done in 0..index {
    every cell in before[done].cells { times_wet(pools, cell.spot()) == 0 }
  }

  claim every cell in before[index].cells { times_wet(earlier, cell.spot()) == 0 }

  prove every spot: Int {
    times_wet(before[..index], spot) + cells_on(before[index].cells, spot) <= 1
  }
}

// Whatever would fall on wax is never poured.
pub fn Sheet.pour(edit self, falling: Splash) {
  spec landed = falling.clear_of(old @wax)
  claim @water_poured == old @water_poured + landed.water()
  claim @grounds_poured == old @grounds_poured + landed.grounds()
  claim @evaporated == old @evaporated and @wax == old @wax
  claim changed_only_under(landed, old @stain, @stain)
  claim every drop in landed.drops { has_lifted(landed.liquid, drop, old @stain, @stain) }
  claim every spot: Int {
    is_wet(@puddles, spot) == (is_wet(old @puddles, spot) or landed.covers(spot))
  }

  // A puddle that the pour changes spreads again, so it's measured afresh before it can slip.
  claim every puddle in @puddles { (old @puddles).has(puddle) or puddle.edge is :spreading(_) }

  // Dried grounds have moved only where a puddle now lies.
  claim every spot, grounds in old @stain { @stain.get(spot) == grounds or is_wet(@puddles, spot) }

  splash = falling.clear_of(@wax)
  if splash.drops.is_empty() { return }
  @water_poured += splash.water()
  @grounds_poured += splash.grounds()
  poured = Puddle { cells: land(splash, edit @stain), water: splash.water() }
  prove every drop in splash.drops {
    drop.water > 0 or @stain.get(drop.spot()) == (old @stain).get(drop.spot())
  }

  pools = poured.split()
  spec all_pools = pools
  for index, pool in take pools {
    invariant every spot: Int {
      times_wet(@puddles, spot)
        == max(times_wet(old @puddles, spot), times_wet(all_pools[..index], spot))
    }

    join(edit @puddles, pool)
  }
}

spec fn changed_only_under(splash: Splash, before: [Units], after: [Units]) -> Bool {
  after.size == before.size
    and every spot in 0..before.size { after[spot] == before[spot] or splash.covers(spot) }
}

spec fn has_lifted(liquid: Liquid, drop: Drop, before: [Units], after: [Units]) -> Bool {
  before.get(drop.spot()) is some(dried)
    and after.get(drop.spot()) is some(left)
    and dried - left == lifted_by(liquid, dried, drop.water)
}

// Turns a splash into cells, each of which lifts some of the dried grounds that it covers.
fn land(splash: Splash, edit stain: [Units]) -> List<Cell> {
  claim grounds_in(result) + stain.sum() == splash.grounds() + (old stain).sum()
  claim changed_only_under(splash, old stain, stain)
  claim every drop in splash.drops { has_lifted(splash.liquid, drop, old stain, stain) }
  claim every spot: Int { cells_on(result, spot) == Int(splash.covers(spot)) }

  var cells = List<Cell>()
  for index, drop in splash.drops {
    invariant grounds_in(cells) + stain.sum() - (old stain).sum()
      == splash.drops[..index].sum(landed => splash.liquid.grounds_with(landed.water))
    invariant every spot: Int {
      cells_on(cells, spot) == Int(any landed in splash.drops[..index] { landed.spot() == spot })
    }

    lifted = stain[drop.spot()] * drop.water / (drop.water + splash.liquid.soak)
    stain[drop.spot()] -= lifted
    cells.push(Cell {
      x: drop.x,
      y: drop.y,
      grounds: splash.liquid.grounds_with(drop.water) + lifted,
    })
  }

  cells
}

// Adds a pool to the puddles. Any that it touches become part of it.
fn join(edit puddles: List<Puddle>, take pool: Puddle) {
  proved require every spot: Int {
    times_wet(puddles, spot) <= 1 and cells_on(pool.cells, spot) <= 1
  }

  claim total_water(puddles) == total_water(old puddles) + old pool.water
  claim total_grounds(puddles) == total_grounds(old puddles) + grounds_in(old pool.cells)
  claim every spot: Int {
    times_wet(puddles, spot) == max(times_wet(old puddles, spot), cells_on(old pool.cells, spot))
  }

  claim every puddle in puddles { (old puddles).has(puddle) or puddle.edge == old pool.edge }

  chart = Chart(pool.cells)
  reach = Bounds.around(pool.cells).grown(1)
  for index, puddle in take replace(edit puddles, []) {
    invariant every spot: Int {
      times_wet(puddles, spot) + cells_on(pool.cells, spot)
        == max(times_wet((old puddles)[..index], spot), cells_on(chart.cells, spot))
    }

    if puddle.cells.any(cell => reach.has(cell.x, cell.y) and chart.touches(cell)) {
      pool.water += puddle.water
      absorb(edit pool.cells, chart, puddle.cells)
    } else {
      puddles.push(puddle)
    }
  }

  puddles.push(pool)
}

// `chart` only needs the newly poured cells, since the older puddles don't overlap each other.
fn absorb(edit cells: List<Cell>, chart: Chart, others: [Cell]) {
  claim grounds_in(cells) == grounds_in(old cells) + grounds_in(others)
  claim every spot: Int {
    added = if cells_on(chart.cells, spot) == 0 { cells_on(others, spot) } else { 0 }
    cells_on(cells, spot) == cells_on(old cells, spot) + added
  }

  for other in others {
    if chart.find(other.x, other.y) is some(index) {
      cells[index].grounds += other.grounds
    } else {
      cells.push(Cell { x: other.x, y: other.y, grounds: other.grounds })
    }
  }
}
