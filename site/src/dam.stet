// A spill or a spoon spreads from the hand, so wax dams it.
import ./cells {
  Bounds, Cell, Column, Place, Row, cells_on, has_no_spot_twice, spot_at, whole_sheet,
}
import ./chart { Chart, is_clean_cut, number_pools, share_a_side }
import ./splash { Splash }
import ./wax { Wax }

spec fn are_side_by_side(a: Place, b: Place) -> Bool {
  (a.x == b.x and (a.y - b.y).abs() == 1) or (a.y == b.y and (a.x - b.x).abs() == 1)
}

// Whether every way out of these spots, side by side, crosses wax or leaves the paper.
spec fn is_walled_in(inside: Set<Int>, wax: Wax) -> Bool {
  every a: Place {
    every b: Place {
      if are_side_by_side(a, b) and not wax.has(a.spot()) and not wax.has(b.spot()) {
        inside.has(a.spot()) == inside.has(b.spot())
      }
    }
  }
}

spec fn wets(parts: [Splash], spot: Int) -> Bool {
  any part in parts { part.covers(spot) }
}

// Returns the parts of a stream's splash that it can reach from the hand's path. Each part is a
// splash of its own, so that it keeps the water that falls on it.
pub fn dam(splash: Splash, wax: Wax, path: [Place]) -> List<Splash> {
  require not path.is_empty()

  // While the hand stays inside an outline of wax, or on it, nothing gets outside.
  claim every inside: Set<Int> {
    if is_walled_in(inside, wax)
        and every step in path { inside.has(step.spot()) or wax.has(step.spot()) } {
      every part in result {
        every drop in part.drops { inside.has(drop.spot()) }
      }
    }
  }

  // Nothing is poured that wasn't in the splash, and nothing on wax.
  claim every part in result {
    part.liquid == splash.liquid
      and every drop in part.drops { splash.drops.has(drop) and not wax.has(drop.spot()) }
  }

  // Only wax stops it: it wets what's under the hand, and spreads from each spot to the next.
  claim every step in path {
    if splash.covers(step.spot()) and not wax.has(step.spot()) { wets(result, step.spot()) }
  }

  claim every a: Place {
    every b: Place {
      if are_side_by_side(a, b)
          and wets(result, a.spot())
          and splash.covers(b.spot())
          and not wax.has(b.spot()) {
        wets(result, b.spot())
      }
    }
  }

  if splash.drops.is_empty() { return [splash] }
  if wax.area == 0 {
    proof bare_paper_has_no_walls(splash, path[0], wax, whole_sheet)
    return [splash]
  }

  covered = cells_under(splash)
  bounds = Bounds.around(covered).stretched_to(path)
  if not has_wax_in(wax, bounds) {
    proof bare_paper_has_no_walls(splash, path[0], wax, bounds)
    return [splash]
  }

  // The paper's edge can cut a splash in pieces. If it covers no wax, those all land as usual,
  // unless wax walls them off from the hand.
  flood = if covered.any(cell => wax.has(cell.spot())) {
    covered.filter(cell => not wax.has(cell.spot()))
  } else {
    flood_of(wax, bounds)
  }

  proof walls_cut_cleanly(wax, flood)
  reached_parts(splash, flood, path)
}

// A puddle that lies on no wax has no two neighbors on opposite sides of an outline.
proof fn walls_cut_cleanly(wax: Wax, cells: [Cell]) {
  require every cell in cells { not wax.has(cell.spot()) }
  claim every inside: Set<Int> {
    every a in cells {
      every b in cells {
        if is_walled_in(inside, wax) and share_a_side(a, b) {
          inside.has(a.spot()) == inside.has(b.spot())
        }
      }
    }
  } by {
    prove share_a_side(a, b) == are_side_by_side(Place { x: a.x, y: a.y }, Place { x: b.x, y: b.y })
  }
}

spec fn is_among(cells: [Cell], x: Int, y: Int) -> Bool {
  any cell in cells { cell.x == x and cell.y == y }
}

// `flood` is a puddle that's only imagined, which covers all that the liquid may spread through.
// Wax cuts it into pools, and the liquid reaches those that the path does.
fn reached_parts(splash: Splash, flood: [Cell], path: [Place]) -> List<Splash> {
  proved require has_no_spot_twice(flood)
  claim every inside: Set<Int> {
    if is_clean_cut(inside, flood) and every step in path {
      inside.has(step.spot()) or not is_among(flood, step.x, step.y)
    } {
      every part in result {
        every drop in part.drops { inside.has(drop.spot()) }
      }
    }
  }

  claim every part in result {
    part.liquid == splash.liquid
      and every drop in part.drops { splash.drops.has(drop) and is_among(flood, drop.x, drop.y) }
  }

  claim every step in path {
    if splash.covers(step.spot()) and is_among(flood, step.x, step.y) { wets(result, step.spot()) }
  }

  claim every a: Place {
    every b: Place {
      if are_side_by_side(a, b)
          and wets(result, a.spot())
          and splash.covers(b.spot())
          and is_among(flood, b.x, b.y) {
        wets(result, b.spot())
      }
    }
  }

  (numbers, count) = number_pools(flood)
  chart = Chart(flood)
  var is_reached = List.filled(count, false), parts = List<Splash>()
  for done, step in path {
    invariant is_reached.size == count and every number in 0..count {
      is_reached[number]
        == any earlier in path[..done] { pool_at(chart, numbers, earlier.x, earlier.y) == number }
    }

    if pool_at(chart, numbers, step.x, step.y) is some(number) { is_reached[number] = true }
  }

  for number in 0..count {
    invariant every part in parts {
      part.liquid == splash.liquid and every drop in part.drops {
        splash.drops.has(drop)
          and pool_at(chart, numbers, drop.x, drop.y) is some(pool)
          and is_reached[pool]
      }
    }

    invariant every drop in splash.drops {
      if pool_at(chart, numbers, drop.x, drop.y) is some(pool)
          and pool < number
          and is_reached[pool] {
        wets(parts, drop.spot())
      }
    }

    if not is_reached[number] { continue }
    drops = splash.drops.filter(drop => pool_at(chart, numbers, drop.x, drop.y) == number)
    parts.push(Splash(splash.liquid, drops))
  }

  parts
}

inline fn pool_at(chart: Chart, numbers: [Int], x: Column, y: Row) -> Int? {
  numbers[try chart.find(x, y)]
}

// The puddle that the splash would make if nothing were in its way.
fn cells_under(splash: Splash) -> List<Cell> {
  claim has_no_spot_twice(result)
  claim every drop in splash.drops { is_among(result, drop.x, drop.y) }

  var cells = List<Cell>()
  for index, drop in splash.drops {
    invariant every spot: Int {
      cells_on(cells, spot) == Int(any done in splash.drops[..index] { done.spot() == spot })
    }

    cells.push(Cell { x: drop.x, y: drop.y })
  }

  cells
}

spec fn is_bare(wax: Wax, bounds: Bounds) -> Bool {
  every place: Place {
    if bounds.has(place.x, place.y) { not wax.has(place.spot()) }
  }
}

fn has_wax_in(wax: Wax, bounds: Bounds) -> Bool {
  claim result or is_bare(wax, bounds)

  any y in bounds.top..bounds.bottom {
    any x in bounds.left..bounds.right { wax.has(spot_at(x, y)) }
  }
}

// A splash on bare paper misses the wax, and is all on the same side of any outline as the hand.
proof fn bare_paper_has_no_walls(splash: Splash, hand: Place, wax: Wax, bounds: Bounds) {
  require is_bare(wax, bounds) and bounds.has(hand.x, hand.y)
  require every drop in splash.drops { bounds.has(drop.x, drop.y) }
  claim every drop in splash.drops { not wax.has(drop.spot()) } by {
    has_no_wax_on(wax, bounds, Place { x: drop.x, y: drop.y })
  }

  claim every inside: Set<Int> {
    every drop in splash.drops {
      if is_walled_in(inside, wax) { inside.has(drop.spot()) == inside.has(hand.spot()) }
    }
  } by {
    walk(inside, wax, bounds, hand, Place { x: drop.x, y: drop.y })
  }
}

proof fn has_no_wax_on(wax: Wax, bounds: Bounds, place: Place) {
  require is_bare(wax, bounds) and bounds.has(place.x, place.y)
  claim not wax.has(place.spot())
}

proof fn walk(inside: Set<Int>, wax: Wax, bounds: Bounds, from: Place, to: Place) {
  require is_walled_in(inside, wax) and is_bare(wax, bounds)
  require bounds.has(from.x, from.y) and bounds.has(to.x, to.y)
  claim inside.has(from.spot()) == inside.has(to.spot())
  decreases (from.x - to.x).abs() + (from.y - to.y).abs()

  if from.x != to.x {
    next = Place { x: from.x + (to.x - from.x).clamp(-1, 1), y: from.y }
    walk(inside, wax, bounds, next, to)
  } else if from.y != to.y {
    next = Place { x: from.x, y: from.y + (to.y - from.y).clamp(-1, 1) }
    walk(inside, wax, bounds, next, to)
  }
}

// The puddle that would cover all the bare paper within the bounds.
fn flood_of(wax: Wax, bounds: Bounds) -> List<Cell> {
  claim has_no_spot_twice(result)
  claim every cell in result { not wax.has(cell.spot()) }
  claim every place: Place {
    if bounds.has(place.x, place.y) and not wax.has(place.spot()) {
      is_among(result, place.x, place.y)
    }
  }

  var cells = List<Cell>()
  for y in bounds.top..bounds.bottom {
    invariant has_no_spot_twice(cells) and every cell in cells { cell.y < y }

    for x in bounds.left..bounds.right {
      if not wax.has(spot_at(x, y)) { cells.push(Cell { x, y }) }
    }
  }

  cells
}
