// One body of liquid, and the ways that it divides.
import sorted
import ./cells { Cell, Units, cells_on, grounds_in, has_no_spot_twice }
import ./chart { is_clean_cut, number_pools, share_a_side }
import ./shares { share }

// A new puddle waits this many ticks before it pins its edge, in case more is about to be poured.
pub const spreading_ticks = 8

// `down_to` is the thickness at which a hold will end, and `slipped_at` the one at which it did.
pub type Edge =
  | spreading(ticks: Size)
  | holding(down_to: Int)
  | slipping(ticks: Size, slipped_at: Int)

pub data Puddle { cells: List<Cell>, water: Units, edge: Edge = :spreading(spreading_ticks) }

// The average water in a cell.
pub fn Puddle.thickness(self) -> Int { @water / @cells.size }

pub fn Puddle.grounds(self) -> Units { @cells.sum(cell => cell.grounds) }

pub spec fn total_water(puddles: [Puddle]) -> Int { puddles.sum(puddle => puddle.water) }

pub spec fn total_grounds(puddles: [Puddle]) -> Int {
  puddles.sum(puddle => grounds_in(puddle.cells))
}

// How many times this spot is in the puddles, which is 0 if it's dry.
pub spec fn times_wet(puddles: [Puddle], spot: Int) -> Int {
  puddles.sum(puddle => cells_on(puddle.cells, spot))
}

pub spec fn is_wet(puddles: [Puddle], spot: Int) -> Bool { times_wet(puddles, spot) > 0 }

// Of the cells that a puddle had, each that has since dried was thinner than all that are still
// wet.
pub spec fn dried_thinnest_first(had: [Cell], now: [Puddle]) -> Bool {
  every gone in had {
    every kept in had {
      if not is_wet(now, gone.spot()) and is_wet(now, kept.spot()) { gone.depth < kept.depth }
    }
  }
}

spec fn total_depth(cells: [Cell]) -> Int { cells.sum(cell => cell.depth) }

// Whether the piece's water is less than one unit away from its exact share of the whole's.
spec fn has_its_share(piece: Puddle, whole: Puddle) -> Bool {
  excess = piece.water * total_depth(whole.cells) - whole.water * total_depth(piece.cells)
  -total_depth(whole.cells) < excess < total_depth(whole.cells)
}

spec fn has_its_neighbors(piece: [Cell], whole: [Cell]) -> Bool {
  every cell in piece {
    every other in whole {
      if share_a_side(cell, other) { piece.has(other) }
    }
  }
}

// No clean cut of the whole goes through the piece, so a path of neighbors joins any two of its
// cells.
spec fn is_joined(piece: [Cell], whole: [Cell]) -> Bool {
  every spots: Set<Int> {
    if is_clean_cut(spots, whole) {
      every a in piece {
        every b in piece { spots.has(a.spot()) == spots.has(b.spot()) }
      }
    }
  }
}

// Whether each puddle is in one piece, and touches no other.
pub fn are_separate_pools(puddles: [Puddle]) -> Bool {
  proved require every spot: Int { times_wet(puddles, spot) <= 1 }

  var wet = List<Cell>()
  for index, puddle in puddles {
    invariant every spot: Int { cells_on(wet, spot) == times_wet(puddles[..index], spot) }

    if number_pools(puddle.cells).1 != 1 { return false }
    wet.extend(puddle.cells)
  }

  number_pools(wet).1 == puddles.size
}

// Divides a puddle into its separate pools. Each gets the grounds that float in it, and water in
// proportion to how much it holds, which is the sum of its depths.
pub fn Puddle.split(take self) -> List<Puddle> {
  require not @cells.is_empty()
  proved require has_no_spot_twice(@cells)
  claim total_water(result) == @water
  claim total_grounds(result) == grounds_in(@cells)
  claim every piece in result { has_its_share(piece, self) and piece.edge == @edge }

  // Each cell goes to just one piece, with its grounds and its depth, and no cell is made up.
  claim every cell: Cell {
    result.sum(piece => piece.cells.count_of(cell)) == @cells.count_of(cell)
  }

  claim every spot: Int { times_wet(result, spot) == cells_on(@cells, spot) }

  // The pieces are exactly the separate pools. Neighbors stay together, and no piece could be
  // divided any further without parting two of them.
  claim every piece in result {
    not piece.cells.is_empty() and has_its_neighbors(piece.cells, @cells)
  }

  claim every piece in result { is_joined(piece.cells, @cells) }

  (numbers, count) = number_pools(@cells)
  if count == 1 { return [self] }

  pools = separate(@cells, numbers, count)
  prove every pool in pools { not pool.is_empty() }
  prove every pool in pools { is_joined(pool, @cells) }
  volumes = pools.map(pool => volume(pool))
  prove every index, pool in pools { volumes[index] == total_depth(pool) }
  waters = share(@water, volumes)
  var puddles = List<Puddle>()
  for index, cells in pools {
    // Each piece so far has the water that `share` gave its pool.
    invariant total_water(puddles) == waters[..index].sum()
    invariant every piece in puddles { has_its_share(piece, self) }

    puddles.push(Puddle { cells, water: waters[index], edge: @edge })
  }

  puddles
}

fn separate(cells: [Cell], numbers: [Int], count: Size) -> List<List<Cell>> {
  claim result.sum(pool => grounds_in(pool)) == grounds_in(cells)
  claim result.sum(pool => total_depth(pool)) == total_depth(cells)
  claim every cell: Cell {
    result.sum(pool => pool.count_of(cell)) == cells.count_of(cell)
  }

  claim every spot: Int {
    result.sum(pool => cells_on(pool, spot)) == cells_on(cells, spot)
  }

  claim result.size == count
  claim every index, cell in cells {
    numbers.get(index) is some(number) and result.get(number) is some(pool) and pool.has(cell)
  }

  claim every number, pool in result {
    every cell in pool {
      any index in 0..cells.size { cells[index] == cell and numbers.get(index) == number }
    }
  }

  var pools = List.filled(count, List<Cell>())
  for index, cell in cells {
    invariant pools.sum(pool => grounds_in(pool)) == grounds_in(cells[..index])

    pools[numbers[index]].push(cell)
  }

  pools
}

fn volume(cells: [Cell]) -> Units {
  claim result == total_depth(cells)

  cells.sum(cell => cell.depth)
}

// Lets go of up to `count` cells, where the liquid is thinnest, and returns them.
pub fn Puddle.let_go(edit self, count: Size) -> List<Cell> {
  claim every gone in result {
    every kept in @cells { gone.depth < kept.depth }
  }

  claim if has_no_spot_twice(old @cells) { dried_thinnest_first(old @cells, [self]) }
  claim is_permutation(result + @cells, old @cells)
  claim grounds_in(result) + grounds_in(@cells) == grounds_in(old @cells)
  claim every spot: Int {
    cells_on(result, spot) + cells_on(@cells, spot) == cells_on(old @cells, spot)
  }

  claim @water == old @water

  level = tide_level(@cells, count)
  var gone = List<Cell>(), kept = List<Cell>()
  for cell in @cells {
    if cell.depth < level { gone.push(cell) } else { kept.push(cell) }
  }

  prove every cell in @cells {
    if cell.depth < level {
      cells_on(gone, cell.spot()) > 0
    } else {
      cells_on(kept, cell.spot()) > 0
    }
  }

  // So if a spot has only one cell, it's still wet exactly if that's as deep as the tide level.
  prove every cell in @cells {
    cells_on(gone, cell.spot()) + cells_on(kept, cell.spot()) == cells_on(@cells, cell.spot())
  }

  @cells = kept
  gone
}

// The depth that has `count` cells below it, or fewer if some tie. It's never above the deepest
// cell, so the water always has somewhere to stay.
fn tide_level(cells: [Cell], count: Size) -> Int {
  var depths = cells.map(cell => Int(cell.depth))
  rank = min(count, cells.size - 1)
  sorted.select_nth(edit depths, rank, (a, b) => a < b)
  depths[rank]
}
