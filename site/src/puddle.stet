// One body of liquid, and the ways that it divides.
import ./cells { Cell, Units, grounds_in }
import ./chart { number_pools }
import ./shares { share }

pub data Puddle { cells: List<Cell>, water: Units }

pub fn Puddle.grounds(self) -> Units { @cells.sum(cell => cell.grounds) }

pub spec fn total_water(puddles: [Puddle]) -> Int { puddles.sum(puddle => puddle.water) }

pub spec fn total_grounds(puddles: [Puddle]) -> Int {
  puddles.sum(puddle => grounds_in(puddle.cells))
}

// Divides a puddle into its separate pools. Each gets the grounds that float in it, and water in
// proportion to how much it holds, which is the sum of its depths.
pub fn Puddle.split(take self) -> List<Puddle> {
  require not @cells.is_empty()
  claim total_water(result) == @water
  claim total_grounds(result) == grounds_in(@cells)

  pools = separate(@cells)
  waters = share(@water, pools.map(pool => volume(pool)))
  var puddles = List<Puddle>()
  for index, cells in pools {
    invariant total_water(puddles) == waters[..index].sum()
    invariant total_grounds(puddles) == pools[..index].sum(pool => grounds_in(pool))

    puddles.push(Puddle { cells, water: waters[index] })
  }

  puddles
}

fn separate(cells: [Cell]) -> List<List<Cell>> {
  claim result.sum(pool => grounds_in(pool)) == grounds_in(cells)

  (numbers, count) = number_pools(cells)
  var pools = List.filled(count, List<Cell>())
  for index, cell in cells {
    invariant pools.sum(pool => grounds_in(pool)) == grounds_in(cells[..index])

    pools[numbers[index]].push(cell)
  }

  pools
}

fn volume(cells: [Cell]) -> Units { cells.sum(cell => cell.depth) }
