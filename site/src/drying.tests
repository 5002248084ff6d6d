import ./cells { Cell, sheet_width, spot_count }
import ./helpers { cells_where, dumbbell, is_within }

fn filled(take cells: List<Cell>) -> Puddle { Puddle { water: 1000 * cells.size, cells } }

// Dries a puddle to the end, and returns its stain. `watch` sees each pool before and after a tick.
fn dry_out(puddle: Puddle, seed: Int, watch: fn(Puddle, [Puddle])) -> List<Units> {
  var stain = List<Units>.filled(spot_count, 0), rng = random.new(seed)
  var pools: List<Puddle> = [puddle]
  while pools.pop() is some(pool) {
    left = dry(pool, edit stain, edit rng)
    watch(pool, left)
    pools.append(left)
  }

  stain
}

test "a round puddle leaves a dark rim, with tide lines inside it" {
  puddle = filled(cells_where((x, y) => is_within(x - 60, y - 60, 50)))
  stain = dry_out(puddle, each(0..3), (_, _) => {})
  expect stain.sum() == puddle.grounds()

  across = stain[60 * sheet_width..][..120]
  expect across[9] == 0 and across[111] == 0
  wash = across[11..110].min() else 0
  expect wash > 0 and across[12] > 6 * wash and across[108] > 6 * wash
  var lines = 0
  for x in 16..105 {
    if across[x] > max(max(across[x - 1], across[x + 1]), 2 * wash) { lines += 1 }
  }

  expect lines >= 5
}

test "a neck dries first, and the pools at its ends finish separately" {
  var has_parted = false
  _ = dry_out(filled(dumbbell()), each(0..3), (_, pools) => {
    large = pools.filter(pool => pool.cells.size > 500)
    if large.size == 2 and large[0].cells[0].x / 90 != large[1].cells[0].x / 90 {
      has_parted = true
    }
  })

  expect has_parted
}

test "an edge only moves while it slips, and only from where it's thinnest" {
  _ = dry_out(filled(dumbbell()), 7, (before, pools) => {
    wet = pools.flat_map(pool => pool.cells)
    thinnest = wet.map(cell => cell.depth).min() else return
    if pools[0].edge is :slipping(_, _) {
      expect wet.size == before.cells.count(cell => cell.depth >= thinnest)
    } else {
      expect wet.map(cell => cell.spot()) == before.cells.map(cell => cell.spot())
    }
  })
}

test "a single cell in a corner dries, with any water or none" {
  cell = Cell { x: 1119, y: 839, grounds: 7 }
  stain = dry_out(Puddle { cells: [cell], water: each(0, 1, 1_000_000) }, 1, (_, _) => {})
  expect stain.last() == 7
}

test "a shrinking pool never piles its water into a tower" {
  puddle = filled(cells_where((x, y) => is_within(x - 60, y - 60, 36)))
  _ = dry_out(puddle, each(0..10), (pool, _) => { expect pool.thickness() < 2000 })
}
