import math { tau }
import ./cells { Cell, sheet_width, spot_count }
import ./helpers { Flask, cells_where, dumbbell, is_within }

fn filled(take cells: List<Cell>) -> Puddle { Puddle { water: 1000 * cells.size, cells } }

// Dries a puddle to the end. `watch` sees each pool before and after a tick.
fn stain_left_by(puddle: Puddle, seed: Int, watch: fn(Puddle, [Puddle])) -> List<Units> {
  var stain = List<Units>.filled(spot_count, 0), rng = random.new(seed)
  var pools: List<Puddle> = [puddle]
  while pools.pop() is some(pool) {
    left = dry(pool, edit stain, edit rng)
    watch(pool, left)
    pools.append(left)
  }

  stain
}

test "a round puddle leaves a dark rim, with tide lines inside it" {
  puddle = filled(cells_where((x, y) => is_within(x - 60, y - 60, 50)))
  stain = stain_left_by(puddle, each(0..3), (_, _) => {})
  expect stain.sum() == puddle.grounds()

  across = stain[60 * sheet_width..][..120]
  expect across[9] == 0 and across[111] == 0
  wash = across[11..110].min() else 0
  expect wash > 0 and across[12] > 6 * wash and across[108] > 6 * wash
  var lines = 0
  for x in 16..105 {
    if across[x] > max(max(across[x - 1], across[x + 1]), 2 * wash) { lines += 1 }
  }

  expect lines >= 5
}

test "a neck dries first, and the pools at its ends finish separately" {
  var has_parted = false
  _ = stain_left_by(filled(dumbbell()), each(0..3), (_, pools) => {
    large = pools.filter(pool => pool.cells.size > 500)
    if large.size == 2 and large[0].cells[0].x / 90 != large[1].cells[0].x / 90 {
      has_parted = true
    }
  })

  expect has_parted
}

// A spill's radius is from 12 to 252, and a spoon's trail is about 3 to 25 wide.
const flasks = [
  Flask { large: 36, small: 12, width: 5, length: 30 },
  Flask { large: 84, small: 12, width: 5, length: 40 },
  Flask { large: 84, small: 20, width: 7, length: 40, is_slanted: true },
  Flask { large: 84, small: 84, width: 30, length: 100 },
  Flask { large: 150, small: 12, width: 5, length: 40, is_slanted: true },
  Flask { large: 150, small: 20, width: 7, length: 20 },
  Flask { large: 150, small: 36, width: 13, length: 30 },
  Flask { large: 150, small: 36, width: 32, length: 120 },
  Flask { large: 250, small: 20, width: 7, length: 40 },
  Flask { large: 250, small: 84, width: 32, length: 100, is_slanted: true },
  Flask { large: 250, small: 250, width: 75, length: 60 },
]

// Dries a flask until no one puddle has a tenth of each end, and returns the percentage of each
// that's still wet. No edge moves while it holds, so this cuts each hold short.
fn dry_until_parted(flask: Flask, seed: Int) -> (Int, Int) {
  var stain = List<Units>.filled(spot_count, 0), rng = random.new(seed)
  var joined = Puddle { ..filled(flask.cells()), edge: :spreading(0) }
  (large, small) = flask.count_ends(joined.cells)
  loop {
    if joined.edge is :holding(_) { joined.edge = :holding(Int.max_value()) }
    pools = dry(joined, edit stain, edit rng)
    ends = pools.map(pool => flask.count_ends(pool.cells))
    index = ends.find_where(end => 10 * end.0 > large and 10 * end.1 > small)
      else return (100 * ends.sum(end => end.0) / large, 100 * ends.sum(end => end.1) / small)
    joined = pools[index]
  }
}

test "a neck parts while over a third of each pool is wet, however large or uneven they are" {
  set_time_limit(2m)
  (large, small) = dry_until_parted(flasks[each(0..flasks.size)], each(0..6))
  expect large > 33 and small > 33
}

test "a drip parts from a spill, and so does a pool on a short neck" {
  flask = each(
    Flask { large: 36, small: 5, width: 3, length: 10 },
    Flask { large: 84, small: 12, width: 4, length: 4 },
  )

  (large, small) = dry_until_parted(flask, 1)
  expect large > 33 and small > 33
}

type Radius = Int where 4 <= it <= 64
type Gap = Int where 2 <= it <= 60

test "any narrow neck parts while three quarters of each pool is wet" (
  first: Radius,
  second: Radius,
  narrowing: u8,
  length: Gap,
  is_slanted: Bool,
  seed: u32,
) {
  set_time_limit(2m)
  (large, small) = (max(first, second), min(first, second))

  // The neck is from a third of the small pool's width down to the spoon's finest trail.
  widest = max(3, 2 * small / 3)
  width = widest - narrowing % (widest - 2)
  wet = dry_until_parted(Flask { large, small, width, length, is_slanted }, seed)
  expect wet.0 > 75 and wet.1 > 75
}

// Returns what's left after the first tick in which the edge slips.
fn first_slip(take cells: List<Cell>) -> List<Puddle> {
  var stain = List<Units>.filled(spot_count, 0), rng = random.new(1)
  pinned = dry(Puddle { ..filled(cells), edge: :spreading(0) }, edit stain, edit rng)
  dry(Puddle { ..pinned[0], edge: :holding(Int.max_value()) }, edit stain, edit rng)
}

test "a neck parts before the edges of its pools move" {
  cells = dumbbell()
  in_a_pool = cells.count(cell => cell.x < 65)
  expect first_slip(cells).map(pool => pool.cells.count(cell => cell.x < 65 or cell.x > 115))
    == [in_a_pool, in_a_pool]
}

test "four pools that are joined in a loop all part at the first slip" (sizes: (u8, u8, u8, u8)) {
  set_time_limit(2m)
  radii = [sizes.0, sizes.1, sizes.2, sizes.3].map(size => 6 + Int(size) % 22)
  centers = [(30, 30), (90, 30), (30, 90), (90, 90)]
  pools = first_slip(cells_where((x, y) => {
    is_on_loop = 29 <= max((x - 60).abs(), (y - 60).abs()) <= 31
    is_on_loop or any i, (cx, cy) in centers { is_within(x - cx, y - cy, radii[i]) }
  }))

  homes = centers.filter_map(((x, y)) => {
    pools.find_where(pool => pool.cells.any(cell => cell.x == x and cell.y == y))
  })

  expect Set.of(homes).size == 4
}

test "an edge only moves while it slips, and only from where it's thinnest" {
  _ = stain_left_by(filled(dumbbell()), 7, (before, pools) => {
    wet = pools.flat_map(pool => pool.cells)
    thinnest = wet.map(cell => cell.depth).min() else return
    if pools[0].edge is :slipping(_, _) {
      expect wet.size == before.cells.count(cell => cell.depth >= thinnest)
    } else {
      expect wet.map(cell => cell.spot()) == before.cells.map(cell => cell.spot())
    }
  })
}

test "a single cell in a corner dries, with any water or none" {
  cell = Cell { x: 1119, y: 839, grounds: 7 }
  stain = stain_left_by(Puddle { cells: [cell], water: each(0, 1, 1_000_000) }, 1, (_, _) => {})
  expect stain.last() == 7
}

test "a shrinking pool never piles its water into a tower" {
  puddle = filled(cells_where((x, y) => is_within(x - 60, y - 60, 36)))
  _ = stain_left_by(puddle, each(0..10), (pool, _) => { expect pool.thickness() < 2000 })
}

test "a neck of 69 or 80 spots parts at the first slip, and a waist of 81 doesn't" {
  set_time_limit(2m)
  (width, pools) = each((69, 2), (80, 2), (81, 1))
  expect first_slip(Flask { large: 100, small: 100, width, length: 40 }.cells()).size == pools
}

test "a slanted neck of 80 spots parts at the first slip too" {
  set_time_limit(2m)
  flask = Flask { large: 100, small: 100, width: 80, length: 40, is_slanted: true }
  expect first_slip(flask.cells()).count(pool => pool.cells.size > 10_000) == 2
}

// Two round pools of radius 100, with their centers 240 apart, and a straight neck between them.
fn broad_dumbbell(width: Int, degrees: Int) -> List<Cell> {
  angle = F64(degrees) * tau / 360.0
  var cells = List<Cell>()
  for y in 0..450 {
    for x in 0..450 {
      (dx, dy) = (F64(x) - 224.7, F64(y) - 224.6)
      (along, across) = (dx * angle.cos() + dy * angle.sin(), dy * angle.cos() - dx * angle.sin())
      is_in_neck = along.abs() < 120.0 and 2.0 * across.abs() < F64(width)
      is_in_pool = (along.abs() - 120.0).powi(2) + across.powi(2) <= 10_000.0
      if is_in_neck or is_in_pool { cells.push(Cell { x, y }) }
    }
  }

  cells
}

test "at any angle, a neck of up to 80 spots parts at the first slip, and a waist of 84 doesn't" {
  set_time_limit(2m)
  width = each(60, 76, 80, 84)
  pools = first_slip(broad_dumbbell(width, 7 * each(0..26)))
  expect pools.count(pool => pool.cells.size > 10_000) == if width <= 80 { 2 } else { 1 }
}
