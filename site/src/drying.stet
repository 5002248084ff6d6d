// One tick in the life of a puddle. Its edge holds while it grows thin, and then slips inward until
// it's almost as thick as before. Each hold leaves a ring.
import random { Rng }
import ./cells { Units, grounds_in }
import ./currents { only_grew }
import ./puddle { Puddle, total_grounds, total_water }
import ./shape

// An edge holds until the puddle is somewhere between these percentages of its thickness.
const longest_hold = 62
const shortest_hold = 94

// After a slip, the puddle has this percentage of the thickness that it had at the last ring.
const recovery = 98

// The rim takes grounds this many times as fast as the puddle loses its water.
const rim_gain = 14

// Returns what's left of the puddle, which may be nothing or several pools.
pub fn dry(take puddle: Puddle, edit stain: [Units], edit rng: Rng) -> List<Puddle> {
  claim total_water(result) == old puddle.water - evaporation(old puddle)
  claim total_grounds(result) + stain.sum() == grounds_in(old puddle.cells) + (old stain).sum()
  claim only_grew(old stain, stain)

  vapor = evaporation(puddle)
  if vapor == puddle.water {
    currents.leave_everything(puddle.cells, edit stain)
    return []
  }

  currents.stir(edit puddle.cells, edit rng)
  currents.build_rim(
    edit puddle.cells,
    edit stain,
    min(1000, 1000 * rim_gain * vapor / puddle.water),
  )
  puddle.water -= vapor
  update_edge(edit puddle, edit rng)
  if puddle.edge is not :slipping(_) { return [puddle] }

  left_dry = puddle.let_go(edge_length(puddle) / 3)
  currents.spread(edit puddle.cells, currents.leave_wash(left_dry, edit stain))
  puddle.split()
}

// The water that a puddle loses in one tick. It leaves from the whole surface, and faster along the
// edge, so small pools finish first. The last term keeps a very deep puddle from taking minutes.
pub fn evaporation(puddle: Puddle) -> Units {
  claim result <= puddle.water
  claim result > 0 or puddle.water == 0 or puddle.edge is :spreading(_)

  if puddle.edge is :spreading(_) { return 0 }
  min(puddle.water, 3 * puddle.cells.size + 50 * edge_length(puddle) + puddle.water / 300)
}

// Roughly how many cells are on the edge, as if the puddle were round.
fn edge_length(puddle: Puddle) -> Size {
  (3.5 * F64(puddle.cells.size).sqrt()).to_int_clamped(3, 10_000)
}

fn update_edge(edit puddle: Puddle, edit rng: Rng) {
  claim puddle.water == old puddle.water
  claim grounds_in(puddle.cells) == grounds_in(old puddle.cells)

  match puddle.edge {
    :spreading(0) => {
      measure_depths(edit puddle, rng.next())
      pin(edit puddle, longest_hold, rng.next())
    }
    :spreading(ticks) => puddle.edge = :spreading(ticks - 1)
    :holding(down_to, back_to) => if puddle.thickness() <= down_to {
      puddle.edge = :slipping(back_to)
    }
    :slipping(back_to) => if puddle.thickness() >= back_to {
      pin(edit puddle, pick_hold(edit rng), rng.next())
    }
  }
}

// Most holds are short, so there are a few bold tide lines among many fine ones.
fn pick_hold(edit rng: Rng) -> Int {
  first = rng.between(longest_hold, shortest_hold)
  max(first, rng.between(longest_hold, shortest_hold))
}

fn measure_depths(edit puddle: Puddle, seed: u64) {
  claim puddle.water == old puddle.water
  claim grounds_in(puddle.cells) == grounds_in(old puddle.cells)

  for index, depth in shape.depths(puddle.cells, seed) { puddle.cells[index].depth = depth }
}

// Starts a ring where the edge is now.
fn pin(edit puddle: Puddle, hold: Int, seed: u64) {
  claim puddle.water == old puddle.water
  claim grounds_in(puddle.cells) == grounds_in(old puddle.cells)

  for index, pull in shape.pulls(puddle.cells, seed) { puddle.cells[index].pull = pull }

  thickness = puddle.thickness()
  puddle.edge = :holding(thickness * hold / 100, thickness * recovery / 100)
}
