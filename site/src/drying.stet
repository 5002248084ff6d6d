// One tick in the life of a puddle. Its edge holds while it grows thin, and then slips inward,
// which gathers the liquid up again. Each hold leaves a ring.
import random { Rng }
import ./cells {
  Units, cells_on, full_pull, grounds_in, has_no_spot_twice, have_same_shape, neck_depth,
  on_same_spots,
}
import ./currents { Rate, changed_only_on, only_grew }
import ./puddle { Puddle, dried_thinnest_first, is_wet, times_wet, total_grounds, total_water }
import ./shape

// The first edge holds until the puddle is down to this percentage of its thickness.
const first_hold = 54

// A later edge holds until the puddle is as thin as when it last slipped, or down to this
// percentage if that takes longer.
const shortest_hold = 95

// An edge slips for up to this many ticks.
pub const longest_slip = 20

// Returns what's left of the puddle, which may be nothing or several pools.
pub fn dry(take puddle: Puddle, edit stain: [Units], edit rng: Rng) -> List<Puddle> {
  proved require has_no_spot_twice(puddle.cells)
  claim total_water(result) == old puddle.water - evaporation(old puddle)
  claim total_grounds(result) + stain.sum() == grounds_in(old puddle.cells) + (old stain).sum()
  claim only_grew(old stain, stain)
  claim changed_only_on(old puddle.cells, old stain, stain)
  claim every spot: Int { times_wet(result, spot) <= cells_on(old puddle.cells, spot) }
  claim dried_thinnest_first(old puddle.cells, result)

  // Until the last water goes, an edge moves only while it's slipping.
  claim every piece in result {
    piece.edge is :slipping(_, _) or on_same_spots(old puddle.cells, piece.cells)
  }

  vapor = evaporation(puddle)
  if vapor == puddle.water {
    currents.leave_everything(puddle.cells, edit stain)
    return []
  }

  currents.stir(edit puddle.cells, edit rng)
  currents.build_rim(edit puddle.cells, edit stain, rim_rate(puddle, vapor))
  puddle.water -= vapor
  update_edge(edit puddle, edit rng)
  if puddle.edge is not :slipping(_, _) { return [puddle] }

  prove have_same_shape(old puddle.cells, puddle.cells)
  left_dry = puddle.let_go(slip_size(puddle))
  prove dried_thinnest_first(old puddle.cells, [puddle])
  currents.spread(edit puddle.cells, currents.leave_wash(left_dry, edit stain))
  puddle.split()
}

// The water that a puddle loses in one tick. It leaves from the whole surface, and faster along the
// edge, so small pools finish first. The last term keeps a very deep puddle from taking minutes.
pub fn evaporation(puddle: Puddle) -> Units {
  claim result <= puddle.water
  claim result > 0 or puddle.water == 0 or puddle.edge is :spreading(_)

  if puddle.edge is :spreading(_) { return 0 }
  min(puddle.water, 2 * puddle.cells.size + 100 * edge_length(puddle) + puddle.water / 300)
}

// Roughly how many cells are on the edge, as if the puddle were round.
fn edge_length(puddle: Puddle) -> Size {
  (3.5 * F64(puddle.cells.size).sqrt()).to_int_clamped(3, 10_000)
}

// How many cells a slipping edge lets go of in one tick. A speck lets go of none, and dries in
// place.
fn slip_size(puddle: Puddle) -> Size {
  // Necks go by themselves, since a wide puddle's usual slip would take a small pool with them.
  in_necks = puddle.cells.count(cell => cell.depth == neck_depth)
  if in_necks > 0 { return in_necks }
  min(edge_length(puddle) * 2 / 3 + puddle.cells.size / 200, puddle.cells.size / 12)
}

// The current that replaces the lost water runs to the edge, so the rim takes grounds as fast as
// the air takes water. It takes a little more, so that the inner rings are paler than the first.
fn rim_rate(puddle: Puddle, vapor: Units) -> Rate {
  rim_area = F64(puddle.cells.sum(cell => cell.pull) + 1) / F64(full_pull)
  gain = 1.25 * F64(puddle.cells.size) / rim_area + 2.0
  (1000.0 * gain * F64(vapor) / F64(puddle.water)).to_int_clamped(0, 1000)
}

fn update_edge(edit puddle: Puddle, edit rng: Rng) {
  claim puddle.water == old puddle.water
  claim grounds_in(puddle.cells) == grounds_in(old puddle.cells)
  claim on_same_spots(old puddle.cells, puddle.cells)
  claim old puddle.edge is :spreading(0) or have_same_shape(old puddle.cells, puddle.cells)
  claim if puddle.edge is :slipping(_, _) { old puddle.edge is not :spreading(_) }

  thickness = puddle.thickness()
  match puddle.edge {
    :spreading(0) => {
      measure_depths(edit puddle, rng.next())
      measure_pulls(edit puddle, rng.next())
      puddle.edge = :holding(thickness * first_hold / 100)
    }
    :spreading(ticks) => puddle.edge = :spreading(ticks - 1)
    :holding(down_to) if thickness > down_to => {}
    :holding(_) => puddle.edge = :slipping(pick_slip(edit rng), thickness)
    :slipping(ticks, slipped_at) if ticks == 0 or thickness > 2 * slipped_at => {
      measure_pulls(edit puddle, rng.next())
      puddle.edge = :holding(min(slipped_at, thickness * shortest_hold / 100))
    }
    :slipping(ticks, slipped_at) => puddle.edge = :slipping(ticks - 1, slipped_at)
  }
}

// A long slip is followed by a long hold. Most are short, so there are a few bold tide lines among
// many fine ones.
fn pick_slip(edit rng: Rng) -> Size {
  (5.0 + 15.0 * rng.float().powi(2)).to_int_clamped(5, longest_slip)
}

fn measure_depths(edit puddle: Puddle, seed: u64) {
  claim puddle.water == old puddle.water
  claim grounds_in(puddle.cells) == grounds_in(old puddle.cells)
  claim on_same_spots(old puddle.cells, puddle.cells)

  for index, depth in shape.depths(puddle.cells, seed) { puddle.cells[index].depth = depth }
}

fn measure_pulls(edit puddle: Puddle, seed: u64) {
  claim puddle.water == old puddle.water
  claim grounds_in(puddle.cells) == grounds_in(old puddle.cells)
  claim have_same_shape(old puddle.cells, puddle.cells)

  for index, pull in shape.pulls(puddle.cells, seed) { puddle.cells[index].pull = pull }
}
