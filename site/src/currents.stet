// The ways that grounds move inside a puddle, and out of it onto the paper. `stain` has the dried
// grounds for each spot of the sheet, and nothing here takes any away from it.
import random { Rng }
import ./cells { Cell, Units, cells_on, full_pull, grounds_in, have_same_shape }
import ./chart { Chart }

// An eddy joins two cells that are up to this far apart, each way.
const eddy_reach = 7

// An eddy leaves one part in this many extra with the thinner cell, so grounds drift outward.
const drift_parts = 256

// A retreating edge leaves this much of its grounds behind as a pale wash.
const wash_percent = 20

// A share of the grounds that are afloat, in thousandths.
pub type Rate = Int where 0 <= it <= 1000

pub spec fn only_grew(before: [Units], after: [Units]) -> Bool {
  after.size == before.size and every spot in 0..before.size { after[spot] >= before[spot] }
}

pub spec fn changed_only_on(cells: [Cell], before: [Units], after: [Units]) -> Bool {
  after.size == before.size
    and every spot in 0..before.size { after[spot] == before[spot] or cells_on(cells, spot) > 0 }
}

// Each cell evens out its grounds with another that's picked at random nearby.
pub fn stir(edit cells: [Cell], edit rng: Rng) {
  claim grounds_in(cells) == grounds_in(old cells)
  claim have_same_shape(old cells, cells)

  chart = Chart(cells)
  for index in 0..cells.size {
    bits = rng.next()
    (dx, dy) = (eddy_offset(u8.wrap(bits)), eddy_offset(u8.wrap(bits >> 8)))
    other = chart.find(cells[index].x + dx, cells[index].y + dy) else continue
    if other != index { even_out(edit cells, index, other) }
  }
}

fn eddy_offset(byte: u8) -> Int {
  (2 * Int(byte) + 1) * (2 * eddy_reach + 1) / 512 - eddy_reach
}

fn even_out(edit cells: [Cell], first: Int, second: Int) {
  require first != second
  claim grounds_in(cells) == grounds_in(old cells)
  claim have_same_shape(old cells, cells)

  both = cells[first].grounds + cells[second].grounds
  outward = (cells[second].depth - cells[first].depth).clamp(-1, 1)
  kept = both / 2 + outward * (both / drift_parts)
  cells[first].grounds = kept
  cells[second].grounds = both - kept
}

// Grounds settle along the edge, at `rate` where its pull is full.
pub fn build_rim(edit cells: [Cell], edit stain: [Units], rate: Rate) {
  claim grounds_in(cells) + stain.sum() == grounds_in(old cells) + (old stain).sum()
  claim only_grew(old stain, stain)
  claim changed_only_on(old cells, old stain, stain)
  claim have_same_shape(old cells, cells)

  for edit cell in cells {
    if cell.pull == 0 { continue }
    settled = cell.grounds * cell.pull * rate / (full_pull * 1000)
    cell.grounds -= settled
    stain[cell.spot()] += settled
  }
}

// Leaves a wash on cells that the edge has let go of, and returns the rest of their grounds.
pub fn leave_wash(cells: [Cell], edit stain: [Units]) -> Units {
  claim result + stain.sum() == grounds_in(cells) + (old stain).sum()
  claim only_grew(old stain, stain)
  claim changed_only_on(cells, old stain, stain)

  var swept: Units = 0
  for cell in cells {
    wash = cell.grounds * wash_percent / 100
    stain[cell.spot()] += wash
    swept += cell.grounds - wash
  }

  swept
}

pub fn leave_everything(cells: [Cell], edit stain: [Units]) {
  claim stain.sum() == grounds_in(cells) + (old stain).sum()
  claim only_grew(old stain, stain)
  claim changed_only_on(cells, old stain, stain)

  for cell in cells { stain[cell.spot()] += cell.grounds }
}

// Spreads more grounds evenly through a puddle.
pub fn spread(edit cells: [Cell], grounds: Units) {
  require not cells.is_empty()
  claim grounds_in(cells) == grounds_in(old cells) + grounds
  claim have_same_shape(old cells, cells)

  var left = grounds
  for index in 0..cells.size {
    invariant grounds_in(cells) + left == grounds_in(old cells) + grounds

    portion = left / (cells.size - index)
    cells[index].grounds += portion
    left -= portion
  }
}
