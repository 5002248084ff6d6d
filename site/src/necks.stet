// Finds where a puddle narrows between two wider parts. This goes by the outline alone, so a neck
// is found however short it is, and whatever the size of its pools.
import ./cells { Bounds, Cell }
import ./chart { Chart }
import ./field { Field, ramp }

// A neck is narrow if the liquid on both sides of it grows at least this many times as wide.
const widening = 2.0

// The largest spill thins to about this half-width as it's dragged. Anything broader is no neck.
const broadest = 40.0

// The eight spots around a cell, in a circle. Those at even positions share a side with it.
const around = [(1, 0), (1, 1), (0, 1), (-1, 1), (-1, 0), (-1, -1), (0, -1), (1, -1)]

// The share of its depth that each cell loses. It's 1 right across each narrow neck, and
// fades into the pools.
pub fn pinch(cells: [Cell]) -> Field {
  inland = Field.inland(cells)
  bounds = Bounds.around(cells)
  var lost = Field(bounds, :fine)
  for middle in middles_of_necks(cells, inland) {
    half_width = inland.at(middle.x, middle.y)
    (cut, fade) = (1.1 * half_width + 1.5, 3.0 * half_width + 3.0)
    reach = fade.to_int_clamped()
    for y in max(middle.y - reach, bounds.top)..min(middle.y + reach, bounds.bottom) {
      for x in max(middle.x - reach, bounds.left)..min(middle.x + reach, bounds.right) {
        // The way from the middle to dry paper through a spot is shortest straight across the neck.
        way_out = F64((x - middle.x).pow(2) + (y - middle.y).pow(2)).sqrt() + inland.at(x, y)
        lost.raise_to(x, y, 1.0 - ramp(way_out, cut, fade))
      }
    }
  }

  lost
}

// Grows the pools outward from their centers, taking the cells that are farthest inland first. Two
// of them meet at the narrowest place in between.
fn middles_of_necks(cells: [Cell], inland: Field) -> List<Cell> {
  order = cells.sorted_by(cell => -inland.at(cell.x, cell.y))
  widths = order.map(cell => inland.at(cell.x, cell.y))
  chart = Chart(order)
  var inward = List.filled_by(order.size, index => index), middles = List<Cell>()
  for index, cell in order {
    var is_grown = [false; 8], narrowest_pool = widths[0]
    for position, (dx, dy) in around {
      other = chart.find(cell.x + dx, cell.y + dy) else continue
      if other > index { continue }
      is_grown[position] = true
      (theirs, ours) = (center_of(edit inward, other), center_of(edit inward, index))
      narrowest_pool = min(narrowest_pool, widths[theirs])
      inward[max(theirs, ours)] = min(theirs, ours)
    }

    is_waist = widths[index] <= narrowest_pool / widening and count_arcs(is_grown) > 1
    if is_waist and (widths[index] <= broadest or is_near_edge(cell, chart)) { middles.push(cell) }
  }

  middles
}

// Whether dry paper is `broadest` whole spots from the cell or nearer, in a straight line. `inland`
// steps along the grid, which is up to a twelfth longer on a slant.
fn is_near_edge(cell: Cell, chart: Chart) -> Bool {
  reach = broadest.to_int_clamped()
  for dy in -reach..=reach {
    for dx in -reach..=reach {
      is_in_reach = dx.pow(2) + dy.pow(2) < (reach + 1).pow(2)
      if is_in_reach and chart.find(cell.x + dx, cell.y + dy) is none { return true }
    }
  }

  false
}

// Follows `inward` from a cell to the center of its pool, and shortens the path for next time.
fn center_of(edit inward: [Int], start: Int) -> Int {
  var index = start
  while inward[index] != index {
    inward[index] = inward[inward[index]]
    index = inward[index]
  }

  index
}

// How many separate arcs of the circle around a cell have been grown. A gap that's only a corner
// doesn't part two arcs.
fn count_arcs(is_grown: [Bool]) -> Int {
  [0, 2, 4, 6].count(
    side => not is_grown[side] and (is_grown[side + 1] or is_grown[(side + 2) % 8])
  )
}
