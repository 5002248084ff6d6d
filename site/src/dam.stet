// A spill or a spoon spreads from the hand, so wax dams it.
import ./cells { Bounds, Cell, sheet_width }
import ./chart { Chart, number_pools }
import ./splash { Splash }
import ./wax { Wax }

// Returns the parts of a stream's splash that it can reach from the hand's path. Each part is a
// splash of its own, so that it keeps the water that falls on it.
pub fn dam(splash: Splash, wax: Wax, path: [Cell]) -> List<Splash> {
  if wax.area == 0 or splash.drops.is_empty() { return [splash] }
  covered = splash.drops.map(drop => Cell { x: drop.x, y: drop.y })
  bounds = Bounds.around(covered).joined(Bounds.around(path))
  if not has_wax_in(wax, bounds) { return [splash] }

  // The paper's edge can cut a splash in pieces. If it covers no wax, those all land as usual,
  // unless wax walls them off from the hand.
  open = if covered.any(cell => wax.has(cell.spot())) {
    covered.filter(cell => not wax.has(cell.spot()))
  } else {
    bare_cells_in(wax, bounds)
  }

  reached_parts(splash, open, path)
}

// `open` has the cells that the liquid may spread through.
fn reached_parts(splash: Splash, open: [Cell], path: [Cell]) -> List<Splash> {
  (numbers, count) = number_pools(open)
  chart = Chart(open)
  var is_reached = List.filled(count, false), parts = List<Splash>()
  for step in path {
    if chart.find(step.x, step.y) is some(index) { is_reached[numbers[index]] = true }
  }

  for number in 0..count {
    if not is_reached[number] { continue }
    drops = splash.drops.filter(
      drop => chart.find(drop.x, drop.y) is some(index) and numbers[index] == number
    )
    parts.push(Splash(splash.liquid, drops))
  }

  parts
}

fn has_wax_in(wax: Wax, bounds: Bounds) -> Bool {
  any y in bounds.top..bounds.bottom {
    any x in bounds.left..bounds.right { wax.has(y * sheet_width + x) }
  }
}

fn bare_cells_in(wax: Wax, bounds: Bounds) -> List<Cell> {
  var cells = List<Cell>()
  for y in bounds.top..bounds.bottom {
    for x in bounds.left..bounds.right {
      if not wax.has(y * sheet_width + x) { cells.push(Cell { x, y }) }
    }
  }

  cells
}
