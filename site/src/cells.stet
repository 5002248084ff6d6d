// The paper is a grid, with one spot for each pixel of the picture. A place is any spot, wet or
// dry, and a cell is a spot of a puddle.

pub const sheet_width = 1120
pub const sheet_height = 840
pub const spot_count = sheet_width * sheet_height
pub const neck_depth = 1
pub const max_depth = 1_000_000
pub const full_pull = 1024

pub type Column = Int where 0 <= it < sheet_width
pub type Row = Int where 0 <= it < sheet_height
pub type Spot = Int where 0 <= it < spot_count
pub type Depth = Int where 1 <= it <= max_depth
pub type Pull = Int where 0 <= it <= full_pull

// A column or a row on the sheet or near it. The range lets the compiler leave out its tests for
// overflow, which are slow in Wasm.
pub type Coordinate = Int where -4096 <= it <= 4096

// The spot's position in a list that has an item for each spot of the sheet.
pub inline fn spot_at(x: Coordinate, y: Coordinate) -> Int { y * sheet_width + x }

// Water and grounds are counted in whole units, so that rounding can't lose any.
pub type Units = Int where it >= 0

pub data Place { x: Column, y: Row }

pub fn Place.spot(self) -> Int { spot_at(@x, @y) }

pub data Cell {
  x: Column,
  y: Row,
  grounds: Units = 0,  // These are still afloat.
  depth: Depth = 1,    // How thick the liquid is here, next to the rest of its puddle.
  pull: Pull = 0,      // How strongly the edge draws grounds to this spot.
}

pub fn Cell.spot(self) -> Int { spot_at(@x, @y) }

pub spec fn grounds_in(cells: [Cell]) -> Int { cells.sum(cell => cell.grounds) }

// How many of the cells are on this spot.
pub spec fn cells_on(cells: [Cell], spot: Int) -> Int { cells.count(cell => cell.spot() == spot) }

pub spec fn on_same_spots(before: [Cell], after: [Cell]) -> Bool {
  every spot: Int { cells_on(after, spot) == cells_on(before, spot) }
}

// Whether each cell is where it was, and as deep.
pub spec fn have_same_shape(before: [Cell], after: [Cell]) -> Bool {
  on_same_spots(before, after) and after.size == before.size and every index, cell in before {
    after[index].spot() == cell.spot() and after[index].depth == cell.depth
  }
}

pub spec fn has_no_spot_twice(cells: [Cell]) -> Bool {
  every spot: Int { cells_on(cells, spot) <= 1 }
}

// A rectangle of spots, which may reach past the sheet. It stops short of `right` and `bottom`.
pub data Bounds { left: Coordinate, top: Coordinate, right: Coordinate, bottom: Coordinate }

pub fn Bounds.around(cells: [Cell]) -> Bounds {
  claim every cell in cells { result.has(cell.x, cell.y) }

  first = cells.first() else return Bounds { left: 0, top: 0, right: 0, bottom: 0 }
  var left: Int = first.x, top: Int = first.y, right: Int = first.x, bottom: Int = first.y
  for cell in cells {
    left = min(left, cell.x)
    top = min(top, cell.y)
    right = max(right, cell.x)
    bottom = max(bottom, cell.y)
  }

  Bounds { left, top, right: right + 1, bottom: bottom + 1 }
}

pub fn Bounds.width(self) -> Coordinate { @right - @left }
pub fn Bounds.height(self) -> Coordinate { @bottom - @top }
pub fn Bounds.has(self, x: Int, y: Int) -> Bool { @left <= x < @right and @top <= y < @bottom }

pub fn Bounds.grown(self, padding: Int) -> Bounds {
  Bounds {
    left: @left - padding,
    top: @top - padding,
    right: @right + padding,
    bottom: @bottom + padding,
  }
}

pub fn Bounds.stretched_to(self, places: [Place]) -> Bounds {
  claim result.left <= @left and result.top <= @top
  claim result.right >= @right and result.bottom >= @bottom
  claim every place in places { result.has(place.x, place.y) }

  var bounds = self
  for place in places {
    bounds.left = min(bounds.left, place.x)
    bounds.top = min(bounds.top, place.y)
    bounds.right = max(bounds.right, place.x + 1)
    bounds.bottom = max(bounds.bottom, place.y + 1)
  }

  bounds
}

pub const whole_sheet = Bounds { left: 0, top: 0, right: sheet_width, bottom: sheet_height }
