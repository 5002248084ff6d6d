import bytes { Bytes }
import leb128
import random
import ./cells { Cell, Spot, Units, sheet_height, sheet_width, spot_count }
import ./picture { Patch, Picture }
import ./puddle { Puddle }
import ./sheet { Sheet }
import ./splash { Drop, Liquid, Splash }

// Reads a drawing in which a digit is a cell's depth and a dot is dry paper.
pub fn cells_from(rows: [Str], grounds: Int = 10) -> List<Cell> {
  var cells = List<Cell>()
  for y, row in rows {
    for x, mark in row.bytes {
      depth = mark.to_digit(10) else continue
      cells.push(Cell { x, y, grounds, depth })
    }
  }

  cells
}

// The cells in the sheet's top left corner that pass the test.
pub fn cells_where(is_wet: fn(Int, Int) -> Bool, grounds: Int = 500) -> List<Cell> {
  var cells = List<Cell>()
  for y in 0..120 {
    for x in 0..200 {
      if is_wet(x, y) { cells.push(Cell { x, y, grounds }) }
    }
  }

  cells
}

pub fn is_within(dx: Int, dy: Int, radius: Int) -> Bool { dx * dx + dy * dy <= radius * radius }

// Two round pools, around (40, 40) and (140, 40), with a narrow neck between them.
pub fn dumbbell() -> List<Cell> {
  cells_where((x, y) => {
    is_within(x - 40, y - 40, 28)
      or is_within(x - 140, y - 40, 28)
      or (40 < x < 140 and 37 < y < 43)
  })
}

// Two round pools with these radii, and a straight neck between their edges. It runs to the right,
// or down and to the right if it's slanted.
pub data Flask { large: Int, small: Int, width: Int, length: Int, is_slanted: Bool = false }

// How far a cell is from the large pool's middle, along the neck and across it.
fn Flask.offset(self, cell: Cell) -> (Int, Int) {
  (dx, dy) = (cell.x - @large, cell.y - @large)
  if not @is_slanted { return (dx, dy) }
  ((4 * dx + 3 * dy).floor_div(5), (4 * dy - 3 * dx).floor_div(5))
}

fn Flask.span(self) -> Int { @large + @length + @small }

fn Flask.is_in_large(self, cell: Cell) -> Bool {
  (along, across) = @offset(cell)
  is_within(along, across, @large)
}

fn Flask.is_in_small(self, cell: Cell) -> Bool {
  (along, across) = @offset(cell)
  is_within(along - @span(), across, @small)
}

// How many of the cells are in the large pool, and how many in the small one.
pub fn Flask.count_ends(self, cells: [Cell]) -> (Int, Int) {
  (cells.count(cell => @is_in_large(cell)), cells.count(cell => @is_in_small(cell)))
}

pub fn Flask.cells(self) -> List<Cell> {
  var cells = List<Cell>()
  extent = @large + @span() + @small + 2
  for y in 0..min(extent, sheet_height) {
    for x in 0..min(extent, sheet_width) {
      cell = Cell { x, y, grounds: 500 }
      (along, across) = @offset(cell)
      is_in_neck = 0 < along < @span() and 0 <= across + @width / 2 < @width
      if is_in_neck or @is_in_large(cell) or @is_in_small(cell) { cells.push(cell) }
    }
  }

  cells
}

pub fn square_splash(liquid: Liquid, left: Int, top: Int, side: Int) -> Splash {
  drops =
    List.filled_by(side * side, at => Drop { x: left + at % side, y: top + at / side, water: 1000 })
  Splash(liquid, drops)
}

pub fn rectangle(left: Int, top: Int, width: Int, height: Int) -> List<Spot> {
  List.filled_by(width * height, at => Spot((top + at / width) * sheet_width + left + at % width))
}

pub fn margin_spots() -> List<Spot> {
  rectangle(0, 0, 1120, 40)
    + rectangle(0, 40, 40, 760)
    + rectangle(1080, 40, 40, 760)
    + rectangle(0, 800, 1120, 40)
}

pub fn wet_spots(sheet: Sheet) -> Set<Int> {
  Set.of(sheet.puddles.flat_map(puddle => puddle.cells.map(cell => cell.spot())))
}

pub fn is_margin_wet(sheet: Sheet) -> Bool {
  wet = wet_spots(sheet)
  margin_spots().any(spot => wet.has(spot))
}

// The margin goes on only if all of it is dry.
pub fn with_margin(take sheet: Sheet) -> Sheet {
  if not is_margin_wet(sheet) { sheet.rub_wax(margin_spots()) }
  sheet
}

// A splash on the spots in the sheet's top left corner that pass the test.
pub fn splash_where(liquid: Liquid, is_wet: fn(Int, Int) -> Bool) -> Splash {
  Splash(liquid, cells_where(is_wet).map(cell => Drop { x: cell.x, y: cell.y, water: 1000 }))
}

pub fn dry_out(edit sheet: Sheet) {
  var rng = random.new(1)
  while not sheet.puddles.is_empty() { sheet.dry(edit rng) }
}

// The grounds on each spot, whether they have dried or are afloat.
pub fn all_grounds(sheet: Sheet) -> List<Units> {
  var grounds = copy sheet.stain
  for puddle in sheet.puddles {
    for cell in puddle.cells { grounds[cell.spot()] += cell.grounds }
  }

  grounds
}

// A file as the page wrote it before it kept puddles.
pub fn first_form_file(grounds_on: fn(Int) -> u64) -> List<u8> {
  var file = concat(["coffee rings 1\n"])
  for spot in 0..spot_count { leb128.put(edit file, grounds_on(spot)) }

  file
}

// A file with these puddles, whether or not a sheet could have them, and one unit on each spot.
// It's as the page wrote them before it had wax.
pub fn file_with(take puddles: List<Puddle>, evaporated: Units = 0) -> List<u8> {
  stain = List<Units>.filled(spot_count, 1)
  concat(["coffee rings 2\n", bytes.encode(Forged { stain, puddles, evaporated })])
}

data Forged is Bytes { stain: List<Units>, puddles: List<Puddle>, evaporated: Units }

// The same, with wax on one spot.
pub fn waxed_file_with(take puddles: List<Puddle>, waxed: Spot) -> List<u8> {
  stain = List<Units>.filled(spot_count, 1)
  wax = List.filled_by(spot_count, spot => spot == waxed)
  concat(["coffee rings 2\n", bytes.encode(ForgedWithWax { stain, puddles, wax })])
}

data ForgedWithWax is Bytes { stain: List<Units>, puddles: List<Puddle>, wax: List<Bool>? }

pub fn paste(edit canvas: [u8], patches: [Patch]) {
  for patch in patches {
    line = 4 * patch.bounds.width()
    for row in 0..patch.bounds.height() {
      start = 4 * ((patch.bounds.top + row) * sheet_width + patch.bounds.left)
      canvas[start..start + line].copy_from(patch.pixels[row * line..][..line])
    }
  }
}

pub fn drawn_afresh(sheet: Sheet) -> List<u8> {
  var canvas = List.filled(4 * spot_count, u8(0)), picture = Picture()
  paste(edit canvas, picture.update(sheet))
  canvas
}
