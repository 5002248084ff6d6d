import random
import ./cells { Cell, Depth, Pull, Spot, full_pull, sheet_height, sheet_width }
import ./helpers { dry_out, file_with, first_form_file, rectangle, square_splash, waxed_file_with }
import ./reading { Reading }
import ./splash { Liquid }

test "a dry sheet comes back exactly" {
  sheet = Sheet.stained(List.filled_by(spot_count, spot => spot * spot % 70_001))
  expect decode(encode(sheet)) == sheet
}

type Near = Int where 0 <= it <= 40
type Step = pour(Liquid, Near, Near, Near) | wait(Near) | wax(Near, Near) | scrape(Near, Near)
type Steps = List<Step> where it.size <= 12

test "any sheet comes back exactly, at any moment of its drying" (steps: Steps, is_far: Bool) {
  set_time_limit(3m)
  (left, top) = if is_far { (sheet_width - 60, sheet_height - 60) } else { (0, 0) }
  var sheet = Sheet(), rng = random.new(steps.size)
  for step in steps {
    match step {
      :pour(liquid, x, y, side) => sheet.pour(square_splash(liquid, left + x, top + y, side / 2))
      :wait(ticks) => for _ in 0..ticks { sheet.dry(edit rng) }
      :wax(x, y) => sheet.rub_wax(rectangle(left + x, top + y, 4, 20))
      :scrape(x, y) => sheet.scrape(rectangle(left + x, top + y, 20, 20))
    }
  }

  is_same = decode(encode(sheet)) == sheet
  expect is_same
}

test "a file of the first form opens dry, with the same grounds on every spot" {
  is_same = decode(first_form_file(spot => u64(spot * spot % 70_001)))
    == Sheet.stained(List.filled_by(spot_count, spot => spot * spot % 70_001))
  expect is_same
}

test "a damaged file is refused" {
  file = if each(false, true) { heaped_file(0, 0) } else { file_with([row(0, 3), row(5, 3)]) }
  expect decode(file) is not none
  expect decode(file[1..]) is none
  expect decode(concat([file, "x"])) is none
  for lost in 1..200 { expect decode(file[..file.size - lost]) is none }
  for left in 0..40 { expect decode(file[..left]) is none }
}

test "a file with a number that's too large, or a sheet of another size, is refused" {
  expect decode(heaped_file(u64.max_value(), 1)) is none
  stain = List<Units>.filled(spot_count + each(-1, 1), 0)
  expect decode(concat([heading, bytes.encode(Contents { stain })])) is none
}

// A file with this many grounds on each of the first spots, and none on the rest.
fn heaped_file(amount: u64, spots: Int) -> List<u8> {
  first_form_file(spot => if spot < spots { amount } else { 0 })
}

test "a file with too many grounds to count is refused" {
  expect decode(heaped_file(1_000_000_000_000, 100_000)) is none
}

test "any file that's accepted can be shown, wetted and dried" {
  amount = each(1, 4, 9) * 10.pow(each(6, 9, 12, 15))
  spots = each(1, 40 * sheet_width, spot_count)
  var sheet = decode(heaped_file(u64(amount), spots)) else {
    // A million on a spot is over a hundred times as much as it takes to look black.
    expect amount > 1_000_000
    return
  }

  sheet.pour(square_splash(:water, 0, 0, 40))
  dry_out(edit sheet)
  expect Reading.of(sheet).settled() == "100%"
}

// A puddle along the sheet's top edge.
fn row(left: Int, length: Int) -> Puddle {
  Puddle { cells: List.filled_by(length, x => Cell { x: left + x, y: 0, grounds: 9 }), water: 900 }
}

test "a file whose puddles would break the sheet's rules is refused" {
  huge = Int.max_value()
  puddles: List<Puddle> = match each(0..11) {
    0 => [row(0, 3), row(2, 3)]
    1 => [row(0, 3), row(3, 3)]
    2 => [Puddle { ..row(0, 3), cells: row(0, 3).cells + row(2, 1).cells }]
    3 => [Puddle { ..row(0, 3), cells: row(0, 3).cells + row(4, 1).cells }]
    4 => [row(0, 0)]
    5 => [Puddle { ..row(0, 3), water: huge }, Puddle { ..row(5, 3), water: huge }]
    6 => [Puddle { ..row(0, 3), cells: row(0, 3).cells.map(it => Cell { ..it, grounds: huge }) }]
    7 => [Puddle { ..row(0, 3), edge: :spreading(9) }]
    8 => [Puddle { ..row(0, 3), edge: :holding(-1) }]
    9 => [Puddle { ..row(0, 3), edge: :slipping(21, 100) }]
    else => [Puddle { ..row(0, 3), edge: :slipping(5, huge) }]
  }

  expect decode(file_with(puddles)) is none
}

test "a wet file from before there was wax opens wet, with none" {
  sheet = decode(file_with([row(0, 3)])) else panic("it's sound")
  expect sheet.puddles == [row(0, 3)] and sheet.wax.area == 0
}

test "wax may lie beside a puddle in a file, but not on it" {
  waxed = Spot(each(0..7))
  opened = decode(waxed_file_with([row(2, 3)], waxed))
  expect (opened is none) == (2 <= waxed < 5)
  if opened is some(sheet) {
    expect sheet.wax.area == 1 and sheet.wax.has(waxed)
    expect_to_settle(sheet)
  }
}

test "a file whose wax is for a sheet of another size is refused" {
  wax = List.filled(each(0, spot_count - 1, spot_count + 1), true)
  contents = Contents { stain: List.filled(spot_count, 0), wax }
  expect decode(concat([heading, bytes.encode(contents)])) is none
}

// Pours on a sheet and dries it, which has to end with all its grounds settled.
fn expect_to_settle(take sheet: Sheet) {
  var rng = random.new(1)
  for _ in 0..20 { sheet.dry(edit rng) }
  sheet.pour(square_splash(:water, 0, 0, 2))
  while not sheet.puddles.is_empty() {
    _ = Reading.of(sheet).milliliters()
    sheet.dry(edit rng)
  }

  expect sheet.stain.sum() == sheet.grounds_poured and sheet.evaporated == sheet.water_poured
}

test "a puddle with the most that a file may hold can be shown and dried" {
  cell = Cell { x: 0, y: 0, grounds: most_grounds - spot_count, pull: full_pull }
  edge = each(Edge.spreading(8), :holding(most_water), :slipping(20, most_water))
  puddles: List<Puddle> = [Puddle { cells: [cell], water: most_water, edge }]
  expect_to_settle(decode(file_with(puddles)) else panic("it's within the limits"))
  expect decode(file_with(puddles, evaporated: 1)) is none
}

type Place = Int where 0 <= it <= 3
type Few<T> = List<T> where it.size <= 3
data Patch { cells: Few<(Place, Place, u32, Depth, Pull)>, water: u32, edge: u8, thickness: u16 }

fn Patch.puddle(self) -> Puddle {
  Puddle {
    cells: @cells.map(((x, y, grounds, depth, pull)) => Cell { x, y, grounds, depth, pull }),
    water: @water,
    edge: match @edge % 3 {
      0 => :spreading(@edge % 9)
      1 => :holding(@thickness)
      else => :slipping(@edge % 21, @thickness)
    },
  }
}

test "any puddles open just if they're whole and apart, and then dry" (patches: Few<Patch>) {
  set_time_limit(3m)
  puddles = patches.map(patch => patch.puddle())
  are_apart = every i, first in puddles {
    every second in puddles[..i] {
      first.cells.all(a => second.cells.all(b => steps_between(a, b) > 1))
    }
  }

  // Up to three cells are in one piece if none is without a neighbor.
  are_whole = every puddle in puddles {
    cells = puddle.cells
    not cells.is_empty() and cells.all(a => {
      cells.count(b => steps_between(a, b) == 0) == 1
        and (cells.size == 1 or cells.any(b => steps_between(a, b) == 1))
    })
  }

  opened = decode(file_with(puddles))
  expect (opened is not none) == (are_apart and are_whole)
  if opened is some(sheet) { expect_to_settle(sheet) }
}

fn steps_between(a: Cell, b: Cell) -> Int { (a.x - b.x).abs() + (a.y - b.y).abs() }
