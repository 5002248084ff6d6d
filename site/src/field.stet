// A quantity that varies smoothly over a part of the sheet, such as how much liquid is near.
import ./cells { Bounds, Cell, Coordinate }

// A field keeps a value for each square block of spots. Coarse blocks are quicker to blur widely.
pub table Grain | shift: u8 | side: Int {
  fine          | 0         | 1
  coarse        | 2         | 4
}

pub type Field {
  bounds: Bounds,
  grain: Grain,
  columns: Coordinate,
  rows: Coordinate,
  values: List<F64>,
}

pub fn Field.new(bounds: Bounds, grain: Grain) -> Field {
  columns = bounds.width().ceil_div(grain.side)
  rows = bounds.height().ceil_div(grain.side)
  Field { bounds, grain, columns, rows, values: List.filled(columns * rows, 0.0) }
}

// A coarse field with the value that `value_at` gives for the middle of each block.
pub fn Field.sampled(bounds: Bounds, value_at: fn(F64, F64) -> F64) -> Field {
  var field = Field(bounds, :coarse)
  side = field.grain.side
  middle = F64(side - 1) / 2.0
  for row in 0..field.rows {
    for column in 0..field.columns {
      (x, y) = (bounds.left + column * side, bounds.top + row * side)
      field.values[row * field.columns + column] = value_at(F64(x) + middle, F64(y) + middle)
    }
  }

  field
}

// The share of each block that's wet, from 0 to 1, out to `padding` spots around the cells.
pub fn Field.wetness(cells: [Cell], grain: Grain, padding: Int) -> Field {
  var field = Field(Bounds.around(cells).grown(padding), grain)
  share = 1.0 / F64(grain.side * grain.side)
  for cell in cells { field.add(cell.x, cell.y, share) }

  field
}

inline fn Field.index(self, x: Coordinate, y: Coordinate) -> Int {
  ((y - @bounds.top) >> @grain.shift) * @columns + ((x - @bounds.left) >> @grain.shift)
}

pub inline fn Field.add(edit self, x: Coordinate, y: Coordinate, amount: F64) {
  @values[@index(x, y)] += amount
}

pub inline fn Field.raise_to(edit self, x: Coordinate, y: Coordinate, value: F64) {
  @values[@index(x, y)] = max(@at(x, y), value)
}

// The value of the block that the spot is in.
pub inline fn Field.at(self, x: Coordinate, y: Coordinate) -> F64 { @values[@index(x, y)] }

// A blend of the four nearest blocks. The spot has to be a block or more inside the bounds.
pub fn Field.smooth_at(self, x: Coordinate, y: Coordinate) -> F64 {
  side = F64(@grain.side)
  across = (F64(x - @bounds.left) + 0.5) / side - 0.5
  down = (F64(y - @bounds.top) + 0.5) / side - 0.5
  index = down.to_int_clamped() * @columns + across.to_int_clamped()
  rightward = across - across.floor()
  above = blend(@values[index], @values[index + 1], rightward)
  below = blend(@values[index + @columns], @values[index + @columns + 1], rightward)
  blend(above, below, down - down.floor())
}

// Averages each block with those within `radius` blocks of it. Doing that twice hides the square
// shape of the window. Whatever is outside the bounds counts as 0.
pub fn Field.blur(edit self, radius: Size) {
  var spare = List.filled(@values.size, 0.0)
  for _ in 0..2 {
    average_across(@values, edit spare, @columns, radius)
    average_down(spare, edit @values, @columns, radius)
  }
}

pub fn Field.blurred(take self, radius: Size) -> Field {
  @blur(radius)
  self
}

// This adds up shifted copies of each line, which is quicker than a running sum for a small radius.
fn average_across(from: [F64], edit to: [F64], columns: Int, radius: Size) {
  scale = 1.0 / F64(2 * radius + 1)
  for start in 0..from.size by columns {
    end = start + columns
    to[start..end].fill(0.0)
    add_line(edit to[start..end], from[start..], scale)
    for shift in 1..=min(radius, columns) {
      add_line(edit to[start + shift..end], from[start..], scale)
      add_line(edit to[start..end - shift], from[start + shift..], scale)
    }
  }
}

// This keeps a running sum for each column, so that it reads the values in the order they're
// stored.
fn average_down(from: [F64], edit to: [F64], columns: Int, radius: Size) {
  scale = 1.0 / F64(2 * radius + 1)
  reach = radius * columns
  var sums = List.filled(columns, 0.0)
  for start in 0..min(reach, from.size) by columns { add_line(edit sums, from[start..], scale) }
  for start in 0..from.size by columns {
    if start + reach < from.size { add_line(edit sums, from[start + reach..], scale) }
    to[start..start + columns].copy_from(sums)
    if start >= reach { add_line(edit sums, from[start - reach..], -scale) }
  }
}

fn add_line(edit sums: [F64], line: [F64], scale: F64) {
  require line.size >= sums.size

  for column in 0..sums.size { sums[column] += line[column] * scale }
}

// About how many spots it is from each place to the nearest dry paper.
pub fn Field.inland(cells: [Cell]) -> Field {
  var field = Field(Bounds.around(cells).grown(1), :fine)
  for cell in cells { field.add(cell.x, cell.y, F64(field.columns)) }

  // One sweep finds the ways out that lead up or left, and another those that lead down or right.
  (columns, size) = (field.columns, field.values.size)
  for index in 0..size { shorten(edit field.values, index, -1, -columns) }
  for index in reverse 0..size { shorten(edit field.values, index, 1, columns) }

  field
}

inline fn shorten(edit distances: [F64], index: Int, across: Int, down: Int) {
  if distances[index] == 0.0 { return }
  straight = min(distances[index + across], distances[index + down]) + 1.0
  slanted = min(distances[index + down - 1], distances[index + down + 1]) + 1.4
  distances[index] = min(distances[index], min(straight, slanted))
}

pub inline fn blend(from: F64, to: F64, share: F64) -> F64 { from + (to - from) * share }

// Rises gently from 0 at `low` to 1 at `high`.
pub inline fn ramp(value: F64, low: F64, high: F64) -> F64 {
  share = ((value - low) / (high - low)).clamp(0.0, 1.0)
  share * share * (3.0 - 2.0 * share)
}
