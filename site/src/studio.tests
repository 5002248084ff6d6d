// Steps that the tests of the studio share. Each rule's tests are in the file for its subject.
import bytes
import ./blot { Point }
import ./cells { Cell, sheet_width, spot_count }
import ./gesture { Brush, BrushSize, Tool }
import ./puddle { Puddle }

pub fn studio_with(take sheet: Sheet, seed: Int) -> Studio {
  Studio { board: Board { sheet }, picture: Picture(), rng: random.new(seed) }
}

pub fn blank_studio(seed: Int) -> Studio { studio_with(Sheet(), seed) }

// A sheet with a line of wax on columns 558 to 561.
pub fn divided_studio() -> Studio {
  var studio = blank_studio(1)
  stroke(edit studio, sized(:wax, 1), [(560, 0), (560, 840)])
  studio
}

// A studio whose sheet is wet all over, and has been measured, with a heavy stain underneath.
pub fn flooded_studio() -> Studio {
  cells = List.filled_by(spot_count, spot => {
    Cell {
      x: spot % sheet_width,
      y: spot / sheet_width,
      grounds: 99_000,
      depth: 700_000,
      pull: 900,
    }
  })

  puddle = Puddle { cells, water: 1000 * spot_count, edge: :holding(500) }
  sheet =
    Sheet.restored(List.filled(spot_count, 99_000), [puddle], 0, Wax()) else panic("it's one pool")
  studio_with(sheet, 1)
}

// These reach the studio's private fields, which only this file can.
pub fn sheet_of(studio: Studio) -> read Sheet { studio.board.sheet }
pub fn is_in_stroke(studio: Studio) -> Bool { studio.stroke is not none }
pub fn forget_steps(edit studio: Studio) { studio.history.clear() }
pub fn share_luck(from: Studio, edit to: Studio) { to.rng = copy from.rng }

pub fn memory_of_steps(studio: Studio) -> Int {
  bytes.memory_size(studio.history) else panic("the steps can be measured")
}

pub fn skip_rest_of_study(edit studio: Studio) {
  if edit studio.demonstration is some(playing) { playing.score = Score() }
}

// A failing `==` would print both sheets.
pub fn shows(studio: Studio, sheet: Sheet) -> Bool { sheet_of(studio) == sheet }

pub fn is_waxed(studio: Studio, x: Int, y: Int) -> Bool {
  sheet_of(studio).wax.has(y * sheet_width + x)
}

pub fn sized(tool: Tool, size: BrushSize) -> Brush { Brush { tool, liquid: :filter, size } }

// Presses at the first of the columns and drags through the rest, halfway down the sheet.
pub fn drag(edit studio: Studio, brush: Brush, columns: [Int]) {
  stroke(edit studio, brush, columns.map(x => (x, 420)))
}

// The hand rests for `hold` ticks after it presses, with the drying paused.
pub fn stroke(edit studio: Studio, brush: Brush, places: [(Int, Int)], hold: Int = 0) {
  points = places.map(((x, y)) => Point { x: F64(x), y: F64(y) })
  obey(edit studio, :hand(:press(brush, points[0])))
  for _ in 0..hold { tick(edit studio, :paused) }
  for point in points[1..] { obey(edit studio, :hand(:move(point))) }
  obey(edit studio, :hand(:lift))
}

pub fn blow_dry(edit studio: Studio) {
  while shows_own_wet_painting(studio) { tick(edit studio, :dryer) }
}

pub type Near = Int where -60 <= it <= 255
pub type Place = (Near, Near)
pub type Hold = Int where 0 <= it <= 10
pub type Wait = Int where 0 <= it <= 63

// A stroke for a test to generate, in or around the top left corner. `hold` is the ticks that the
// hand rests after it presses, and `wait` the ticks that the sheet then dries.
pub data Scribble { brush: Brush, from: Place, via: Place?, to: Place?, hold: Hold, wait: Wait }

// A small `largest` size keeps a test quick.
pub fn scribble(edit studio: Studio, it: Scribble, largest: BrushSize = 10) {
  brush = Brush { ..it.brush, size: 1 + (it.brush.size - 1) % largest }
  places = [some(it.from), it.via, it.to].filter_map(place => place)
  stroke(edit studio, brush, places.map(((x, y)) => (Int(x), Int(y))), hold: it.hold)
  for _ in 0..it.wait { tick(edit studio, :room) }
}

pub type Step =
  | dab
  | wax
  | scrape
  | margin
  | fresh_sheet
  | watch
  | wait
  | undo
  | redo
  | answer(Answer)

pub type Browsing = List<Step> where it.size <= 8

pub fn Step.touches_paper(self) -> Bool { self is :dab | :wax | :scrape | :margin }

pub fn carry_out(edit studio: Studio, step: Step) {
  match step {
    :dab => drag(edit studio, Brush { tool: :spill, liquid: :filter, size: 1 }, [100])
    :wax => drag(edit studio, sized(:wax, 1), [105, 140])
    :scrape => drag(edit studio, sized(:scraper, 5), [110, 130])
    :margin => obey(edit studio, :wax_margin)
    :fresh_sheet => obey(edit studio, :fresh_sheet)
    :watch => {
      obey(edit studio, :watch(:poppies))
      tick(edit studio, :room)
    }
    :wait => for _ in 0..10 { tick(edit studio, :room) }
    :undo => obey(edit studio, :undo)
    :redo => obey(edit studio, :redo)
    :answer(answer) => obey(edit studio, :answer(answer))
  }
}

// `moments` are the sheets at one step after another, and the studio shows the last. This undoes
// its way to the first, and checks each.
pub fn undo_through(edit studio: Studio, moments: [Sheet]) {
  for moment in reverse moments[..moments.size - 1] {
    expect status_of(studio).can_undo
    obey(edit studio, :undo)
    expect shows(studio, moment)
  }
}

// The same, from the first to the last.
pub fn redo_through(edit studio: Studio, moments: [Sheet]) {
  expect shows(studio, moments[0])
  for moment in moments[1..] {
    obey(edit studio, :redo)
    expect shows(studio, moment)
  }

  expect not status_of(studio).can_redo
}
