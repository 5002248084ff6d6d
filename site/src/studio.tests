// Steps that the tests of the studio share. Each rule's tests are in the file for its subject.
import bytes
import ./blot { Point }
import ./cells { Cell, sheet_width, spot_count }
import ./gesture { Brush, BrushSize, Tool }
import ./helpers { all_grounds, drawn_afresh, paste, rectangle }
import ./puddle { Puddle }

pub fn studio_with(take sheet: Sheet, seed: Int) -> Studio {
  Studio { board: Board { sheet }, picture: Picture(), rng: random.new(seed) }
}

pub fn blank_studio(seed: Int) -> Studio { studio_with(Sheet(), seed) }

// A sheet with a line of wax on columns 558 to 561.
pub fn divided_studio() -> Studio {
  var studio = blank_studio(1)
  stroke(edit studio, sized(:wax, 1), [(560, 0), (560, 840)])
  studio
}

// A studio whose sheet is wet all over, and has been measured, with a heavy stain underneath.
pub fn flooded_studio() -> Studio {
  cells = List.filled_by(spot_count, spot => {
    Cell {
      x: spot % sheet_width,
      y: spot / sheet_width,
      grounds: 99_000,
      depth: 700_000,
      pull: 900,
    }
  })

  puddle = Puddle { cells, water: 1000 * spot_count, edge: :holding(500) }
  sheet =
    Sheet.restored(List.filled(spot_count, 99_000), [puddle], 0, Wax()) else panic("it's one pool")
  studio_with(sheet, 1)
}

// These reach the studio's private fields, which only this file can.
pub fn sheet_of(studio: Studio) -> read Sheet { studio.board.sheet }
pub fn is_in_stroke(studio: Studio) -> Bool { studio.stroke is not none }
pub fn forget_steps(edit studio: Studio) { studio.history.clear() }
pub fn share_luck(from: Studio, edit to: Studio) { to.rng = copy from.rng }

pub fn memory_of_steps(studio: Studio) -> Int {
  bytes.memory_size(studio.history) else panic("the steps can be measured")
}

pub fn skip_rest_of_study(edit studio: Studio) {
  if edit studio.demonstration is some(playing) { playing.score = Score() }
}

// A failing `==` would print both sheets.
pub fn shows(studio: Studio, sheet: Sheet) -> Bool { sheet_of(studio) == sheet }

pub fn is_waxed(studio: Studio, x: Int, y: Int) -> Bool {
  sheet_of(studio).wax.has(y * sheet_width + x)
}

pub fn sized(tool: Tool, size: BrushSize) -> Brush { Brush { tool, liquid: :filter, size } }

// Presses at the first of the columns and drags through the rest, halfway down the sheet.
pub fn drag(edit studio: Studio, brush: Brush, columns: [Int]) {
  stroke(edit studio, brush, columns.map(x => (x, 420)))
}

// The hand rests for `hold` ticks after it presses, with the drying paused.
pub fn stroke(edit studio: Studio, brush: Brush, places: [(Int, Int)], hold: Int = 0) {
  points = places.map(((x, y)) => Point { x: F64(x), y: F64(y) })
  obey(edit studio, :hand(:press(brush, points[0])))
  for _ in 0..hold { tick(edit studio, :paused) }
  for point in points[1..] { obey(edit studio, :hand(:move(point))) }
  obey(edit studio, :hand(:lift))
}

pub fn blow_dry(edit studio: Studio) {
  while shows_own_wet_painting(studio) { tick(edit studio, :dryer) }
}

pub type Near = Int where -60 <= it <= 255
pub type Place = (Near, Near)
pub type Hold = Int where 0 <= it <= 10
pub type Wait = Int where 0 <= it <= 63

// A stroke for a test to generate, in or around the top left corner. `hold` is the ticks that the
// hand rests after it presses, and `wait` the ticks that the sheet then dries.
pub data Scribble { brush: Brush, from: Place, via: Place?, to: Place?, hold: Hold, wait: Wait }

// A small `largest` size keeps a test quick.
pub fn scribble(edit studio: Studio, it: Scribble, largest: BrushSize = 10) {
  brush = Brush { ..it.brush, size: 1 + (it.brush.size - 1) % largest }
  places = [some(it.from), it.via, it.to].filter_map(place => place)
  stroke(edit studio, brush, places.map(((x, y)) => (Int(x), Int(y))), hold: it.hold)
  for _ in 0..it.wait { tick(edit studio, :room) }
}

pub type Step =
  | dab
  | wax
  | scrape
  | margin
  | fresh_sheet
  | watch
  | wait
  | undo
  | redo
  | answer(Answer)

pub type Browsing = List<Step> where it.size <= 8

pub fn Step.touches_paper(self) -> Bool { self is :dab | :wax | :scrape | :margin }

pub fn carry_out(edit studio: Studio, step: Step) {
  match step {
    :dab => drag(edit studio, Brush { tool: :spill, liquid: :filter, size: 1 }, [100])
    :wax => drag(edit studio, sized(:wax, 1), [105, 140])
    :scrape => drag(edit studio, sized(:scraper, 5), [110, 130])
    :margin => obey(edit studio, :wax_margin)
    :fresh_sheet => obey(edit studio, :fresh_sheet)
    :watch => {
      obey(edit studio, :watch(:poppies))
      tick(edit studio, :room)
    }
    :wait => for _ in 0..10 { tick(edit studio, :room) }
    :undo => obey(edit studio, :undo)
    :redo => obey(edit studio, :redo)
    :answer(answer) => obey(edit studio, :answer(answer))
  }
}

// `moments` are the sheets at one step after another, and the studio shows the last. This undoes
// its way to the first, and checks each.
pub fn undo_through(edit studio: Studio, moments: [Sheet]) {
  for moment in reverse moments[..moments.size - 1] {
    expect status_of(studio).can_undo
    obey(edit studio, :undo)
    expect shows(studio, moment)
  }
}

// The same, from the first to the last.
pub fn redo_through(edit studio: Studio, moments: [Sheet]) {
  expect shows(studio, moments[0])
  for moment in moments[1..] {
    obey(edit studio, :redo)
    expect shows(studio, moment)
  }

  expect not status_of(studio).can_redo
}

test "each study paints a good part of the sheet, and is dry within a minute" {
  set_time_limit(2m)
  var studio = blank_studio(3)
  obey(edit studio, :watch(Study.all[each(0..Study.all.size)]))
  for _ in 0..60 * ticks_a_second { tick(edit studio, :room) }

  expect status_of(studio).study is none and sheet_of(studio).puddles.is_empty()
  expect sheet_of(studio).stain.count(grounds => grounds > 0) > 100_000
}

test "a study comes out differently each time" {
  var studio = blank_studio(1)
  carry_out(edit studio, :watch)
  first = copy sheet_of(studio)
  carry_out(edit studio, :watch)
  expect sheet_of(studio) != first
  expect sheet_of(open([], 1)) != sheet_of(open([], 2))
}

test "a hand that was already down when a study began doesn't steer it" {
  var left_alone = open([], 1), nudged = open([], 1)
  for _ in 0..60 {
    obey(edit nudged, :hand(:move(Point { x: 5.0, y: 5.0 })))
    obey(edit nudged, :hand(:lift))
    tick(edit nudged, :room)
    tick(edit left_alone, :room)
  }

  expect sheet_of(nudged) == sheet_of(left_alone)
}

test "a speck that dries between two frames is still drawn" {
  var studio = open(sheet_file.encode(Sheet()), 1)
  _ = redraw(edit studio)
  spoon = Brush { tool: :spoon, liquid: :espresso, size: 1 }
  obey(edit studio, :hand(:press(spoon, Point { x: 300.0, y: 100.0 })))
  obey(edit studio, :hand(:lift))
  while not sheet_of(studio).puddles.is_empty() { tick(edit studio, :dryer) }

  expect redraw(edit studio).any(patch => patch.bounds.has(300, 100))
}

test "the smallest spill, led into a wide one by the spoon, parts from it and finishes first" {
  set_time_limit(2m)
  var studio = blank_studio(each(0..4))
  for x in [150, 250, 350, 450] {
    drag(edit studio, Brush { tool: :spill, liquid: :weak, size: 10 }, [x])
  }

  drag(edit studio, Brush { tool: :spill, liquid: :espresso, size: 1 }, [600])
  drag(edit studio, Brush { tool: :spoon, liquid: :filter, size: 2 }, [600, 560, 500])
  expect sheet_of(studio).puddles.size == 1
  while sheet_of(studio).puddles
      .any(it => it.cells.size > 5000 and it.cells.any(cell => cell.x == 600)) {
    tick(edit studio, :room)
  }

  // It was poured on about 450 spots.
  expect sheet_of(studio).puddles.any(it => it.cells.count(cell => cell.x > 585) > 150)
  while sheet_of(studio).puddles.any(it => it.cells.any(cell => cell.x > 585)) {
    tick(edit studio, :room)
  }

  expect sheet_of(studio).puddles.any(it => it.cells.size > 5000)
}

// A study begins far to the right of the place where `carry_out` dabs.
fn has_study_on_it(sheet: Sheet) -> Bool {
  any spot, grounds in all_grounds(sheet) { grounds > 0 and spot % sheet_width > 200 }
}

test "until the paper is touched again, no steps put a study into what's kept" (steps: Browsing) {
  set_time_limit(3m)
  var studio = blank_studio(1)
  carry_out(edit studio, :dab)
  forget_steps(edit studio)
  carry_out(edit studio, :watch)
  carry_out(edit studio, :undo)
  for step in steps.filter(it => not it.touches_paper()) { carry_out(edit studio, step) }

  kept = sheet_file.decode(pack(edit studio)) else panic("the studio packed it")
  expect not has_study_on_it(kept)
  expect kept.grounds_poured > 0 or steps.has(:fresh_sheet)
}

test "undoing a touch of a study goes back to keeping the painting from before it" {
  var studio = blank_studio(1)
  carry_out(edit studio, :dab)
  painting = pack(edit studio)
  carry_out(edit studio, :watch)
  carry_out(edit studio, :dab)
  carry_out(edit studio, :answer(:replace))
  expect pack(edit studio) != painting
  carry_out(edit studio, :undo)
  expect pack(edit studio) == painting
}

test "a dumbbell that's reopened once it has parted dries on as if it had never been closed" {
  set_time_limit(2m)
  var studio = blank_studio(1)
  for x in [200, 400] {
    drag(edit studio, Brush { tool: :spill, liquid: :filter, size: 4 }, [x])
  }

  drag(edit studio, Brush { tool: :spoon, liquid: :weak, size: 2 }, [200, 300, 400])
  while sheet_of(studio).puddles.size == 1 { tick(edit studio, :room) }

  var reopened = open(pack(edit studio), 2)
  expect sheet_of(reopened).puddles.count(it => it.edge is :slipping(_, _)) >= 2
  share_luck(studio, edit reopened)
  loop {
    expect shows(reopened, sheet_of(studio))
    if not shows_own_wet_painting(reopened) { break }
    tick(edit studio, :dryer)
    tick(edit reopened, :dryer)
  }

  expect sheet_of(reopened).stain.sum() == sheet_of(studio).grounds_poured
}

test "a study that has finished asks too, but not if it hides no painting or a blank one" {
  set_time_limit(2m)
  behind = each(0..4)
  stained = Sheet.stained(List.filled_by(spot_count, spot => Int(spot == 7)))
  kept: List<List<u8>> = [[], [1], sheet_file.encode(Sheet()), sheet_file.encode(stained)]
  var studio = open(kept[behind], 1)
  carry_out(edit studio, :watch)
  skip_rest_of_study(edit studio)
  expect status_of(studio).study is none
  carry_out(edit studio, each(Step.dab, :margin, :fresh_sheet))
  expect status_of(studio).is_asking == (behind == 3)
  expect shows_own_painting(studio) == (behind != 3)
}

test "a study that's taken over in mid-stroke pours no more" {
  var studio = blank_studio(1)
  carry_out(edit studio, :dab)
  carry_out(edit studio, :watch)
  while not is_in_stroke(studio) { tick(edit studio, :room) }

  carry_out(edit studio, :dab)
  carry_out(edit studio, :answer(:replace))
  poured = sheet_of(studio).water_poured
  carry_out(edit studio, :wait)
  expect sheet_of(studio).water_poured == poured
}

type Scribbles = List<Scribble> where it.size <= 5

// A file that's refused loses the painting, so this looks for puddles that `decode` doesn't expect.
test "whatever the real tools have painted opens again" (strokes: Scribbles) {
  set_time_limit(3m)
  var studio = blank_studio(strokes.size)
  for it in strokes { scribble(edit studio, it, largest: 3) }

  is_same = sheet_file.decode(pack(edit studio)) == sheet_of(studio)
  expect is_same
}

test "drawing again gives the whole picture, and isn't a change to keep" {
  var studio = open(sheet_file.encode(Sheet()), 1)
  whole = redraw(edit studio)
  expect redraw(edit studio).is_empty()
  obey(edit studio, :draw_again)
  expect redraw(edit studio) == whole and unkept(studio) == :nothing
}

test "short of Replace it, nothing in a study changes the painting that it hides" (
  is_dry: Bool,
  steps: Browsing,
) {
  set_time_limit(3m)
  var studio = blank_studio(1)
  carry_out(edit studio, :dab)
  while is_dry and shows_own_wet_painting(studio) { tick(edit studio, :room) }

  painting = pack(edit studio)
  for step in steps.filter(it => it != :answer(:replace)) {
    if shows_own_painting(studio) { carry_out(edit studio, :watch) }
    carry_out(edit studio, step)
    is_untouched = unkept(studio) == :nothing and pack(edit studio) == painting
    expect is_untouched
  }
}

test "going in and out of studies while the painting dries is never an edit" (steps: Browsing) {
  set_time_limit(3m)
  var studio = blank_studio(1)
  carry_out(edit studio, :dab)
  forget_steps(edit studio)
  _ = pack(edit studio)
  opening: List<Step> = [:watch, :dab, :answer(:go_back), :wait]
  for step in opening + steps {
    is_edit = step == :answer(:replace)
      or ((step.touches_paper() or step == :fresh_sheet) and shows_own_painting(studio))
    if not is_edit { carry_out(edit studio, step) }
    expect unkept(studio) != :edits
  }
}

test "each stroke of wax or the scraper is drawn as it would be afresh" {
  var studio = blank_studio(1), canvas = List.filled(4 * spot_count, u8(0))

  // The scraper's line ends at a tile's edge, so it gives the wax in the next tile an edge too.
  for (brush, y) in [(sized(:wax, 10), 400), (sized(:scraper, 1), 397)] {
    paste(edit canvas, redraw(edit studio))
    stroke(edit studio, brush, [(100, y), (700, y)])
    paste(edit canvas, redraw(edit studio))
    is_same = canvas == drawn_afresh(sheet_of(studio))
    expect is_same
  }
}

test "Lighthouse has white windows and a white moon, and scraping it doesn't change its picture" {
  set_time_limit(3m)
  var studio = blank_studio(1)
  obey(edit studio, :watch(:lighthouse))
  while status_of(studio).study is not none or status_of(studio).reading.pools > 0 {
    tick(edit studio, :dryer)
  }

  stain = copy sheet_of(studio).stain
  for (x, y) in [(380, 316), (380, 460), (380, 602), (512, 603), (580, 603), (836, 138)] {
    expect rectangle(x - 8, y - 8, 16, 16).all(spot => stain[spot] == 0)
    expect stain[y * sheet_width + x - 26] > 0 and stain[y * sheet_width + x + 28] > 0
  }

  (saved, area) = (picture_to_save(edit studio), sheet_of(studio).wax.area)
  stroke(edit studio, sized(:scraper, 10), [(380, 700), (380, 100), (900, 130)])
  is_same = picture_to_save(edit studio) == saved
  expect is_same and sheet_of(studio).wax.area < area
}

test "a touch that changes nothing still takes a study over, and any stroke there is one step" {
  var studio = open([], 1)
  study = copy sheet_of(studio)
  drag(edit studio, sized(each(Tool.scraper, :spill), 1), [20, 60])
  expect shows_own_painting(studio) and unkept(studio) == :edits
  obey(edit studio, :undo)
  expect shows(studio, study) and not shows_own_painting(studio) and not status_of(studio).can_undo
}
