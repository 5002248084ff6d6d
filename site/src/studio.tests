// Steps that the tests of the studio share. Each rule's tests are in the file for its subject.
import bytes
import ./blot { Point }
import ./cells { Cell, sheet_width, spot_count }
import ./gesture { Brush, BrushSize, Tool }
import ./helpers {
  all_grounds, drawn_afresh, is_margin_wet, margin_spots, paste, rectangle, wet_spots, with_margin,
}
import ./puddle { Puddle }

pub fn studio_with(take sheet: Sheet, seed: Int) -> Studio {
  Studio { board: Board { sheet }, picture: Picture(), rng: random.new(seed) }
}

pub fn blank_studio(seed: Int) -> Studio { studio_with(Sheet(), seed) }

// A sheet with a line of wax on columns 558 to 561.
pub fn divided_studio() -> Studio {
  var studio = blank_studio(1)
  stroke(edit studio, sized(:wax, 1), [(560, 0), (560, 840)])
  studio
}

// A studio whose sheet is wet all over, and has been measured, with a heavy stain underneath.
pub fn flooded_studio() -> Studio {
  cells = List.filled_by(spot_count, spot => {
    Cell {
      x: spot % sheet_width,
      y: spot / sheet_width,
      grounds: 99_000,
      depth: 700_000,
      pull: 900,
    }
  })

  puddle = Puddle { cells, water: 1000 * spot_count, edge: :holding(500) }
  sheet =
    Sheet.restored(List.filled(spot_count, 99_000), [puddle], 0, Wax()) else panic("it's one pool")
  studio_with(sheet, 1)
}

// These reach the studio's private fields, which only this file can.
pub fn sheet_of(studio: Studio) -> read Sheet { studio.board.sheet }
pub fn is_in_stroke(studio: Studio) -> Bool { studio.stroke is not none }
pub fn forget_steps(edit studio: Studio) { studio.history.clear() }
pub fn share_luck(from: Studio, edit to: Studio) { to.rng = copy from.rng }

pub fn memory_of_steps(studio: Studio) -> Int {
  bytes.memory_size(studio.history) else panic("the steps can be measured")
}

pub fn skip_rest_of_study(edit studio: Studio) {
  if edit studio.demonstration is some(playing) { playing.score = Score() }
}

// A failing `==` would print both sheets.
pub fn shows(studio: Studio, sheet: Sheet) -> Bool { sheet_of(studio) == sheet }

pub fn is_waxed(studio: Studio, x: Int, y: Int) -> Bool {
  sheet_of(studio).wax.has(y * sheet_width + x)
}

pub fn sized(tool: Tool, size: BrushSize) -> Brush { Brush { tool, liquid: :filter, size } }

// Presses at the first of the columns and drags through the rest, halfway down the sheet.
pub fn drag(edit studio: Studio, brush: Brush, columns: [Int]) {
  stroke(edit studio, brush, columns.map(x => (x, 420)))
}

// The hand rests for `hold` ticks after it presses, with the drying paused.
pub fn stroke(edit studio: Studio, brush: Brush, places: [(Int, Int)], hold: Int = 0) {
  points = places.map(((x, y)) => Point { x: F64(x), y: F64(y) })
  obey(edit studio, :hand(:press(brush, points[0])))
  for _ in 0..hold { tick(edit studio, :paused) }
  for point in points[1..] { obey(edit studio, :hand(:move(point))) }
  obey(edit studio, :hand(:lift))
}

pub fn blow_dry(edit studio: Studio) {
  while shows_own_wet_painting(studio) { tick(edit studio, :dryer) }
}

pub type Near = Int where -60 <= it <= 255
pub type Place = (Near, Near)
pub type Hold = Int where 0 <= it <= 10
pub type Wait = Int where 0 <= it <= 63

// A stroke for a test to generate, in or around the top left corner. `hold` is the ticks that the
// hand rests after it presses, and `wait` the ticks that the sheet then dries.
pub data Scribble { brush: Brush, from: Place, via: Place?, to: Place?, hold: Hold, wait: Wait }

// A small `largest` size keeps a test quick.
pub fn scribble(edit studio: Studio, it: Scribble, largest: BrushSize = 10) {
  brush = Brush { ..it.brush, size: 1 + (it.brush.size - 1) % largest }
  places = [some(it.from), it.via, it.to].filter_map(place => place)
  stroke(edit studio, brush, places.map(((x, y)) => (Int(x), Int(y))), hold: it.hold)
  for _ in 0..it.wait { tick(edit studio, :room) }
}

pub type Step =
  | dab
  | wax
  | scrape
  | margin
  | fresh_sheet
  | watch
  | wait
  | undo
  | redo
  | answer(Answer)

pub type Browsing = List<Step> where it.size <= 8

pub fn Step.touches_paper(self) -> Bool { self is :dab | :wax | :scrape | :margin }

pub fn carry_out(edit studio: Studio, step: Step) {
  match step {
    :dab => drag(edit studio, Brush { tool: :spill, liquid: :filter, size: 1 }, [100])
    :wax => drag(edit studio, sized(:wax, 1), [105, 140])
    :scrape => drag(edit studio, sized(:scraper, 5), [110, 130])
    :margin => obey(edit studio, :wax_margin)
    :fresh_sheet => obey(edit studio, :fresh_sheet)
    :watch => {
      obey(edit studio, :watch(:poppies))
      tick(edit studio, :room)
    }
    :wait => for _ in 0..10 { tick(edit studio, :room) }
    :undo => obey(edit studio, :undo)
    :redo => obey(edit studio, :redo)
    :answer(answer) => obey(edit studio, :answer(answer))
  }
}

// `moments` are the sheets at one step after another, and the studio shows the last. This undoes
// its way to the first, and checks each.
pub fn undo_through(edit studio: Studio, moments: [Sheet]) {
  for moment in reverse moments[..moments.size - 1] {
    expect status_of(studio).can_undo
    obey(edit studio, :undo)
    expect shows(studio, moment)
  }
}

// The same, from the first to the last.
pub fn redo_through(edit studio: Studio, moments: [Sheet]) {
  expect shows(studio, moments[0])
  for moment in moments[1..] {
    obey(edit studio, :redo)
    expect shows(studio, moment)
  }

  expect not status_of(studio).can_redo
}

test "each study paints a good part of the sheet, and is dry within a minute" {
  set_time_limit(2m)
  var studio = blank_studio(3)
  obey(edit studio, :watch(Study.all[each(0..Study.all.size)]))
  for _ in 0..60 * ticks_a_second { tick(edit studio, :room) }

  expect status_of(studio).study is none and sheet_of(studio).puddles.is_empty()
  expect sheet_of(studio).stain.count(grounds => grounds > 0) > 100_000
}

test "a study comes out differently each time" {
  var studio = blank_studio(1)
  carry_out(edit studio, :watch)
  first = copy sheet_of(studio)
  carry_out(edit studio, :watch)
  expect sheet_of(studio) != first
  expect sheet_of(open([], 1)) != sheet_of(open([], 2))
}

test "a hand that was already down when a study began doesn't steer it" {
  var left_alone = open([], 1), nudged = open([], 1)
  for _ in 0..60 {
    obey(edit nudged, :hand(:move(Point { x: 5.0, y: 5.0 })))
    obey(edit nudged, :hand(:lift))
    tick(edit nudged, :room)
    tick(edit left_alone, :room)
  }

  expect sheet_of(nudged) == sheet_of(left_alone)
}

test "a speck that dries between two frames is still drawn" {
  var studio = open(sheet_file.encode(Sheet()), 1)
  _ = redraw(edit studio)
  spoon = Brush { tool: :spoon, liquid: :espresso, size: 1 }
  obey(edit studio, :hand(:press(spoon, Point { x: 300.0, y: 100.0 })))
  obey(edit studio, :hand(:lift))
  while not sheet_of(studio).puddles.is_empty() { tick(edit studio, :dryer) }

  expect redraw(edit studio).any(patch => patch.bounds.has(300, 100))
}

test "the smallest spill, led into a wide one by the spoon, parts from it and finishes first" {
  set_time_limit(2m)
  var studio = blank_studio(each(0..4))
  for x in [150, 250, 350, 450] {
    drag(edit studio, Brush { tool: :spill, liquid: :weak, size: 10 }, [x])
  }

  drag(edit studio, Brush { tool: :spill, liquid: :espresso, size: 1 }, [600])
  drag(edit studio, Brush { tool: :spoon, liquid: :filter, size: 2 }, [600, 560, 500])
  expect sheet_of(studio).puddles.size == 1
  while sheet_of(studio).puddles
      .any(it => it.cells.size > 5000 and it.cells.any(cell => cell.x == 600)) {
    tick(edit studio, :room)
  }

  // It was poured on about 450 spots.
  expect sheet_of(studio).puddles.any(it => it.cells.count(cell => cell.x > 585) > 150)
  while sheet_of(studio).puddles.any(it => it.cells.any(cell => cell.x > 585)) {
    tick(edit studio, :room)
  }

  expect sheet_of(studio).puddles.any(it => it.cells.size > 5000)
}

type Steps = List<Step> where it.size <= 20

test "Undo goes back 12 steps and no further, each to the very moment before it" {
  var studio = blank_studio(1), moments = List<Sheet>()
  for index in 0..14 {
    moments.push(sheet_of(studio))
    carry_out(edit studio, [Step.dab, :dab, :watch, :dab, :fresh_sheet][index % 5])
    carry_out(edit studio, :answer(:replace))
    carry_out(edit studio, :wait)
  }

  moments.push(sheet_of(studio))
  undo_through(edit studio, moments[2..])
  expect not status_of(studio).can_undo
  obey(edit studio, :undo)
  redo_through(edit studio, moments[2..])
}

test "a study that's watched on a blank sheet can be undone, but the opening one is no step" {
  var studio = blank_studio(1)
  carry_out(edit studio, :watch)
  obey(edit studio, :undo)
  expect status_of(studio).reading.is_blank()
  expect not status_of(open([], 1)).can_undo
}

// `behind` is the sketcher's own sheet, if `shown` is a study.
data Scene { shown: Sheet, behind: Sheet? = none }

fn is_blank(sheet: Sheet) -> Bool {
  sheet.puddles.is_empty() and sheet.grounds_poured == 0 and not sheet.wax.spots.has(true)
}

test "Undo, Redo and the question agree with two plain lists of sheets" (
  is_hidden: Bool,
  steps: Steps,
) {
  set_time_limit(5m)
  var studio = blank_studio(1), past = List<Scene>(), future = List<Scene>()
  var now = Scene { shown: Sheet() }, asked: Step? = none
  opening: List<Step> = if is_hidden { [:dab, :watch, :dab] } else { [] }
  for step in opening + steps {
    carry_out(edit studio, step)
    must_ask = now.behind is some(painting) and not is_blank(painting)

    // The model leaves pouring and drying to the studio.
    poured = sheet_of(studio)
    var next: Scene? = none
    match step {
      :wait => now.shown = poured
      :margin if is_margin_wet(now.shown) => {}
      :dab | :wax | :scrape | :margin | :fresh_sheet if must_ask => asked = step
      :dab | :wax | :scrape => if now.behind is not none or poured != now.shown {
        next = Scene { shown: poured }
      }
      :margin => if now.behind is not none or with_margin(now.shown) != now.shown {
        next = Scene { shown: with_margin(now.shown) }
      }
      :fresh_sheet => if now.behind is not none or not is_blank(now.shown) {
        next = Scene { shown: Sheet() }
      }
      :watch => next = Scene { shown: poured, behind: now.behind else now.shown }
      :answer(answer) => match (answer, asked.take()) {
        (:neither, _) | (_, none) => {}
        (:replace, some(:dab | :wax | :scrape)) => next = Scene { shown: now.shown }
        (:replace, some(:margin)) if is_margin_wet(now.shown) => {}
        (:replace, some(:margin)) => next = Scene { shown: with_margin(now.shown) }
        (:replace, _) => next = Scene { shown: Sheet() }
        (:go_back, _) => next = Scene { shown: now.behind else panic("it was asked about") }
      }
      :undo => if past.pop() is some(scene) {
        future.push(replace(edit now, scene))
        asked = none
      }
      :redo => if future.pop() is some(scene) {
        past.push(replace(edit now, scene))
        asked = none
      }
    }

    if next is some(scene) {
      past.push(replace(edit now, scene))
      if past.size > 12 { past.remove(0) }
      future.clear()
      asked = none
    }

    status = status_of(studio)
    expect shows(studio, now.shown) and status.is_asking == (asked is not none)
    expect status.can_undo != past.is_empty() and status.can_redo != future.is_empty()
  }

  expect shows(open(pack(edit studio), 1), now.behind else now.shown)
}

// A study begins far to the right of the place where `carry_out` dabs.
fn has_study_on_it(sheet: Sheet) -> Bool {
  any spot, grounds in all_grounds(sheet) { grounds > 0 and spot % sheet_width > 200 }
}

test "until the paper is touched again, no steps put a study into what's kept" (steps: Browsing) {
  set_time_limit(3m)
  var studio = blank_studio(1)
  carry_out(edit studio, :dab)
  forget_steps(edit studio)
  carry_out(edit studio, :watch)
  carry_out(edit studio, :undo)
  for step in steps.filter(it => not it.touches_paper()) { carry_out(edit studio, step) }

  kept = sheet_file.decode(pack(edit studio)) else panic("the studio packed it")
  expect not has_study_on_it(kept)
  expect kept.grounds_poured > 0 or steps.has(:fresh_sheet)
}

test "undoing a touch of a study goes back to keeping the painting from before it" {
  var studio = blank_studio(1)
  carry_out(edit studio, :dab)
  painting = pack(edit studio)
  carry_out(edit studio, :watch)
  carry_out(edit studio, :dab)
  carry_out(edit studio, :answer(:replace))
  expect pack(edit studio) != painting
  carry_out(edit studio, :undo)
  expect pack(edit studio) == painting
}

test "a dumbbell that's reopened once it has parted dries on as if it had never been closed" {
  set_time_limit(2m)
  var studio = blank_studio(1)
  for x in [200, 400] {
    drag(edit studio, Brush { tool: :spill, liquid: :filter, size: 4 }, [x])
  }

  drag(edit studio, Brush { tool: :spoon, liquid: :weak, size: 2 }, [200, 300, 400])
  while sheet_of(studio).puddles.size == 1 { tick(edit studio, :room) }

  var reopened = open(pack(edit studio), 2)
  expect sheet_of(reopened).puddles.count(it => it.edge is :slipping(_, _)) >= 2
  share_luck(studio, edit reopened)
  loop {
    expect shows(reopened, sheet_of(studio))
    if not shows_own_wet_painting(reopened) { break }
    tick(edit studio, :dryer)
    tick(edit reopened, :dryer)
  }

  expect sheet_of(reopened).stain.sum() == sheet_of(studio).grounds_poured
}

test "a study that has finished asks too, but not if it hides no painting or a blank one" {
  set_time_limit(2m)
  behind = each(0..4)
  stained = Sheet.stained(List.filled_by(spot_count, spot => Int(spot == 7)))
  kept: List<List<u8>> = [[], [1], sheet_file.encode(Sheet()), sheet_file.encode(stained)]
  var studio = open(kept[behind], 1)
  carry_out(edit studio, :watch)
  skip_rest_of_study(edit studio)
  expect status_of(studio).study is none
  carry_out(edit studio, each(Step.dab, :margin, :fresh_sheet))
  expect status_of(studio).is_asking == (behind == 3)
  expect shows_own_painting(studio) == (behind != 3)
}

test "a study that's taken over in mid-stroke pours no more" {
  var studio = blank_studio(1)
  carry_out(edit studio, :dab)
  carry_out(edit studio, :watch)
  while not is_in_stroke(studio) { tick(edit studio, :room) }

  carry_out(edit studio, :dab)
  carry_out(edit studio, :answer(:replace))
  poured = sheet_of(studio).water_poured
  carry_out(edit studio, :wait)
  expect sheet_of(studio).water_poured == poured
}

type Scribbles = List<Scribble> where it.size <= 5

// A file that's refused loses the painting, so this looks for puddles that `decode` doesn't expect.
test "whatever the real tools have painted opens again" (strokes: Scribbles) {
  set_time_limit(3m)
  var studio = blank_studio(strokes.size)
  for it in strokes { scribble(edit studio, it, largest: 3) }

  is_same = sheet_file.decode(pack(edit studio)) == sheet_of(studio)
  expect is_same
}

test "drawing again gives the whole picture, and isn't a change to keep" {
  var studio = open(sheet_file.encode(Sheet()), 1)
  whole = redraw(edit studio)
  expect redraw(edit studio).is_empty()
  obey(edit studio, :draw_again)
  expect redraw(edit studio) == whole and unkept(studio) == :nothing
}

test "no step of Undo takes over 30 MB, whatever is done to a flooded sheet" {
  set_time_limit(4m)
  steps: List<Step> = each([:dab, :dab], [:watch, :watch], [:dab, :watch, :undo], [:fresh_sheet])
  var studio = flooded_studio(), count = 0
  for step in steps {
    carry_out(edit studio, step)
    if step != :undo { count += 1 }
    expect memory_of_steps(studio) <= 30_000_000 * count
  }
}

test "dabs on a flood or on a fresh sheet are undone and redone exactly, and reopen wet" {
  set_time_limit(4m)
  (is_flooded, undos) = each((true, 3), (false, 12))
  var studio = if is_flooded { flooded_studio() } else { blank_studio(1) }, moments = List<Sheet>()
  for dab in 1..=12 {
    if dab > 12 - undos { moments.push(sheet_of(studio)) }
    drag(edit studio, Brush { tool: :spill, liquid: :filter, size: 2 }, [80 * dab])
  }

  moments.push(sheet_of(studio))
  undo_through(edit studio, moments)
  redo_through(edit studio, moments)
  expect shows(open(pack(edit studio), 2), moments[undos])
}

test "short of Replace it, nothing in a study changes the painting that it hides" (
  is_dry: Bool,
  steps: Browsing,
) {
  set_time_limit(3m)
  var studio = blank_studio(1)
  carry_out(edit studio, :dab)
  while is_dry and shows_own_wet_painting(studio) { tick(edit studio, :room) }

  painting = pack(edit studio)
  for step in steps.filter(it => it != :answer(:replace)) {
    if shows_own_painting(studio) { carry_out(edit studio, :watch) }
    carry_out(edit studio, step)
    is_untouched = unkept(studio) == :nothing and pack(edit studio) == painting
    expect is_untouched
  }
}

test "going in and out of studies while the painting dries is never an edit" (steps: Browsing) {
  set_time_limit(3m)
  var studio = blank_studio(1)
  carry_out(edit studio, :dab)
  forget_steps(edit studio)
  _ = pack(edit studio)
  opening: List<Step> = [:watch, :dab, :answer(:go_back), :wait]
  for step in opening + steps {
    is_edit = step == :answer(:replace)
      or ((step.touches_paper() or step == :fresh_sheet) and shows_own_painting(studio))
    if not is_edit { carry_out(edit studio, step) }
    expect unkept(studio) != :edits
  }
}

test "a line of wax is straight and even, however long the hand rests and however fast it moves" {
  var studio = blank_studio(1)
  stroke(edit studio, sized(:wax, 1), [(200, 100), (900, 700)], hold: 60)
  for spot, has_wax in sheet_of(studio).wax.spots {
    (x, y) = (F64(spot % sheet_width) - 199.5, F64(spot / sheet_width) - 99.5)
    (along, across) = ((7.0 * x + 6.0 * y) / 85.0.sqrt(), (7.0 * y - 6.0 * x) / 85.0.sqrt())
    beyond = max(0.0, max(-along, along - 100.0 * 85.0.sqrt()))
    expect has_wax == (beyond.powi(2) + across.powi(2) <= 4.0)
  }
}

test "wax is from 4 to 60 spots wide, and the scraper takes off just the same shape" {
  (size, width) = each((1, 4), (2, 10), (4, 22), (7, 42), (10, 60))
  var studio = blank_studio(1)
  drag(edit studio, sized(:wax, BrushSize(size)), [-50, 300, 301, 700])
  for x in [0, 300, 690] {
    expect List.filled_by(840, y => Int(is_waxed(studio, x, y))).sum() == width
  }

  before = copy sheet_of(studio).wax
  drag(edit studio, sized(:scraper, BrushSize(size)), [-50, 700])
  expect sheet_of(studio).wax.area == 0
  drag(edit studio, sized(:wax, 10), [0, 1120])
  broad = sheet_of(studio).wax.area
  drag(edit studio, sized(:scraper, BrushSize(size)), [-50, 700])
  expect sheet_of(studio).wax.area == broad - before.area
}

test "wax skips a puddle, which dries just as it would have, and leaves a gap" {
  var studio = blank_studio(1), untouched = blank_studio(1)
  drag(edit studio, sized(:spill, 4), [400])
  drag(edit untouched, sized(:spill, 4), [400])
  for _ in 0..30 {
    tick(edit studio, :room)
    tick(edit untouched, :room)
  }

  expect sheet_of(studio).puddles[0].edge is :holding(_)
  wet = wet_spots(sheet_of(studio))
  drag(edit studio, sized(:wax, 3), [300, 500])
  drag(edit studio, sized(:scraper, 1), [200])

  // This one rests on the puddle until it has dried.
  obey(edit studio, :hand(:press(sized(:wax, 1), Point { x: 400.0, y: 420.0 })))
  while not sheet_of(untouched).puddles.is_empty() {
    is_same = sheet_of(studio).puddles == sheet_of(untouched).puddles
    expect is_same
    tick(edit studio, :room)
    tick(edit untouched, :room)
  }

  obey(edit studio, :hand(:move(Point { x: 400.0, y: 420.0 })))
  is_same = sheet_of(studio).stain == sheet_of(untouched).stain
  expect is_same
  for x in 300..500 {
    expect is_waxed(studio, x, 420) != wet.has(420 * sheet_width + x)
  }
}

test "each stroke of wax or the scraper is drawn as it would be afresh" {
  var studio = blank_studio(1), canvas = List.filled(4 * spot_count, u8(0))

  // The scraper's line ends at a tile's edge, so it gives the wax in the next tile an edge too.
  for (brush, y) in [(sized(:wax, 10), 400), (sized(:scraper, 1), 397)] {
    paste(edit canvas, redraw(edit studio))
    stroke(edit studio, brush, [(100, y), (700, y)])
    paste(edit canvas, redraw(edit studio))
    is_same = canvas == drawn_afresh(sheet_of(studio))
    expect is_same
  }
}

test "wax, a pour and a scrape are each a step of Undo, and are kept and cleared together" {
  var studio = blank_studio(1), moments = List<Sheet>()
  for step in [Step.wax, :dab, :scrape] {
    moments.push(sheet_of(studio))
    _ = pack(edit studio)
    carry_out(edit studio, step)
    expect unkept(studio) == :edits and not shows(studio, moments[moments.size - 1])
  }

  moments.push(sheet_of(studio))
  undo_through(edit studio, moments)
  redo_through(edit studio, moments)
  expect shows(open(pack(edit studio), 2), moments[3])
  obey(edit studio, :fresh_sheet)
  expect shows(studio, Sheet())
  obey(edit studio, :undo)
  expect shows(studio, moments[3])
}

const square = [(400, 300), (600, 300), (600, 500), (400, 500), (400, 300)]

test "a spill fills a square of wax, and dries to a rim with straight sides and square corners" {
  set_time_limit(2m)
  var studio = blank_studio(each(0..3))
  stroke(edit studio, sized(:wax, 2), square)
  stroke(edit studio, sized(:spill, 10), [(500, 400)], hold: 3 * ticks_a_second)
  expect sheet_of(studio).puddles.size == 1
  is_filled =
    wet_spots(sheet_of(studio)) == Set.of(rectangle(405, 305, 190, 190).map(it => Int(it)))
  expect is_filled

  blow_dry(edit studio)
  expect status_of(studio).reading.settled() == "100%"
  stain = sheet_of(studio).stain
  middle = rectangle(450, 350, 100, 100).sum(spot => stain[spot]) / 10_000
  for (left, top, width, height) in [
    (406, 306, 188, 1), (406, 493, 188, 1), (406, 306, 1, 188), (593, 306, 1, 188),
  ] {
    expect rectangle(left, top, width, height).all(spot => stain[spot] > middle)
  }
}

test "a spill leaks through a gap in the wax" {
  set_time_limit(2m)
  var studio = blank_studio(1)
  stroke(edit studio, sized(:wax, 2), square)
  stroke(edit studio, sized(:scraper, 7), [(500, 280), (500, 320)])
  stroke(edit studio, sized(:spill, 10), [(500, 400)], hold: 3 * ticks_a_second)
  expect sheet_of(studio).puddles.size == 1
  expect wet_spots(sheet_of(studio)).has(280 * sheet_width + 450)
}

// How many puddles are left of the line, and how many are right of it.
fn sides(studio: Studio) -> (Int, Int) {
  puddles = sheet_of(studio).puddles
  (
    puddles.count(it => it.cells.any(cell => cell.x < 560)),
    puddles.count(it => it.cells.any(cell => cell.x >= 560)),
  )
}

test "a line of wax can't be passed at the paper's edge, even by a hand beyond it" {
  var studio = divided_studio()
  stroke(edit studio, sized(:spill, 6), [(540, each(10, 0, -30, 839, 870))], hold: 60)
  expect sides(studio) == (1, 0)
}

test "a hand that rests on wax pours nothing, even if it has only just crept onto it" {
  var studio = divided_studio()
  stroke(edit studio, sized(each(Tool.spill, :spoon), 6), [(560, each(400, -5))], hold: 60)
  expect sheet_of(studio).water_poured == 0

  obey(edit studio, :hand(:press(sized(:spill, 6), Point { x: 556.0, y: 400.0 })))
  obey(edit studio, :hand(:move(Point { x: 559.0, y: 400.0 })))
  poured = sheet_of(studio).water_poured
  for _ in 0..30 { tick(edit studio, :paused) }
  expect sheet_of(studio).water_poured == poured
}

test "a stream that's dragged across wax pours on both sides, as thickly as usual" {
  set_time_limit(2m)
  var studio = divided_studio()
  (tool, stride) = (each(Tool.spill, :spoon), each(1, 5, 16, 80, 320))
  drag(edit studio, sized(tool, 6), List.filled_by(320 / stride + 1, step => 400 + step * stride))
  expect sides(studio) == (1, 1) and sheet_of(studio).puddles.size == 2

  // A dab of Filter has 750 grounds on each spot, and 1,000 units of water.
  for puddle in sheet_of(studio).puddles {
    expect puddle.cells.all(cell => 750 <= cell.grounds < 1500)
    expect 3 * puddle.water == 4 * puddle.grounds()
  }
}

test "a hand that wavers on and off the wax doesn't pour a new film each time" {
  var studio = divided_studio()
  drag(edit studio, sized(:spill, 10), [550])
  once = sheet_of(studio).water_poured
  obey(edit studio, :undo)
  obey(edit studio, :hand(:press(sized(:spill, 10), Point { x: 550.0, y: 420.0 })))
  for x in [559.0, 550.0, 559.0, 550.0] {
    obey(edit studio, :hand(:move(Point { x, y: 420.0 })))
    for _ in 0..3 { tick(edit studio, :paused) }
  }

  expect sheet_of(studio).water_poured < 2 * once
}

test "a hand that goes around a corner of wax in small steps pours nothing beyond it" {
  var studio = blank_studio(1)
  stroke(edit studio, sized(:wax, 1), [(560, 0), (560, 400), (1120, 400)])
  stroke(edit studio, sized(:spill, 10), [(557, 397), (557, 403), (900, 403)])
  expect sheet_of(studio).puddles.size == 1
  expect not sheet_of(studio).puddles[0].cells.any(cell => cell.x > 560 and cell.y < 400)
}

type Inside = Int where -90 <= it <= 61
type Wandering = List<(Inside, Inside, Bool)> where 1 <= it.size <= 6

test "a hand that stays in a corner that wax has closed off wets nothing outside it" (
  is_spoon: Bool,
  size: BrushSize,
  places: Wandering,
  seed: u32,
) {
  set_time_limit(3m)
  var studio = blank_studio(seed)
  stroke(edit studio, sized(:wax, 1), [(60, 0), (60, 60), (0, 60)])
  for index, (x, y, rests) in places {
    // It may stray onto the wax, but not past its rounded corner.
    point = Point { x: F64(x), y: F64(min(y, 119 - x)) }
    brush = sized(if is_spoon { :spoon } else { :spill }, size)
    obey(edit studio, :hand(if index == 0 { :press(brush, point) } else { :move(point) }))
    for _ in 0..5 * Int(rests) { tick(edit studio, :paused) }
  }

  expect sheet_of(studio).puddles.all(it => it.cells.all(cell => cell.x < 58 and cell.y < 58))
}

test "the cup and drips land on both sides of wax, wherever the hand is" {
  var studio = divided_studio()
  stroke(edit studio, sized(each(Tool.cup, :drips), 5), [(each(555, 560), 400)])
  expect sides(studio).0 > 0 and sides(studio).1 > 0
  expect not sheet_of(studio).puddles.any(it => it.cells.any(cell => 558 <= cell.x <= 561))
}

test "scraping doesn't join the pools that wax divided, but a pour does" {
  var studio = divided_studio()
  drag(edit studio, sized(:spill, 6), [400, 720])
  before = copy sheet_of(studio)
  stroke(edit studio, sized(:scraper, 1), [(560, 0), (560, 840)])
  is_same = sheet_of(studio).puddles == before.puddles and sheet_of(studio).stain == before.stain
  expect is_same and sheet_of(studio).wax.area == 0 and before.puddles.size == 2
  drag(edit studio, sized(:spill, 2), [560])
  expect sheet_of(studio).puddles.size == 1
}

test "wax seals a rim and keeps paper clean under water, until it's scraped off" {
  set_time_limit(2m)
  var studio = blank_studio(1)
  drag(edit studio, Brush { tool: :spill, liquid: :espresso, size: 5 }, [500])
  blow_dry(edit studio)
  for x in [544, 410] { drag(edit studio, sized(:wax, 10), [x]) }
  (rim, clean) = (rectangle(525, 400, 40, 40), rectangle(390, 400, 40, 40))
  sealed = rim.map(spot => sheet_of(studio).stain[spot])
  expect sealed.any(grounds => grounds > 3000)
  stroke(edit studio, Brush { tool: :spill, liquid: :water, size: 10 }, [(500, 420)], hold: 30)
  wet = wet_spots(sheet_of(studio))
  expect wet.has(420 * sheet_width + 375) and wet.has(420 * sheet_width + 580)
  blow_dry(edit studio)
  expect rim.map(spot => sheet_of(studio).stain[spot]) == sealed
  expect clean.all(spot => sheet_of(studio).stain[spot] == 0)

  stain = copy sheet_of(studio).stain
  drag(edit studio, sized(:scraper, 10), [410, 544])
  is_same = sheet_of(studio).stain == stain
  expect is_same
  drag(edit studio, Brush { tool: :spill, liquid: :water, size: 5 }, [544])
  expect 2 * rim.sum(spot => sheet_of(studio).stain[spot]) < sealed.sum()
}

test "Lighthouse has white windows and a white moon, and scraping it doesn't change its picture" {
  set_time_limit(3m)
  var studio = blank_studio(1)
  obey(edit studio, :watch(:lighthouse))
  while status_of(studio).study is not none or status_of(studio).reading.pools > 0 {
    tick(edit studio, :dryer)
  }

  stain = copy sheet_of(studio).stain
  for (x, y) in [(380, 316), (380, 460), (380, 602), (512, 603), (580, 603), (836, 138)] {
    expect rectangle(x - 8, y - 8, 16, 16).all(spot => stain[spot] == 0)
    expect stain[y * sheet_width + x - 26] > 0 and stain[y * sheet_width + x + 28] > 0
  }

  (saved, area) = (picture_to_save(edit studio), sheet_of(studio).wax.area)
  stroke(edit studio, sized(:scraper, 10), [(380, 700), (380, 100), (900, 130)])
  is_same = picture_to_save(edit studio) == saved
  expect is_same and sheet_of(studio).wax.area < area
}

fn has_margin(studio: Studio) -> Bool { margin_spots().all(spot => sheet_of(studio).wax.has(spot)) }

fn grounds_in_margin(studio: Studio) -> List<Int> {
  grounds = all_grounds(sheet_of(studio))
  margin_spots().map(spot => grounds[spot])
}

test "the margin keeps a spill, a cup and drips off, and leaves a dark rim with a square corner" {
  set_time_limit(2m)
  var studio = blank_studio(1), saved = List.filled(4 * spot_count, u8(0))
  obey(edit studio, :wax_margin)
  stroke(edit studio, sized(:spill, 10), [(100, 100)], hold: 3 * ticks_a_second)
  expect sheet_of(studio).puddles.size == 1
  expect wet_spots(sheet_of(studio)).has(40 * sheet_width + 40)
  poured = sheet_of(studio).water_poured
  stroke(edit studio, sized(:spill, 10), [(20, 600)], hold: ticks_a_second)
  expect sheet_of(studio).water_poured == poured

  stroke(edit studio, sized(:cup, 5), [(100, 600)])
  stroke(edit studio, sized(:drips, 10), [(45, 700)])
  blow_dry(edit studio)
  expect grounds_in_margin(studio).sum() == 0
  paste(edit saved, picture_to_save(edit studio))
  plain = drawn_afresh(Sheet())
  expect margin_spots().all(spot => saved[4 * spot..][..4] == plain[4 * spot..][..4])

  // Blue is about 232 on bare paper.
  for spot in rectangle(41, 41, 150, 1) + rectangle(41, 41, 1, 150) {
    expect saved[4 * spot + 2] < 120
  }
}

test "Undo takes the margin off, and leaves all of a line of wax that ran into it" {
  var studio = blank_studio(1)
  stroke(edit studio, sized(:wax, 1), [(0, 400), (600, 400)])
  lined = copy sheet_of(studio)
  obey(edit studio, :wax_margin)
  expect has_margin(studio) and every x in 0..=600 { is_waxed(studio, x, 400) }
  expect sheet_of(studio).wax.area == 150_400 + lined.wax.area - 4 * 40
  bordered = copy sheet_of(studio)
  obey(edit studio, :undo)
  expect shows(studio, lined) and is_waxed(studio, 0, 400)
  obey(edit studio, :redo)
  expect shows(studio, bordered)
}

test "a second press adds no step to a whole margin, and mends a scraped one in one step" {
  var studio = blank_studio(1)
  obey(edit studio, :wax_margin)
  expect unkept(studio) == :edits
  _ = pack(edit studio)
  obey(edit studio, :wax_margin)
  expect unkept(studio) == :nothing and not status_of(studio).has_refused_margin
  obey(edit studio, :undo)
  expect shows(studio, Sheet())

  obey(edit studio, :redo)
  stroke(edit studio, sized(:scraper, 10), [(20, 400)])
  scraped = copy sheet_of(studio)
  obey(edit studio, :wax_margin)
  expect has_margin(studio) and sheet_of(studio).wax.area == 150_400
  obey(edit studio, :undo)
  expect shows(studio, scraped) and not is_waxed(studio, 20, 400)
}

test "the margin leaves a puddle in mid-hold as it is, to dry just as it would have" {
  var studio = blank_studio(1), untouched = blank_studio(1)
  drag(edit studio, sized(:spill, 4), [560])
  drag(edit untouched, sized(:spill, 4), [560])
  for _ in 0..30 {
    tick(edit studio, :room)
    tick(edit untouched, :room)
  }

  expect sheet_of(studio).puddles[0].edge is :holding(_)
  obey(edit studio, :wax_margin)
  is_same = sheet_of(studio).puddles == sheet_of(untouched).puddles
  expect is_same and has_margin(studio)
  blow_dry(edit studio)
  blow_dry(edit untouched)
  has_dried_alike = sheet_of(studio).stain == sheet_of(untouched).stain
  expect has_dried_alike
}

test "the margin seals in a dry stain" {
  set_time_limit(2m)
  var studio = blank_studio(1)
  stroke(edit studio, Brush { tool: :spill, liquid: :espresso, size: 6 }, [(30, 400)])
  blow_dry(edit studio)
  sealed = grounds_in_margin(studio)
  obey(edit studio, :wax_margin)
  water = Brush { tool: :spill, liquid: :water, size: 10 }
  stroke(edit studio, water, [(80, 400)], hold: ticks_a_second)
  blow_dry(edit studio)
  is_same = grounds_in_margin(studio) == sealed
  expect is_same and sealed.sum() > 0
}

test "a wet margin takes no wax and adds no step, until it has dried" {
  set_time_limit(2m)
  var studio = blank_studio(1)
  stroke(edit studio, sized(:spill, 4), [(30, 400)])
  carry_out(edit studio, :dab)
  obey(edit studio, :undo)
  (wet, _) = (copy sheet_of(studio), pack(edit studio))
  obey(edit studio, :wax_margin)
  expect shows(studio, wet) and unkept(studio) == :nothing
  expect status_of(studio).has_refused_margin and status_of(studio).can_redo

  blow_dry(edit studio)
  expect status_of(studio).has_refused_margin and sheet_of(studio).wax.area == 0
  next = each(Step.margin, :dab, :undo, :fresh_sheet, :watch)
  carry_out(edit studio, next)
  expect not status_of(studio).has_refused_margin and has_margin(studio) == (next == :margin)
}

test "a study whose margin is refused plays on just as it would have, and Redo is left alone" {
  var studio = open([], 1), untouched = open([], 1)

  // Poppies opens with its stems wet in the margin.
  obey(edit studio, :wax_margin)
  for _ in 0..3 {
    carry_out(edit studio, :wait)
    carry_out(edit untouched, :wait)
  }

  expect shows(studio, sheet_of(untouched)) and unkept(studio) == :nothing
  expect status_of(studio) == Status { ..status_of(untouched), has_refused_margin: true }

  carry_out(edit studio, :fresh_sheet)
  obey(edit studio, :undo)
  obey(edit studio, :wax_margin)
  expect status_of(studio).has_refused_margin and status_of(studio).can_redo
}

test "the margin stops a study and takes it over in one step, once it's dry" {
  var studio = open([], 1)
  obey(edit studio, :wax_margin)
  for _ in 0..5 * ticks_a_second { tick(edit studio, :room) }

  expect status_of(studio).study is not none
  study = copy sheet_of(studio)
  obey(edit studio, :wax_margin)
  expect has_margin(studio) and not status_of(studio).has_refused_margin
  expect shows_own_painting(studio) and unkept(studio) == :edits
  for _ in 0..3 { carry_out(edit studio, :wait) }
  expect sheet_of(studio).water_poured == study.water_poured
  obey(edit studio, :undo)
  expect shows(studio, study) and not shows_own_painting(studio) and not status_of(studio).can_undo
}

test "the margin ends a stroke that's under way" {
  var studio = blank_studio(1)
  obey(edit studio, :hand(:press(sized(:scraper, 5), Point { x: 20.0, y: 400.0 })))
  obey(edit studio, :wax_margin)
  obey(edit studio, :hand(:move(Point { x: 20.0, y: 500.0 })))
  expect has_margin(studio)
}

type Few = List<Scribble> where it.size <= 3

test "whatever came before, the margin is refused or else nothing that's poured later marks it" (
  before: Few,
  after: Few,
) {
  set_time_limit(5m)
  var studio = blank_studio(before.size)
  for it in before { scribble(edit studio, it) }

  (earlier, sealed) = (copy sheet_of(studio), grounds_in_margin(studio))
  obey(edit studio, :wax_margin)
  expect shows(studio, with_margin(earlier))
  expect status_of(studio).has_refused_margin != has_margin(studio)
  if not has_margin(studio) { return }

  for it in after {
    if it.brush.tool != :scraper { scribble(edit studio, it) }
  }

  is_same = grounds_in_margin(studio) == sealed
  expect is_same and has_margin(studio)
}

test "a stroke is one step and an edit if it changes the sheet, and otherwise leaves no trace" (
  tried: Scribble,
) {
  set_time_limit(5m)

  // The corner has wax, a puddle and bare paper, and there's one step to undo and one to redo.
  var first = Sheet()
  first.rub_wax(rectangle(0, 0, 60, 200))
  var studio = studio_with(first, tried.hold)
  stroke(edit studio, sized(:spill, 4), [(100, 20)])
  carry_out(edit studio, :dab)
  obey(edit studio, :undo)
  (before, _) = (copy sheet_of(studio), pack(edit studio))

  scribble(edit studio, Scribble { ..tried, wait: 0 }, largest: 4)
  is_idle = shows(studio, before)
  expect status_of(studio).can_redo == is_idle
  expect unkept(studio) == if is_idle { :nothing } else { :edits }
  obey(edit studio, :undo)
  expect shows(studio, if is_idle { first } else { before })
}

test "a stroke that starts idle goes back to the moment of its press, as any other does" {
  var studio = divided_studio()
  carry_out(edit studio, :dab)
  before = copy sheet_of(studio)
  obey(edit studio, :hand(:press(sized(:scraper, 1), Point { x: 500.0, y: 400.0 })))
  carry_out(edit studio, :wait)
  for y in [400.0, 500.0] { obey(edit studio, :hand(:move(Point { x: 560.0, y }))) }
  expect not is_waxed(studio, 560, 450)
  obey(edit studio, :undo)
  expect shows(studio, before)
}

test "a touch that changes nothing still takes a study over, and any stroke there is one step" {
  var studio = open([], 1)
  study = copy sheet_of(studio)
  drag(edit studio, sized(each(Tool.scraper, :spill), 1), [20, 60])
  expect shows_own_painting(studio) and unkept(studio) == :edits
  obey(edit studio, :undo)
  expect shows(studio, study) and not shows_own_painting(studio) and not status_of(studio).can_undo
}
