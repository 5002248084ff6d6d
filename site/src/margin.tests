import ./blot { Point }
import ./gesture { Brush }
import ./helpers {
  all_grounds, drawn_afresh, margin_spots, paste, rectangle, square_splash, wet_spots, with_margin,
}
import ./studio {
  Scribble, Status, Step, Studio, blank_studio, blow_dry, carry_out, drag, is_waxed, obey, open,
  pack, picture_to_save, scribble, sheet_of, shows, shows_own_painting, sized, status_of, stroke,
  tick, ticks_a_second, unkept,
}

test "the margin is the outer 40 spots on all four sides, with square corners" {
  var sheet = Sheet()
  expect state_of(sheet) == :ready
  put_on(edit sheet)
  expect state_of(sheet) == :whole
  expect sheet.wax.area == 150_400 and margin_spots().all(spot => sheet.wax.has(spot))
  for (x, y) in [(39, 400), (1080, 400), (560, 39), (560, 800)] {
    expect sheet.wax.has(y * sheet_width + x)
  }

  for (x, y) in [(40, 40), (1079, 799)] { expect not sheet.wax.has(y * sheet_width + x) }
}

test "one wet spot makes the margin wet, but a puddle that only borders on it doesn't" {
  (x, y, dx, dy) = each((40, 400, -1, 0), (1079, 400, 1, 0), (560, 40, 0, -1), (560, 799, 0, 1))
  var sheet = Sheet()
  sheet.pour(square_splash(:water, x, y, 1))
  expect state_of(sheet) == :ready
  sheet.pour(square_splash(:water, x + dx, y + dy, 1))
  expect state_of(sheet) == :wet
}

test "a margin that lacks one spot isn't whole, however much wax is farther in" {
  (x, y) = each((0, 0), (39, 400), (1119, 839))
  var sheet = Sheet()
  sheet.rub_wax(rectangle(0, 0, 1120, 840))
  expect state_of(sheet) == :whole
  sheet.scrape(rectangle(x, y, 1, 1))
  expect state_of(sheet) == :ready
}

fn has_margin(studio: Studio) -> Bool { margin_spots().all(spot => sheet_of(studio).wax.has(spot)) }

fn grounds_in_margin(studio: Studio) -> List<Int> {
  grounds = all_grounds(sheet_of(studio))
  margin_spots().map(spot => grounds[spot])
}

test "the margin keeps a spill, a cup and drips off, and leaves a dark rim with a square corner" {
  set_time_limit(2m)
  var studio = blank_studio(1), saved = List.filled(4 * spot_count, u8(0))
  obey(edit studio, :wax_margin)
  stroke(edit studio, sized(:spill, 10), [(100, 100)], hold: 3 * ticks_a_second)
  expect sheet_of(studio).puddles.size == 1
  expect wet_spots(sheet_of(studio)).has(40 * sheet_width + 40)
  poured = sheet_of(studio).water_poured
  stroke(edit studio, sized(:spill, 10), [(20, 600)], hold: ticks_a_second)
  expect sheet_of(studio).water_poured == poured

  stroke(edit studio, sized(:cup, 5), [(100, 600)])
  stroke(edit studio, sized(:drips, 10), [(45, 700)])
  blow_dry(edit studio)
  expect grounds_in_margin(studio).sum() == 0
  paste(edit saved, picture_to_save(edit studio))
  plain = drawn_afresh(Sheet())
  expect margin_spots().all(spot => saved[4 * spot..][..4] == plain[4 * spot..][..4])

  // Blue is about 232 on bare paper.
  for spot in rectangle(41, 41, 150, 1) + rectangle(41, 41, 1, 150) {
    expect saved[4 * spot + 2] < 120
  }
}

test "the margin seals in a dry stain" {
  set_time_limit(2m)
  var studio = blank_studio(1)
  stroke(edit studio, Brush { tool: :spill, liquid: :espresso, size: 6 }, [(30, 400)])
  blow_dry(edit studio)
  sealed = grounds_in_margin(studio)
  obey(edit studio, :wax_margin)
  water = Brush { tool: :spill, liquid: :water, size: 10 }
  stroke(edit studio, water, [(80, 400)], hold: ticks_a_second)
  blow_dry(edit studio)
  is_same = grounds_in_margin(studio) == sealed
  expect is_same and sealed.sum() > 0
}

test "the margin leaves a puddle in mid-hold as it is, to dry just as it would have" {
  var studio = blank_studio(1), untouched = blank_studio(1)
  drag(edit studio, sized(:spill, 4), [560])
  drag(edit untouched, sized(:spill, 4), [560])
  for _ in 0..30 {
    tick(edit studio, :room)
    tick(edit untouched, :room)
  }

  expect sheet_of(studio).puddles[0].edge is :holding(_)
  obey(edit studio, :wax_margin)
  is_same = sheet_of(studio).puddles == sheet_of(untouched).puddles
  expect is_same and has_margin(studio)
  blow_dry(edit studio)
  blow_dry(edit untouched)
  has_dried_alike = sheet_of(studio).stain == sheet_of(untouched).stain
  expect has_dried_alike
}

type Few = List<Scribble> where it.size <= 3

test "whatever came before, the margin is refused or else nothing that's poured later marks it" (
  before: Few,
  after: Few,
) {
  set_time_limit(5m)
  var studio = blank_studio(before.size)
  for it in before { scribble(edit studio, it) }

  (earlier, sealed) = (copy sheet_of(studio), grounds_in_margin(studio))
  obey(edit studio, :wax_margin)
  expect shows(studio, with_margin(earlier))
  expect status_of(studio).has_refused_margin != has_margin(studio)
  if not has_margin(studio) { return }

  for it in after {
    if it.brush.tool != :scraper { scribble(edit studio, it) }
  }

  is_same = grounds_in_margin(studio) == sealed
  expect is_same and has_margin(studio)
}

test "Undo takes the margin off, and leaves all of a line of wax that ran into it" {
  var studio = blank_studio(1)
  stroke(edit studio, sized(:wax, 1), [(0, 400), (600, 400)])
  lined = copy sheet_of(studio)
  obey(edit studio, :wax_margin)
  expect has_margin(studio) and every x in 0..=600 { is_waxed(studio, x, 400) }
  expect sheet_of(studio).wax.area == 150_400 + lined.wax.area - 4 * 40
  bordered = copy sheet_of(studio)
  obey(edit studio, :undo)
  expect shows(studio, lined) and is_waxed(studio, 0, 400)
  obey(edit studio, :redo)
  expect shows(studio, bordered)
}

test "a second press adds no step to a whole margin, and mends a scraped one in one step" {
  var studio = blank_studio(1)
  obey(edit studio, :wax_margin)
  expect unkept(studio) == :edits
  _ = pack(edit studio)
  obey(edit studio, :wax_margin)
  expect unkept(studio) == :nothing and not status_of(studio).has_refused_margin
  obey(edit studio, :undo)
  expect shows(studio, Sheet())

  obey(edit studio, :redo)
  stroke(edit studio, sized(:scraper, 10), [(20, 400)])
  scraped = copy sheet_of(studio)
  obey(edit studio, :wax_margin)
  expect has_margin(studio) and sheet_of(studio).wax.area == 150_400
  obey(edit studio, :undo)
  expect shows(studio, scraped) and not is_waxed(studio, 20, 400)
}

test "the margin ends a stroke that's under way" {
  var studio = blank_studio(1)
  obey(edit studio, :hand(:press(sized(:scraper, 5), Point { x: 20.0, y: 400.0 })))
  obey(edit studio, :wax_margin)
  obey(edit studio, :hand(:move(Point { x: 20.0, y: 500.0 })))
  expect has_margin(studio)
}

test "the margin stops a study and takes it over in one step, once it's dry" {
  var studio = open([], 1)
  obey(edit studio, :wax_margin)
  for _ in 0..5 * ticks_a_second { tick(edit studio, :room) }

  expect status_of(studio).study is not none
  study = copy sheet_of(studio)
  obey(edit studio, :wax_margin)
  expect has_margin(studio) and not status_of(studio).has_refused_margin
  expect shows_own_painting(studio) and unkept(studio) == :edits
  for _ in 0..3 { carry_out(edit studio, :wait) }
  expect sheet_of(studio).water_poured == study.water_poured
  obey(edit studio, :undo)
  expect shows(studio, study) and not shows_own_painting(studio) and not status_of(studio).can_undo
}

test "a wet margin takes no wax and adds no step, until it has dried" {
  set_time_limit(2m)
  var studio = blank_studio(1)
  stroke(edit studio, sized(:spill, 4), [(30, 400)])
  carry_out(edit studio, :dab)
  obey(edit studio, :undo)
  (wet, _) = (copy sheet_of(studio), pack(edit studio))
  obey(edit studio, :wax_margin)
  expect shows(studio, wet) and unkept(studio) == :nothing
  expect status_of(studio).has_refused_margin and status_of(studio).can_redo

  blow_dry(edit studio)
  expect status_of(studio).has_refused_margin and sheet_of(studio).wax.area == 0
  next = each(Step.margin, :dab, :undo, :fresh_sheet, :watch)
  carry_out(edit studio, next)
  expect not status_of(studio).has_refused_margin and has_margin(studio) == (next == :margin)
}

test "a study whose margin is refused plays on just as it would have, and Redo is left alone" {
  var studio = open([], 1), untouched = open([], 1)

  // Poppies opens with its stems wet in the margin.
  obey(edit studio, :wax_margin)
  for _ in 0..3 {
    carry_out(edit studio, :wait)
    carry_out(edit untouched, :wait)
  }

  expect shows(studio, sheet_of(untouched)) and unkept(studio) == :nothing
  expect status_of(studio) == Status { ..status_of(untouched), has_refused_margin: true }

  carry_out(edit studio, :fresh_sheet)
  obey(edit studio, :undo)
  obey(edit studio, :wax_margin)
  expect status_of(studio).has_refused_margin and status_of(studio).can_redo
}
