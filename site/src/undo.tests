// What is a step of Undo, and what each step brings back.
import ./blot { Point }
import ./gesture { Brush }
import ./helpers { is_margin_wet, rectangle, with_margin }
import ./sheet { Sheet }
import ./studio {
  Scribble, Step, blank_studio, carry_out, divided_studio, drag, flooded_studio, is_waxed,
  memory_of_steps, obey, open, pack, redo_through, scribble, sheet_of, shows, sized, status_of,
  stroke, studio_with, undo_through, unkept,
}

test "Undo goes back 12 steps and no further, each to the very moment before it" {
  var studio = blank_studio(1), moments = List<Sheet>()
  for index in 0..14 {
    moments.push(sheet_of(studio))
    carry_out(edit studio, [Step.dab, :dab, :watch, :dab, :fresh_sheet][index % 5])
    carry_out(edit studio, :answer(:replace))
    carry_out(edit studio, :wait)
  }

  moments.push(sheet_of(studio))
  undo_through(edit studio, moments[2..])
  expect not status_of(studio).can_undo
  obey(edit studio, :undo)
  redo_through(edit studio, moments[2..])
}

test "a study that's watched on a blank sheet can be undone, but the opening one is no step" {
  var studio = blank_studio(1)
  carry_out(edit studio, :watch)
  obey(edit studio, :undo)
  expect status_of(studio).reading.is_blank()
  expect not status_of(open([], 1)).can_undo
}

test "wax, a pour and a scrape are each a step of Undo, and are kept and cleared together" {
  var studio = blank_studio(1), moments = List<Sheet>()
  for step in [Step.wax, :dab, :scrape] {
    moments.push(sheet_of(studio))
    _ = pack(edit studio)
    carry_out(edit studio, step)
    expect unkept(studio) == :edits and not shows(studio, moments[moments.size - 1])
  }

  moments.push(sheet_of(studio))
  undo_through(edit studio, moments)
  redo_through(edit studio, moments)
  expect shows(open(pack(edit studio), 2), moments[3])
  obey(edit studio, :fresh_sheet)
  expect shows(studio, Sheet())
  obey(edit studio, :undo)
  expect shows(studio, moments[3])
}

test "a stroke is one step and an edit if it changes the sheet, and otherwise leaves no trace" (
  tried: Scribble,
) {
  set_time_limit(5m)

  // The corner has wax, a puddle and bare paper, and there's one step to undo and one to redo.
  var first = Sheet()
  first.rub_wax(rectangle(0, 0, 60, 200))
  var studio = studio_with(first, tried.hold)
  stroke(edit studio, sized(:spill, 4), [(100, 20)])
  carry_out(edit studio, :dab)
  obey(edit studio, :undo)
  (before, _) = (copy sheet_of(studio), pack(edit studio))

  scribble(edit studio, Scribble { ..tried, wait: 0 }, largest: 4)
  is_idle = shows(studio, before)
  expect status_of(studio).can_redo == is_idle
  expect unkept(studio) == if is_idle { :nothing } else { :edits }
  obey(edit studio, :undo)
  expect shows(studio, if is_idle { first } else { before })
}

test "a stroke that starts idle goes back to the moment of its press, as any other does" {
  var studio = divided_studio()
  carry_out(edit studio, :dab)
  before = copy sheet_of(studio)
  obey(edit studio, :hand(:press(sized(:scraper, 1), Point { x: 500.0, y: 400.0 })))
  carry_out(edit studio, :wait)
  for y in [400.0, 500.0] { obey(edit studio, :hand(:move(Point { x: 560.0, y }))) }
  expect not is_waxed(studio, 560, 450)
  obey(edit studio, :undo)
  expect shows(studio, before)
}

test "dabs on a flood or on a fresh sheet are undone and redone exactly, and reopen wet" {
  set_time_limit(4m)
  (is_flooded, undos) = each((true, 3), (false, 12))
  var studio = if is_flooded { flooded_studio() } else { blank_studio(1) }, moments = List<Sheet>()
  for dab in 1..=12 {
    if dab > 12 - undos { moments.push(sheet_of(studio)) }
    drag(edit studio, Brush { tool: :spill, liquid: :filter, size: 2 }, [80 * dab])
  }

  moments.push(sheet_of(studio))
  undo_through(edit studio, moments)
  redo_through(edit studio, moments)
  expect shows(open(pack(edit studio), 2), moments[undos])
}

test "no step of Undo takes over 30 MB, whatever is done to a flooded sheet" {
  set_time_limit(4m)
  steps: List<Step> = each([:dab, :dab], [:watch, :watch], [:dab, :watch, :undo], [:fresh_sheet])
  var studio = flooded_studio(), count = 0
  for step in steps {
    carry_out(edit studio, step)
    if step != :undo { count += 1 }
    expect memory_of_steps(studio) <= 30_000_000 * count
  }
}

type Steps = List<Step> where it.size <= 20

// `behind` is the sketcher's own sheet, if `shown` is a study.
data Scene { shown: Sheet, behind: Sheet? = none }

fn is_blank(sheet: Sheet) -> Bool {
  sheet.puddles.is_empty() and sheet.grounds_poured == 0 and not sheet.wax.spots.has(true)
}

test "Undo, Redo and the question agree with two plain lists of sheets" (
  is_hidden: Bool,
  steps: Steps,
) {
  set_time_limit(5m)
  var studio = blank_studio(1), past = List<Scene>(), future = List<Scene>()
  var now = Scene { shown: Sheet() }, asked: Step? = none
  opening: List<Step> = if is_hidden { [:dab, :watch, :dab] } else { [] }
  for step in opening + steps {
    carry_out(edit studio, step)
    must_ask = now.behind is some(painting) and not is_blank(painting)

    // The model leaves pouring and drying to the studio.
    poured = sheet_of(studio)
    var next: Scene? = none
    match step {
      :wait => now.shown = poured
      :margin if is_margin_wet(now.shown) => {}
      :dab | :wax | :scrape | :margin | :fresh_sheet if must_ask => asked = step
      :dab | :wax | :scrape => if now.behind is not none or poured != now.shown {
        next = Scene { shown: poured }
      }
      :margin => if now.behind is not none or with_margin(now.shown) != now.shown {
        next = Scene { shown: with_margin(now.shown) }
      }
      :fresh_sheet => if now.behind is not none or not is_blank(now.shown) {
        next = Scene { shown: Sheet() }
      }
      :watch => next = Scene { shown: poured, behind: now.behind else now.shown }
      :answer(answer) => match (answer, asked.take()) {
        (:neither, _) | (_, none) => {}
        (:replace, some(:dab | :wax | :scrape)) => next = Scene { shown: now.shown }
        (:replace, some(:margin)) if is_margin_wet(now.shown) => {}
        (:replace, some(:margin)) => next = Scene { shown: with_margin(now.shown) }
        (:replace, _) => next = Scene { shown: Sheet() }
        (:go_back, _) => next = Scene { shown: now.behind else panic("it was asked about") }
      }
      :undo => if past.pop() is some(scene) {
        future.push(replace(edit now, scene))
        asked = none
      }
      :redo => if future.pop() is some(scene) {
        past.push(replace(edit now, scene))
        asked = none
      }
    }

    if next is some(scene) {
      past.push(replace(edit now, scene))
      if past.size > 12 { past.remove(0) }
      future.clear()
      asked = none
    }

    status = status_of(studio)
    expect shows(studio, now.shown) and status.is_asking == (asked is not none)
    expect status.can_undo != past.is_empty() and status.can_redo != future.is_empty()
  }

  expect shows(open(pack(edit studio), 1), now.behind else now.shown)
}
