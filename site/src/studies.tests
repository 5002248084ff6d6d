import ./cells { sheet_width }
import ./helpers { rectangle }
import ./studio {
  blank_studio, carry_out, drag, is_in_stroke, obey, open, picture_to_save, sheet_of, shows,
  shows_own_painting, sized, status_of, stroke, tick, ticks_a_second, unkept,
}

test "each study paints a good part of the sheet, and is dry within a minute" {
  set_time_limit(2m)
  var studio = blank_studio(3)
  obey(edit studio, :watch(Study.all[each(0..Study.all.size)]))
  for _ in 0..60 * ticks_a_second { tick(edit studio, :room) }

  expect status_of(studio).study is none and sheet_of(studio).puddles.is_empty()
  expect sheet_of(studio).stain.count(grounds => grounds > 0) > 100_000
}

test "a study comes out differently each time" {
  var studio = blank_studio(1)
  carry_out(edit studio, :watch)
  first = copy sheet_of(studio)
  carry_out(edit studio, :watch)
  expect sheet_of(studio) != first
  expect sheet_of(open([], 1)) != sheet_of(open([], 2))
}

test "Lighthouse has white windows and a white moon, and scraping it doesn't change its picture" {
  set_time_limit(3m)
  var studio = blank_studio(1)
  obey(edit studio, :watch(:lighthouse))
  while status_of(studio).study is not none or status_of(studio).reading.pools > 0 {
    tick(edit studio, :dryer)
  }

  stain = copy sheet_of(studio).stain
  for (x, y) in [(380, 316), (380, 460), (380, 602), (512, 603), (580, 603), (836, 138)] {
    expect rectangle(x - 8, y - 8, 16, 16).all(spot => stain[spot] == 0)
    expect stain[y * sheet_width + x - 26] > 0 and stain[y * sheet_width + x + 28] > 0
  }

  (saved, area) = (picture_to_save(edit studio), sheet_of(studio).wax.area)
  stroke(edit studio, sized(:scraper, 10), [(380, 700), (380, 100), (900, 130)])
  is_same = picture_to_save(edit studio) == saved
  expect is_same and sheet_of(studio).wax.area < area
}

test "a hand that was already down when a study began doesn't steer it" {
  var left_alone = open([], 1), nudged = open([], 1)
  for _ in 0..60 {
    obey(edit nudged, :hand(:move(Point { x: 5.0, y: 5.0 })))
    obey(edit nudged, :hand(:lift))
    tick(edit nudged, :room)
    tick(edit left_alone, :room)
  }

  expect sheet_of(nudged) == sheet_of(left_alone)
}

test "a touch that changes nothing still takes a study over, and any stroke there is one step" {
  var studio = open([], 1)
  study = copy sheet_of(studio)
  drag(edit studio, sized(each(Tool.scraper, :spill), 1), [20, 60])
  expect shows_own_painting(studio) and unkept(studio) == :edits
  obey(edit studio, :undo)
  expect shows(studio, study) and not shows_own_painting(studio) and not status_of(studio).can_undo
}

test "a study that's taken over in mid-stroke pours no more" {
  var studio = blank_studio(1)
  carry_out(edit studio, :dab)
  carry_out(edit studio, :watch)
  while not is_in_stroke(studio) { tick(edit studio, :room) }

  carry_out(edit studio, :dab)
  carry_out(edit studio, :answer(:replace))
  poured = sheet_of(studio).water_poured
  carry_out(edit studio, :wait)
  expect sheet_of(studio).water_poured == poured
}
