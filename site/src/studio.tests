import ./blot { Point }
import ./gesture { Brush }

test "each study paints a good part of the sheet, and is dry within a minute" {
  set_time_limit(2m)
  var studio = Studio { sheet: Sheet(), picture: Picture(), rng: random.new(3) }
  obey(edit studio, :watch(Study.all[each(0..Study.all.size)]))
  for _ in 0..60 * ticks_a_second { tick(edit studio, :room) }

  expect status_of(studio).study is none and studio.sheet.puddles.is_empty()
  expect studio.sheet.stain.count(grounds => grounds > 0) > 100_000
}

test "a hand that was already down when a study began doesn't steer it" {
  var left_alone = open([], 1), nudged = open([], 1)
  for _ in 0..60 {
    obey(edit nudged, :hand(:move(Point { x: 5.0, y: 5.0 })))
    obey(edit nudged, :hand(:lift))
    tick(edit nudged, :room)
    tick(edit left_alone, :room)
  }

  expect nudged.sheet == left_alone.sheet
}

test "a speck that dries between two frames is still drawn" {
  var studio = open(sheet_file.encode(Sheet()), 1)
  _ = redraw(edit studio)
  spoon = Brush { tool: :spoon, liquid: :espresso, size: 1 }
  obey(edit studio, :hand(:press(spoon, Point { x: 300.0, y: 100.0 })))
  obey(edit studio, :hand(:lift))
  while not studio.sheet.puddles.is_empty() { tick(edit studio, :dryer) }

  expect redraw(edit studio).any(patch => patch.bounds.has(300, 100))
}
