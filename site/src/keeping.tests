// What counts as an edit, and what's kept. drawer.tests has the same through the page's storage.
import ./blot { Point }
import ./gesture { Brush }
import ./sheet_file
import ./studio {
  Browsing, Scribble, Step, blank_studio, carry_out, drag, forget_steps, open, pack, scribble,
  share_luck, sheet_of, shows, shows_own_painting, shows_own_wet_painting, tick, unkept,
}

const corner = Point { x: 0.0, y: 0.0 }

test is_due {
  :nothing, [:hand(:lift)], true, 9000.0                   => false
  :drying, [], true, 0.0                                   => true
  :drying, [], false, 5001.0                               => true
  :drying, [:hand(:lift)], false, 5000.0                   => false
  :edits, [], true, 0.0                                    => true
  :edits, [], false, 5001.0                                => true
  :edits, [:hand(:move(corner))], false, 5000.0            => false
  :edits, [:hand(:lift), :hand(:move(corner))], false, 0.0 => true
  :edits, [:wax_margin], false, 0.0                        => true
  :edits, [:undo], false, 0.0                              => true
  :edits, [:redo], false, 0.0                              => true
  :edits, [:answer(:replace)], false, 0.0                  => true
}

test "going in and out of studies while the painting dries is never an edit" (steps: Browsing) {
  set_time_limit(3m)
  var studio = blank_studio(1)
  carry_out(edit studio, :dab)
  forget_steps(edit studio)
  _ = pack(edit studio)
  opening: List<Step> = [:watch, :dab, :answer(:go_back), :wait]
  for step in opening + steps {
    is_edit = step == :answer(:replace)
      or ((step.touches_paper() or step == :fresh_sheet) and shows_own_painting(studio))
    if not is_edit { carry_out(edit studio, step) }
    expect unkept(studio) != :edits
  }
}

test "a dumbbell that's reopened once it has parted dries on as if it had never been closed" {
  set_time_limit(2m)
  var studio = blank_studio(1)
  for x in [200, 400] {
    drag(edit studio, Brush { tool: :spill, liquid: :filter, size: 4 }, [x])
  }

  drag(edit studio, Brush { tool: :spoon, liquid: :weak, size: 2 }, [200, 300, 400])
  while sheet_of(studio).puddles.size == 1 { tick(edit studio, :room) }

  var reopened = open(pack(edit studio), 2)
  expect sheet_of(reopened).puddles.count(it => it.edge is :slipping(_, _)) >= 2
  share_luck(studio, edit reopened)
  loop {
    expect shows(reopened, sheet_of(studio))
    if not shows_own_wet_painting(reopened) { break }
    tick(edit studio, :dryer)
    tick(edit reopened, :dryer)
  }

  expect sheet_of(reopened).stain.sum() == sheet_of(studio).grounds_poured
}

type Scribbles = List<Scribble> where it.size <= 5

// A file that's refused loses the painting, so this looks for puddles that `decode` doesn't expect.
test "whatever the real tools have painted opens again" (strokes: Scribbles) {
  set_time_limit(3m)
  var studio = blank_studio(strokes.size)
  for it in strokes { scribble(edit studio, it, largest: 3) }

  is_same = sheet_file.decode(pack(edit studio)) == sheet_of(studio)
  expect is_same
}
