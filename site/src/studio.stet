// Everything that's large or slow, behind a few calls. The page runs this module as Wasm, and holds
// only a handle to the Studio.
import random { Rng }
import extra/undo { History }
import ./blot { Point }
import ./gesture { Brush, Gesture }
import ./picture { Patch, Picture }
import ./reading { Reading }
import ./sheet { Sheet }
import ./sheet_file
import ./splash { Splash }

pub const ticks_a_second = 30

// Each step keeps a whole sheet, which is about 8 MB when it's dry.
const undo_steps = 12

// `pace` is how many times the sheet dries in each tick.
pub table Air | label: Str   | pace: Int {
  paused      | "Paused"     | 0
  room        | "Room air"   | 1
  dryer       | "Hair dryer" | 4
}

pub type Command = press(Brush, Point) | move(Point) | lift | undo | redo | fresh_sheet

pub data Status { reading: Reading = Reading {}, can_undo: Bool = false, can_redo: Bool = false }

pub unique type Studio {
  sheet: Sheet,
  picture: Picture,
  rng: Rng,
  history: History<Sheet> = History<Sheet>.new(max_steps: undo_steps),
  gesture: Gesture? = none,
  has_changed: Bool = true,
}

// `kept` is what `pack` gave on an earlier visit.
export fn open(kept: [u8], seed: Int) -> Studio {
  Studio { sheet: sheet_file.decode(kept) else Sheet(), picture: Picture(), rng: random.new(seed) }
}

export fn pack(studio: Studio) -> List<u8> { sheet_file.encode(studio.sheet) }

export fn obey(edit studio: Studio, command: Command) {
  match command {
    :press(brush, point) => {
      studio.history.record(studio.sheet)
      studio.gesture = Gesture(brush, point, studio.rng.next())
      studio.pour_by((edit gesture) => gesture.press())
    }
    :move(point) => studio.pour_by((edit gesture) => gesture.move_to(point))
    :lift => studio.gesture = none
    :undo => if studio.history.undo(edit studio.sheet) { studio.show_other_sheet() }
    :redo => if studio.history.redo(edit studio.sheet) { studio.show_other_sheet() }
    :fresh_sheet => studio.take_fresh_sheet()
  }
}

export fn tick(edit studio: Studio, air: Air) {
  studio.pour_by((edit gesture) => gesture.linger())
  for _ in 0..air.pace {
    if studio.sheet.puddles.is_empty() { return }
    studio.sheet.dry(edit studio.rng)
    studio.has_changed = true
  }
}

export fn status_of(studio: Studio) -> Status {
  Status {
    reading: Reading.of(studio.sheet),
    can_undo: studio.history.can_undo(),
    can_redo: studio.history.can_redo(),
  }
}

// Returns the parts of the picture that have changed since the last call.
export fn redraw(edit studio: Studio) -> List<Patch> {
  if not replace(edit studio.has_changed, false) { return [] }
  studio.picture.update(studio.sheet)
}

fn Studio.take_fresh_sheet(edit self) {
  if not Reading.of(@sheet).is_blank() { @history.record(replace(edit @sheet, Sheet())) }
  @show_other_sheet()
}

// A gesture never carries over from one sheet to another.
fn Studio.show_other_sheet(edit self) {
  @gesture = none
  @picture.mark_all_stale()
  @has_changed = true
}

fn Studio.pour_by(edit self, act: fn(edit Gesture) -> List<Splash>) {
  splashes = if edit @gesture is some(gesture) { act(edit gesture) } else { return }
  if splashes.is_empty() { return }
  for splash in splashes { @sheet.pour(splash) }

  @picture.mark_puddles_stale(@sheet)
  @has_changed = true
}
