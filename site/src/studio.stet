// Everything that's large or slow, behind a few calls. The page runs this module as Wasm, and holds
// only a handle to the Studio.
import random { Rng }
import ./blot { Point }
import ./gesture { Brush, Gesture }
import ./picture { Patch, Picture }
import ./reading { Reading }
import ./sheet { Sheet }
import ./splash { Splash }

pub const ticks_a_second = 30

// `pace` is how many times the sheet dries in each tick.
pub table Air | label: Str   | pace: Int {
  paused      | "Paused"     | 0
  room        | "Room air"   | 1
  dryer       | "Hair dryer" | 4
}

pub type Command = press(Brush, Point) | move(Point) | lift

pub unique type Studio {
  sheet: Sheet,
  picture: Picture,
  rng: Rng,
  gesture: Gesture? = none,
  has_changed: Bool = true,
}

export fn open(seed: Int) -> Studio {
  Studio { sheet: Sheet(), picture: Picture(), rng: random.new(seed) }
}

export fn obey(edit studio: Studio, command: Command) {
  match command {
    :press(brush, point) => {
      studio.gesture = Gesture(brush, point, studio.rng.next())
      studio.pour_by((edit gesture) => gesture.press())
    }
    :move(point) => studio.pour_by((edit gesture) => gesture.move_to(point))
    :lift => studio.gesture = none
  }
}

export fn tick(edit studio: Studio, air: Air) {
  studio.pour_by((edit gesture) => gesture.linger())
  for _ in 0..air.pace {
    if studio.sheet.puddles.is_empty() { return }
    studio.sheet.dry(edit studio.rng)
    studio.has_changed = true
  }
}

export fn measure(studio: Studio) -> Reading { Reading.of(studio.sheet) }

// Returns the parts of the picture that have changed since the last call.
export fn redraw(edit studio: Studio) -> List<Patch> {
  if not replace(edit studio.has_changed, false) { return [] }
  studio.picture.update(studio.sheet)
}

fn Studio.pour_by(edit self, act: fn(edit Gesture) -> List<Splash>) {
  splashes = if edit @gesture is some(gesture) { act(edit gesture) } else { return }
  if splashes.is_empty() { return }
  for splash in splashes { @sheet.pour(splash) }

  @picture.mark_puddles_stale(@sheet)
  @has_changed = true
}
