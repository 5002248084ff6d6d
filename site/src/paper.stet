// The sheet as the sketcher sees and touches it.
import browser
import ./blot { Point }
import ./cells { sheet_height, sheet_width }
import ./easel

const middle = Point { x: F64(sheet_width / 2), y: F64(sheet_height / 2) }

// How many spots an arrow key moves. With Shift, it moves one.
const key_step = 16.0

type Hand = pointer(id: Int) | keyboard

// Any other hand, such as a resting palm, is ignored until this one lifts.
var pouring: Hand? = none
var aim: Point? = none

fn press(hand: Hand, place: Point) {
  if @pouring is not none { return }
  @pouring = hand
  @aim = place
  easel.send(:hand(:press(easel.brush, place)))
}

fn move(hand: Hand, place: Point) {
  if @pouring is none or @pouring == hand { @aim = place }
  if @pouring == hand { easel.send(:hand(:move(place))) }
}

fn lift(hand: Hand) {
  if @pouring != hand { return }
  @pouring = none
  easel.send(:hand(:lift))
}

// A button or a key that's let go in another window is never reported.
task lift_on_leaving {
  loop {
    await Window.wait_for(["blur"])
    if @pouring is some(hand) { lift(hand) }
  }
}

// Nor need one that's let go while a dialog covers the paper.
task lift_on_question {
  run while easel.status.is_asking

  if @pouring is some(hand) { lift(hand) }
}

pub view Paper() {
  <div class="paper">
    <canvas
      id="paper"
      width={sheet_width}
      height={sheet_height}
      tabindex="0"
      role="application"
      aria-label="Paper. Aim with the arrow keys, finely with Shift, and hold Space to pour, wax or scrape."
      on.mount={await easel.run(element)}
      on.pointerdown={if event.button == 0 { press(:pointer(event.id), place_of(event)) }}
      on.pointermove={move(:pointer(event.id), place_of(event))}
      on.pointerup={lift(:pointer(event.id))}
      on.pointercancel={lift(:pointer(event.id))}
      on.pointerleave={if @pouring is none { @aim = none }}
      // A tap ends in a click, which would go to any dialog that its press has brought up.
      on.touchend={event.prevent_default()}
      on.contextmenu={if @pouring is not none { event.prevent_default() }}
      on.keydown={use_key(event)}
      on.keyup={if event.key == " " { lift(:keyboard) }}
      on.blur={lift(:keyboard)}
    ></canvas>
    if @aim is some(aim) {
      <svg class="outline" viewBox="0 0 {sheet_width} {sheet_height}" aria-hidden="true">
        <circle cx={aim.x} cy={aim.y} r={easel.brush.radius()}/>
      </svg>
    }
  </div>
}

fn place_of(event: PointerEvent) -> Point {
  scale = F64(sheet_width) / event.width
  Point { x: event.x * scale, y: event.y * scale }
}

fn use_key(event: KeyEvent) {
  if event.alt or event.ctrl or event.meta { return }
  step = if event.shift { 1.0 } else { key_step }
  match event.key {
    " " => press(:keyboard, @aim else middle)
    "ArrowLeft" => nudge(-step, 0.0)
    "ArrowRight" => nudge(step, 0.0)
    "ArrowUp" => nudge(0.0, -step)
    "ArrowDown" => nudge(0.0, step)
    else => return
  }

  event.prevent_default()
}

fn nudge(dx: F64, dy: F64) {
  from = @aim else middle
  x = (from.x + dx).clamp(0.0, F64(sheet_width))
  y = (from.y + dy).clamp(0.0, F64(sheet_height))
  move(:keyboard, Point { x, y })
}
