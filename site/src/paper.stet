// The sheet as the sketcher sees and touches it.
import browser
import ./blot { Point }
import ./cells { sheet_height, sheet_width }
import ./easel

pub view Paper() {
  // The pointer that's pouring. Any other, such as a resting palm, is ignored until it lifts.
  var pointer: Int? = none

  fn press(event: PointerEvent) {
    if event.button != 0 or @pointer is not none { return }
    @pointer = event.id
    easel.press(place_of(event))
  }

  fn lift(event: PointerEvent) {
    if @pointer != event.id { return }
    @pointer = none
    easel.lift()
  }

  <canvas
    width={sheet_width}
    height={sheet_height}
    aria-label="Paper"
    on.mount={await easel.run(element)}
    on.pointerdown={press(event)}
    on.pointermove={if @pointer == event.id { easel.move(place_of(event)) }}
    on.pointerup={lift(event)}
    on.pointercancel={lift(event)}
  ></canvas>
}

fn place_of(event: PointerEvent) -> Point {
  scale = F64(sheet_width) / event.width
  Point { x: event.x * scale, y: event.y * scale }
}
