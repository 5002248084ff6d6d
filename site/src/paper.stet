// The sheet as the sketcher sees and touches it.
import browser
import ./blot { Point }
import ./cells { sheet_height, sheet_width }
import ./easel

pub view Paper() {
  // The pointer that's pouring. Any other, such as a resting palm, is ignored until it lifts.
  var pointer: Int? = none
  var aim: Point? = none

  fn press(event: PointerEvent) {
    if event.button != 0 or @pointer is not none { return }
    @pointer = event.id
    easel.send(:hand(:press(easel.brush, place_of(event))))
  }

  fn move(event: PointerEvent) {
    @aim = place_of(event)
    if @pointer == event.id { easel.send(:hand(:move(place_of(event)))) }
  }

  fn lift(event: PointerEvent) {
    if @pointer != event.id { return }
    @pointer = none
    easel.send(:hand(:lift))
  }

  <div class="paper">
    <canvas
      id="paper"
      width={sheet_width}
      height={sheet_height}
      aria-label="Paper"
      on.mount={await easel.run(element)}
      on.pointerdown={press(event)}
      on.pointermove={move(event)}
      on.pointerup={lift(event)}
      on.pointercancel={lift(event)}
      on.pointerleave={@aim = none}
    ></canvas>
    if @aim is some(aim) {
      <svg class="outline" viewBox="0 0 {sheet_width} {sheet_height}" aria-hidden="true">
        <circle cx={aim.x} cy={aim.y} r={easel.brush.radius()}/>
      </svg>
    }
  </div>
}

fn place_of(event: PointerEvent) -> Point {
  scale = F64(sheet_width) / event.width
  Point { x: event.x * scale, y: event.y * scale }
}
