// Asks the sketcher before a study takes their painting's place.
import widgets/dialog
import ./easel
import ./studio { Answer }

// The question comes up over the paper, so a press that begins this soon was meant as a dab.
const unready_ms = 1000

pub view Question() {
  var shown_at: F64? = none
  var looks_ready = false

  // The pointers that have pressed since the question was ready, and whether the last to lift had.
  var timely_pointers = Set<Int>()
  var was_timely = false

  task get_ready {
    @shown_at = await Window.next_frame()
    await sleep(Duration.from_ms(unready_ms))
    @looks_ready = true
  }

  // A busy page hears of a press late, so this goes by when it happened.
  fn note_press(event: PointerEvent) {
    if @shown_at is some(shown_at) and event.time_stamp - shown_at >= F64(unready_ms) {
      @timely_pointers.add(event.id)
    }
  }

  // A stray click also takes the focus, which goes back so that a key can't finish what it began.
  fn choose(answer: Answer, click: PointerEvent) {
    is_by_key = click.click_count == 0
    if is_by_key or @was_timely { easel.send(:answer(answer)) } else { Window.focus("question") }
  }

  <dialog.AlertDialog
    aria-labelledby="question"
    aria-describedby="at-stake"
    on.close={easel.send(:answer(:neither))}
    on.pointerdown={note_press(event)}
    on.pointerup={@was_timely = @timely_pointers.has(event.id)}
  >
    // No button starts with the focus, since the key that brought this up may still be down.
    <h2 id="question" tabindex="-1" autofocus>"Replace your painting?"</h2>
    <p id="at-stake">"Your own painting is behind this study, and the browser keeps only one."</p>
    <footer class.unready={not @looks_ready}>
      <button on.click={choose(:replace, event)}>"Replace it"</button>
      <button class="primary" on.click={choose(:go_back, event)}>"Go back to it"</button>
    </footer>
  </dialog.AlertDialog>
}
