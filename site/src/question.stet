// Asks the sketcher before a study takes their painting's place.
import widgets/dialog
import ./easel

pub view Question() {
  <dialog.AlertDialog
    aria-labelledby="question"
    aria-describedby="at-stake"
    on.close={easel.send(:answer(:neither))}
  >
    // No button starts with the focus, since the key that brought this up may still be down.
    <h2 id="question" tabindex="-1" autofocus>"Replace your painting?"</h2>
    <p id="at-stake">"Your own painting is behind this study, and the browser keeps only one."</p>
    <footer>
      <button on.click={easel.send(:answer(:replace))}>"Replace it"</button>
      <button class="primary" on.click={easel.send(:answer(:go_back))}>"Go back to it"</button>
    </footer>
  </dialog.AlertDialog>
}
