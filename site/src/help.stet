import widgets/dialog
import widgets/shortcuts
import ./keys

pub view Help() {
  var is_open = false

  <button class="link" on.click={@is_open = true}>"Tips and keys"</button>
  if @is_open {
    <dialog.Dialog class="help" aria-label="How to paint with coffee" on.close={@is_open = false}>
      <div class="row">
        <h2>"It's all in the timing"</h2>
        <button class="end" on.click={@is_open = false}>"Close"</button>
      </div>
      <div class="parts">
        <ul>
          <li>
            <b>"Pour into a wet puddle"</b>
            " and the two become one, with one rim. Espresso blooms in it, and water makes it pale and slow."
          </li>
          <li>
            <b>"Wait until it has drawn in"</b>
            ", then add espresso. Only the inner rings turn dark."
          </li>
          <li><b>"Wait until it's dry"</b>" and the rims cross, as petals do."</li>
          <li>
            <b>"Cover an old stain with water"</b>
            " to lift its grounds and lay them down in new rings."
          </li>
          <li><b>"Pause the drying"</b>" to build one large shape from many pours."</li>
          <li>
            <b>"Draw in wax"</b>
            " to keep paper white, or to dam a spill. Close an outline and pour inside it for straight sides."
          </li>
          <li>
            <b>"Press Wax margin"</b>
            " to end a wash in a straight white border. The paper's edges have to be dry. Press it again to mend a scrape."
          </li>
          <li>
            <b>"Use the scraper"</b>
            " to open a gap in the wax, or to let coffee reach what it covered."
          </li>
          <li>
            <b>"Without a pointer"</b>
            ", tab to the paper, aim with the arrow keys, and hold Space to pour, wax or scrape. Hold Shift to aim finely."
          </li>
        </ul>
        <shortcuts.Sheet commands={keys.commands}/>
      </div>
    </dialog.Dialog>
  }
}
