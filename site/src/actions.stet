// The buttons above the paper.
import icons { Icon }
import widgets/menus
import ./easel
import ./studies { Study }

pub view Actions() {
  <div class="actions row">
    <button class="ghost" disabled={not easel.status.can_undo} on.click={easel.send(:undo)}>
      <Icon name={icons.undo_2}/><span>"Undo"</span>
    </button>
    <button class="ghost" disabled={not easel.status.can_redo} on.click={easel.send(:redo)}>
      <Icon name={icons.redo_2}/><span>"Redo"</span>
    </button>
    <menus.Menu class="ghost end">
      view label() { <Icon name={icons.play}/>"Watch" }
      for study in Study.all {
        <menus.MenuItem on.click={easel.watch(study)}>{study.label}</menus.MenuItem>
      }
    </menus.Menu>
    <button class="ghost" on.click={easel.send(:fresh_sheet)}>
      <Icon name={icons.file}/>"Fresh sheet"
    </button>
    <button
      class="ghost"
      disabled={not easel.status.reading.has_picture()}
      on.click={easel.save_picture()}
    >
      <Icon name={icons.download}/><span>"Save picture"</span>
    </button>
  </div>
}
