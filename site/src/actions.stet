// The buttons above the paper.
import browser
import icons { Icon }
import widgets/menus
import widgets/toasts
import ./easel
import ./studies { Study }

pub view Actions() {
  <div class="actions row">
    <button class="ghost" disabled={not easel.status.can_undo} on.click={easel.send(:undo)}>
      <Icon name={icons.undo_2}/><span>"Undo"</span>
    </button>
    <button class="ghost" disabled={not easel.status.can_redo} on.click={easel.send(:redo)}>
      <Icon name={icons.redo_2}/><span>"Redo"</span>
    </button>
    <menus.Menu class="ghost end">
      view label() { <Icon name={icons.play}/>"Watch" }
      for study in Study.all {
        <menus.MenuItem on.click={easel.watch(study)}>{study.label}</menus.MenuItem>
      }
    </menus.Menu>
    <button class="ghost" on.click={easel.send(:fresh_sheet)}>
      <Icon name={icons.file}/>"Fresh sheet"
    </button>
    <button
      class="ghost"
      disabled={not easel.status.reading.has_picture()}
      on.click={await download_picture()}
    >
      <Icon name={icons.download}/><span>"Save picture"</span>
    </button>
  </div>
}

fn download_picture() {
  canvas = document.element("canvas#paper")
  if await canvas.blob("image/png") is some(picture) {
    Files.download(File([picture], "coffee-rings.png"))
  } else {
    toasts.show("This browser couldn't make the picture.", kind: :error)
  }
}
