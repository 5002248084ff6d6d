// Keeps the painting in the browser between visits.
import widgets/toasts

const key = "painting"

// All tabs share the drawer. This key has the name of the one that was last painted in.
const painter_key = "painter"
var tab_name = "{Random.below(1_000_000_000)}"

// If the last painting couldn't be fetched, it may still be there, so it isn't written over.
var may_write = false
var has_warned = false

// Returns no bytes if there's no painting.
pub fn fetch() -> List<u8> {
  bytes: List<u8>? = match await Storage.get_file(key) {
    :found(file) => await Files.read_bytes(file)
    :missing => some([])
    :failed(_) => none
  }

  @may_write = bytes is not none
  bytes else []
}

// A sheet that has only dried doesn't replace a painting that another tab has kept since.
pub action keep(bytes: List<u8>, is_edited: Bool) {
  queue if running

  if is_edited {
    if @may_write { _ = Storage.set(:local, painter_key, @tab_name) }
  } else if Storage.get(:local, painter_key) is some(painter) and painter != @tab_name {
    return
  }

  file = Files.from_bytes(key, "application/octet-stream", bytes)
  is_kept = @may_write and await Storage.set_file(key, file)
  if not is_kept and not @has_warned {
    toasts.show(
      "This browser can't keep your painting. Save the picture before you leave.",
      kind: :warning,
      duration: 0s,
    )
  }

  @has_warned = not is_kept
}
