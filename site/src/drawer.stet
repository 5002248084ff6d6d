// Keeps the painting in the browser between visits.
import widgets/toasts

const key = "painting"

// All tabs share the drawer, and an edit in any of them puts a new mark under this key. `mark` is
// the one that goes with this tab's painting.
const mark_key = "painter"
var mark: Text? = none

// If the last painting couldn't be fetched, it may still be there, so it isn't written over.
var may_write = false
var has_warned = false

// Returns no bytes if there's no painting.
pub fn fetch() -> List<u8> {
  @mark = Storage.get(:local, mark_key)
  bytes: List<u8>? = match await Storage.get_file(key) {
    :found(file) => await Files.read_bytes(file)
    :missing => some([])
    :failed(_) => none
  }

  @may_write = bytes is not none
  if not @may_write and @mark is not none {
    warn("The kept painting couldn't be read just now. Painting here won't replace it, or be kept.")
  }

  bytes else []
}

// A sheet that has only dried doesn't replace a painting that another tab has edited since.
pub action keep(bytes: List<u8>, is_edited: Bool) {
  queue if running

  if is_edited {
    if @may_write {
      _ = Storage.set(:local, mark_key, "{Random.below(1_000_000_000)}")
    }

    @mark = Storage.get(:local, mark_key)
  } else if Storage.get(:local, mark_key) is some(latest) and @mark != latest {
    return
  }

  file = Files.from_bytes(key, "application/octet-stream", bytes)
  is_kept = @may_write and await Storage.set_file(key, file)
  if not is_kept and not @has_warned {
    warn("This browser can't keep your painting. Save the picture before you leave.")
  }

  @has_warned = not is_kept
}

// The notice stays until it's closed.
pub fn warn(text: Str) { toasts.show(text, kind: :warning, duration: 0s) }
