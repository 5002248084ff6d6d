// What counts as an edit of the sketcher's own painting, and when that painting is stored.
//
// A change is either an edit or only drying. Both are stored, but all tabs share one painting, and
// only an edit takes the place of another tab's (`drawer.keep`). So the tab last edited in wins.
import ./board { Board, Snapshot }
import ./studio { Command }

// The most that has happened to the painting since it was last packed.
pub type Unkept = nothing | drying | edits

// `edition` goes up with each edit. Each step of Undo carries it, and so tells whether an edit lies
// between that step and the next.
pub type Ledger { pub readonly unkept: Unkept, pub readonly edition: Int }

pub fn Ledger.new() -> Ledger { Ledger { unkept: :nothing, edition: 0 } }

// Water or wax has been put on or taken off, or the board has a new painting: a fresh sheet, or a
// study that's been taken over. Until then, a study is no part of the painting.
pub fn Ledger.note_edit(edit self, board: Board) {
  if not board.is_sketchers_own() { return }
  @edition += 1
  @unkept = :edits
}

pub fn Ledger.note_drying(edit self, board: Board) {
  if board.is_sketchers_own() and @unkept == :nothing { @unkept = :drying }
}

// Undo or Redo is an edit if it crosses one. A step into a study, or out of one, changes at most
// how far the painting has dried.
pub fn Ledger.note_retracing(edit self, painting_before: [u8], reached: Snapshot) {
  if reached.painting() != painting_before and @unkept != :edits {
    @unkept = if reached.edition == @edition { :drying } else { :edits }
  }

  @edition = reached.edition
}

pub fn Ledger.note_packed(edit self) { @unkept = :nothing }

// A wet sheet changes in every tick, which is too often to store it.
const longest_wait_ms = 5000.0

// Whether to store the painting at the end of a frame in which these commands were obeyed.
// `has_stopped` is true if it's no longer changing, or the tab has been hidden.
pub fn is_due(unkept: Unkept, obeyed: [Command], has_stopped: Bool, waited_ms: F64) -> Bool {
  match unkept {
    :nothing => false
    :drying => has_stopped or waited_ms > longest_wait_ms
    :edits => has_stopped or waited_ms > longest_wait_ms or obeyed.any(may_end_edit_while_wet)
  }
}

// These edits are stored at once, without waiting for the coffee to stop drying.
table may_end_edit_while_wet(command: Command) -> Bool {
  :hand(:lift) or :wax_margin or :undo or :redo or :answer(:replace) => true

  // A fresh sheet is an edit too, but it's dry and ends any stroke, so it has stopped already.
  :fresh_sheet                                       => false
  :hand(_) or :watch(_) or :answer(_) or :draw_again => false
}
