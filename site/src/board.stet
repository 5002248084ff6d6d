// What's on the drawing board, which is all that a step of Undo brings back.
import ./reading { Reading }
import ./sheet { Sheet }
import ./sheet_file { holds }

// What's kept while a study is on the board. `has_painting` is false if the sheet in `file` is
// blank, or if there's none that can be read.
pub data SetAside { file: List<u8>, has_painting: Bool }

// `set_aside` is there for as long as `sheet` is a study.
pub data Board { sheet: Sheet, set_aside: SetAside? = none }

pub fn Board.is_sketchers_own(self) -> Bool { @set_aside is none }
pub fn Board.hides_painting(self) -> Bool { @set_aside is some(it) and it.has_painting }

// The sketcher's own painting, as it's kept between visits.
pub fn Board.pack(self) -> List<u8> {
  claim if @set_aside is some(it) { result == it.file } else { holds(result, @sheet) }

  @set_aside?.file else sheet_file.encode(@sheet)
}

// An empty sheet for a study, with the sketcher's own painting behind it.
pub fn Board.for_study(self) -> Board {
  claim @is_sketchers_own() or result.set_aside == @set_aside
  claim if @is_sketchers_own() {
    result.set_aside is some(it)
      and holds(it.file, @sheet)
      and it.has_painting
        == (not @sheet.puddles.is_empty() or @sheet.stain.sum() > 0 or @sheet.wax.area > 0)
  }

  set_aside = @set_aside
    else SetAside { file: @pack(), has_painting: not Reading.of(@sheet).is_blank() }
  Board { sheet: Sheet(), set_aside }
}

// The sketcher's own painting, back in view.
pub fn Board.without_study(self) -> Board {
  claim every painting: Sheet {
    if @set_aside is some(it) and holds(it.file, painting) { result.sheet == painting }
  }

  Board { sheet: sheet_file.unpack(@pack()) }
}

// A Board whose sheet is packed too, and so takes half the memory or less. `edition` is the
// `keeping.Ledger`'s at that moment.
pub type Snapshot { sheet: List<u8>, set_aside: SetAside?, pub readonly edition: Int }

pub fn Snapshot.of(board: Board, edition: Int) -> Snapshot {
  Snapshot { sheet: sheet_file.encode(board.sheet), set_aside: board.set_aside, edition }
}

// What `pack` gives for the snapshot's Board.
pub fn Snapshot.painting(self) -> List<u8> { @set_aside?.file else @sheet }

pub fn Snapshot.unpack(self) -> Board {
  Board { sheet: sheet_file.unpack(@sheet), set_aside: @set_aside }
}
