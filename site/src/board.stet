// What's on the drawing board, which is all that a step of Undo brings back.
import ./sheet { Sheet }
import ./sheet_file

// While `sheet` is a study, `set_aside` is the painting that it took the place of, already packed.
pub data Board { sheet: Sheet, set_aside: List<u8>? = none }

pub fn Board.is_sketchers_own(self) -> Bool { @set_aside is none }

// The sketcher's own painting, as it's kept between visits.
pub fn Board.pack(self) -> List<u8> { @set_aside else sheet_file.encode(@sheet) }

// A Board whose sheet is packed too, and so takes from a half to an eighth of the memory.
pub type Snapshot { sheet: List<u8>, set_aside: List<u8>? }

pub fn Snapshot.of(board: Board) -> Snapshot {
  Snapshot { sheet: sheet_file.encode(board.sheet), set_aside: board.set_aside }
}

// What `pack` gives for the snapshot's Board.
pub fn Snapshot.painting(self) -> List<u8> { @set_aside else @sheet }

pub fn Snapshot.unpack(self) -> Board {
  Board { sheet: sheet_file.unpack(@sheet), set_aside: @set_aside }
}
