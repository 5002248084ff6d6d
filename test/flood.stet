// Floods the paused sheet around a dot of wax and dabs on it twelve times, and checks the most
// memory that it took.
import unix
import ../site/src/blot { Point }
import ../site/src/cells { sheet_height, sheet_width }
import ../site/src/gesture { Brush }
import ../site/src/studio

const most_megabytes = 450

fn main() -> u8 {
  var state = studio.open([], 1)
  studio.obey(edit state, :fresh_sheet)
  crayon = Brush { tool: :wax, liquid: :filter, size: 1 }
  studio.obey(edit state, :hand(:press(crayon, Point { x: 560.0, y: 420.0 })))
  studio.obey(edit state, :hand(:lift))
  wide = Brush { tool: :spill, liquid: :filter, size: 10 }
  studio.obey(edit state, :hand(:press(wide, Point { x: 0.0, y: 0.0 })))
  for y in 0..=sheet_height by 40 {
    for x in [0, sheet_width] {
      studio.obey(edit state, :hand(:move(Point { x: F64(x), y: F64(y) })))
    }
  }

  studio.obey(edit state, :hand(:lift))
  for dab in 1..=12 {
    point = Point { x: F64(80 * dab), y: 400.0 }
    studio.obey(edit state, :hand(:press(Brush { ..wide, size: 2 }, point)))
    studio.obey(edit state, :hand(:lift))
    _ = studio.pack(edit state)
    _ = studio.redraw(edit state)
  }

  for _ in 0..3 { studio.obey(edit state, :undo) }
  for _ in 0..3 { studio.obey(edit state, :redo) }

  :ok(_, _, peak) = Process.resource_usage() else panic("the system gives no figures")
  megabytes = peak / 1_000_000
  Console.print("The flood and its dabs took {megabytes} MB, and may take {most_megabytes}.")
  if megabytes < most_megabytes { 0 } else { 1 }
}
