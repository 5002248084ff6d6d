// The keyboard shortcuts.
import widgets/shortcuts { Command }
import ./gesture { Tool }
import ./splash { Liquid }
import ./studio { Air }
import ./easel

pub type Shortcut = tool(Tool) | liquid(Liquid) | resize(Int) | toggle(Air) | margin | undo | redo

pub const commands: List<Command<Shortcut>> = [
  Command { id: :tool(:spill), label: "Spill", keys: "1" },
  Command { id: :tool(:spoon), label: "Spoon", keys: "2" },
  Command { id: :tool(:drips), label: "Drips", keys: "3" },
  Command { id: :tool(:cup), label: "Cup", keys: "4" },
  Command { id: :tool(:wax), label: "Wax", keys: "5" },
  Command { id: :tool(:scraper), label: "Scraper", keys: "6" },
  Command { id: :liquid(:water), label: "Water", keys: "q" },
  Command { id: :liquid(:weak), label: "Weak", keys: "w" },
  Command { id: :liquid(:filter), label: "Filter", keys: "e" },
  Command { id: :liquid(:espresso), label: "Espresso", keys: "r" },
  Command { id: :resize(-1), label: "Smaller", keys: "[" },
  Command { id: :resize(1), label: "Larger", keys: "]" },
  Command { id: :toggle(:paused), label: "Pause", keys: "p" },
  Command { id: :toggle(:dryer), label: "Hair dryer", keys: "h" },
  Command { id: :margin, label: "Wax margin", keys: "m" },
  Command { id: :undo, label: "Undo", keys: "mod+z" },
  Command { id: :redo, label: "Redo", keys: "mod+shift+z" },
]

var listener = shortcuts.Listener()

pub fn press(event: KeyEvent) {
  shortcut = @listener.press(event, commands) else return
  match shortcut {
    :tool(tool) => easel.choose_tool(tool)
    :liquid(liquid) => easel.choose_liquid(liquid)
    :resize(change) => easel.choose_size(easel.brush.size + change)
    :toggle(air) => easel.choose_air(if easel.air == air { :room } else { air })
    :margin => easel.send(:wax_margin)
    :undo => easel.send(:undo)
    :redo => easel.send(:redo)
  }
}
