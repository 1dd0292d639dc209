// The keyboard shortcuts.
import widgets/shortcuts { Command }
import ./hand
import ./screens
import ./workshop

pub type Action = undo | redo | previous_scene | next_scene | put_down | print

pub const all: List<Command<Action>> = [
  Command { id: :undo, label: "Undo", keys: "mod+z" },
  Command { id: :redo, label: "Redo", keys: "mod+shift+z" },
  Command { id: :previous_scene, label: "Previous scene in the story", keys: "[" },
  Command { id: :next_scene, label: "Next scene in the story", keys: "]" },
  Command { id: :put_down, label: "Put down or close the block", keys: "escape" },
  Command { id: :print, label: "Print the sheets", keys: "mod+p" },
]

var listener = shortcuts.Listener()

pub fn press(key: KeyEvent) {
  chosen = @listener.press(key, all) else return
  match chosen {
    :undo => workshop.undo()
    :redo => workshop.redo()
    :previous_scene => workshop.open_scene(workshop.at - 1)
    :next_scene => workshop.open_scene(workshop.at + 1)
    :put_down => hand.put_down()
    :print => screens.print_sheets()
  }
}
