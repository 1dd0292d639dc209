// The keyboard shortcuts.
import browser
import page
import widgets/shortcuts { Command }
import ./hand
import ./screens
import ./workshop

pub type Action = undo | redo | previous_scene | next_scene | put_down | print

const print_keys = "mod+p"

pub const all: List<Command<Action>> = [
  Command { id: :undo, label: "Undo", keys: "mod+z" },
  Command { id: :redo, label: "Redo", keys: "mod+shift+z" },
  Command { id: :previous_scene, label: "Previous scene in the story", keys: "[" },
  Command { id: :next_scene, label: "Next scene in the story", keys: "]" },
  Command { id: :put_down, label: "Put down or close the block", keys: "escape" },
  Command { id: :print, label: "Print the sheets", keys: print_keys },
]

var listener = shortcuts.Listener()

pub fn press(key: KeyEvent) {
  chosen = @listener.press(key, all) else return
  match chosen {
    :undo => workshop.undo()
    :redo => workshop.redo()
    :previous_scene => workshop.open_scene(workshop.at - 1)
    :next_scene => workshop.open_scene(workshop.at + 1)
    :put_down => hand.put_down()
    :print => screens.print_sheets()
  }
}

// A key never leaves a dialog, so the one shortcut that works there is heard on its way in.
task hear_print_in_dialogs {
  window.on_keydown(event => print_from_dialog(event), capture: true)
  await sleep(forever)
}

fn print_from_dialog(event: KeyboardEvent) {
  key = KeyEvent {
    key: event.key,
    code: event.code,
    shift: event.shift_key,
    ctrl: event.ctrl_key,
    alt: event.alt_key,
    meta: event.meta_key,
  }

  if shortcuts.keys_of(key) == print_keys and page.exists("dialog") {
    event.prevent_default()
    event.stop_propagation()
    screens.print_sheets()
  }
}
