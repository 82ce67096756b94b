// The keys for Undo and Redo.
import widgets/shortcuts
import ./desk

type Step = undo | redo

const commands = [
  shortcuts.Command { id: Step.undo, label: "Undo", keys: "mod+z" },
  shortcuts.Command { id: Step.redo, label: "Redo", keys: "mod+shift+z" },
]

var listener = shortcuts.Listener()

// A text field keeps these keys for its typing.
pub fn press(key: KeyEvent) { run(key, commands) }

// An empty field has no typing to take back. But if there's nothing for Redo to do, the browser can
// restore what has been typed there.
pub fn press_in_empty_field(key: KeyEvent, was_typed_in: Bool) {
  offered = commands.filter(it => it.id == :undo or desk.can_redo or not was_typed_in)
  run(KeyEvent { ..key, in_text_field: false }, offered)
}

fn run(key: KeyEvent, offered: [shortcuts.Command<Step>]) {
  match @listener.press(key, offered) {
    some(:undo) => desk.step_back()
    some(:redo) => desk.step_forward()
    none => {}
  }
}
