// The letter has one list of steps to undo, which the keys share with the buttons.
import widgets/shortcuts
import ../document

// `shortcuts.Listener` isn't used, since it leaves these keys to a text field.
pub fn undo_or_redo(key: KeyEvent) {
  keys = shortcuts.keys_of(key) else return
  if keys is not "mod+z" | "mod+shift+z" | "mod+y" or not are_keys_for_letter() { return }
  key.prevent_default()
  if keys == "mod+z" { document.step_back() } else { document.step_forward() }
}

fn are_keys_for_letter() -> Bool {
  is_in_trial = Window.find(".trial input", "").any(((_, is_focused)) => is_focused)
  not is_in_trial and Window.find("dialog[open]", "").is_empty()
}
