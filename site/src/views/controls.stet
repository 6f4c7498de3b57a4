// The editor's text fields, and its buttons that go away when they're clicked. Use these in place
// of the plain tags, since each guards against a change that she didn't mean.

pub view TextInput(text: Str, on.typed: Text, ...input) {
  <input value={text} on.input={if not is_browser_undo(event) { on.typed(value) }} .../>
}

pub view TextArea(text: Str, on.typed: Text, ...textarea) {
  <textarea
    value={text}
    on.input={if not is_browser_undo(event) { on.typed(value) }}
    ...
  ></textarea>
}

// The browser's own steps to undo know nothing of what the page has done to a field, and reach it
// from anywhere. So the editor cancels them, and a field ignores one that couldn't be canceled.
pub fn cancel_browser_undo(input: TextEvent) {
  if is_browser_undo(input) { input.prevent_default() }
}

fn is_browser_undo(input: TextEvent) -> Bool { input.input_type is "historyUndo" | "historyRedo" }

// By the second click of a double click, another button like this one may have taken its place. So
// `on.press` only hears the first.
pub view VanishingButton(children: view(), on.press, ...button) {
  <button on.click={if event.click_count <= 1 { on.press() }} ...>
    children()
  </button>
}
