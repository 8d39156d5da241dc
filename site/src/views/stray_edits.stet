// Keeps the browser from editing a field with keys that weren't meant for it.
import browser
import widgets/shortcuts

// The codes of the keys whose latest press was outside a field.
var pressed_outside = Set<Text>()

// A held Undo or Redo key counts as one press. A key that's still down when the cursor comes to a
// field, as N can be, types nothing there.
pub fn stop_repeats(key: KeyEvent) {
  if not key.repeat {
    if key.in_text_field {
      @pressed_outside.swap_remove(key.code)
    } else {
      @pressed_outside.add(key.code)
    }

    return
  }

  is_stray = key.in_text_field and @pressed_outside.has(key.code) and key.key != "Tab"
  if is_stray or shortcuts.keys_of(key) is some("mod+z" | "mod+shift+z" | "mod+y") {
    key.prevent_default()
  }
}

// The browser's own Undo and Redo go to whichever field was edited last, wherever the cursor is.
pub fn stop_undo_elsewhere(input: TextEvent) {
  if input.input_type is not "historyUndo" | "historyRedo" { return }
  field = browser.event_of(input.handle)?.target?.as<HTMLElement>() else return
  if not field.is_same_node(document.active_element) { input.prevent_default() }
}
