// What each key does, on every screen. Start at `press`. Any other key is left to the browser or to
// an open menu or dialog, but for Enter in a report's serial, which its field ignores.
import browser
import widgets/dialog
import widgets/shortcuts { Command }
import ../changes
import ../ids
import ../pad
import ../waiting

type Deed =
  | left
  | right
  | clean
  | change
  | clean_both
  | renew
  | next_unit
  | cancel
  | undo
  | redo
  | help

const undo_keys = "mod+z"
const redo_keys = "mod+shift+z"

// The browser takes this for Redo too, but the pad doesn't.
const other_redo_keys = "mod+y"

// The pad's keys, so that at a laptop one hand picks the glove while the other points. Of these,
// only Escape works in a field.
//
// As a const, this would need a proof that "escape" is a key's name, which the prover can't find.
live commands: List<Command<Deed>> = [
  Command { id: :left, label: "Left hand", keys: "l" },
  Command { id: :right, label: "Right hand", keys: "r" },
  Command { id: :clean, label: "Clean that hand's glove", keys: "c" },
  Command { id: :change, label: "Change that hand's glove", keys: "x" },
  Command { id: :clean_both, label: "Clean both gloves", keys: "b" },
  Command { id: :renew, label: "Wipe or replace something", keys: "w" },
  Command { id: :next_unit, label: "Next unit", keys: "n" },
  Command { id: :cancel, label: "Cancel adding a step", keys: "escape" },
  Command { id: :undo, label: "Undo", keys: undo_keys },
  Command { id: :redo, label: "Redo", keys: redo_keys },
  Command { id: :help, label: "Show these keys", keys: "?" },
]

var listener = shortcuts.Listener()
var is_help_open = false

// The codes of the keys whose latest press was outside a field.
var pressed_outside = Set<Text>()

pub fn press(key: KeyEvent, is_on_pad: Bool = false) {
  // A key that's held down is still one cleaning, or one Undo.
  if key.repeat {
    if is_stray_repeat(key) { key.prevent_default() }
    return
  }

  if key.in_text_field {
    @pressed_outside.swap_remove(key.code)
  } else {
    @pressed_outside.add(key.code)
  }

  if is_on_pad { press_on_pad(key) }
}

// The browser mustn't repeat its own Undo or Redo. Nor may it type a key that was already down when
// the cursor came to a field, as N can be.
fn is_stray_repeat(key: KeyEvent) -> Bool {
  came_to_field = key.in_text_field and @pressed_outside.has(key.code) and key.key != "Tab"
  came_to_field
    or (shortcuts.keys_of(key) is some(keys) and [undo_keys, redo_keys, other_redo_keys].has(keys))
}

// The first two can't be commands. They're meant only for a field, where the listener doesn't hear
// them, and outside one Enter has to go on pressing the button that has the focus.
fn press_on_pad(key: KeyEvent) {
  if key.in_text_field and key.key == "Enter" {
    // This ends the typing or the scan, and gives the keys back to the pad.
    Window.focus(ids.pad)
  } else if shortcuts.keys_of(key) == undo_keys and is_in_new_serial() {
    key.prevent_default()
    run(:undo)
  } else if @listener.press(key, @commands) is some(deed) {
    run(deed)
  }
}

// Until she types in a new unit's Serial, there's only the step to take back.
fn is_in_new_serial() -> Bool {
  changes.is_unit_just_begun and document.active_element?.id == ids.serial
}

fn run(deed: Deed) {
  match deed {
    :left => pad.choose(:hand(:left))
    :right => pad.choose(:hand(:right))
    :clean => pad.record_for_glove(hand => :clean(hand))
    :change => pad.record_for_glove(hand => :change(hand))
    :clean_both => pad.record([:clean(:left), :clean(:right)])
    :renew => pad.choose(:renewal)
    :next_unit => pad.next_unit()
    :cancel => waiting.stop()
    :undo => changes.undo()
    :redo => changes.redo()
    :help => show_help()
  }
}

// The browser's own Undo and Redo go to whichever field was edited last, wherever the cursor is.
pub fn stop_undo_elsewhere(input: TextEvent) {
  if input.input_type is not "historyUndo" | "historyRedo" { return }
  field = browser.event_of(input.handle)?.target?.as<HTMLElement>() else return
  if not field.is_same_node(document.active_element) { input.prevent_default() }
}

pub fn show_help() { @is_help_open = true }

pub view KeysHelp() {
  if @is_help_open {
    <dialog.Dialog aria-label="Keys" on.close={@is_help_open = false}>
      <h2>"Keys"</h2>
      <shortcuts.Sheet commands={@commands}/>
      <footer><button on.click={@is_help_open = false}>"Close"</button></footer>
    </dialog.Dialog>
  }
}
