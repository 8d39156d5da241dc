// The keys for the pad, so that at a laptop one hand picks the glove while the other points.
import widgets/dialog
import widgets/shortcuts { Command }
import ../changes
import ../pad
import ../waiting

type Deed =
  | left
  | right
  | clean
  | change
  | clean_both
  | renew
  | next_unit
  | cancel
  | undo
  | redo
  | help

// As a const, this would need a proof that "escape" is a key's name, which the prover can't find.
live commands: List<Command<Deed>> = [
  Command { id: :left, label: "Left hand", keys: "l" },
  Command { id: :right, label: "Right hand", keys: "r" },
  Command { id: :clean, label: "Clean that hand's glove", keys: "c" },
  Command { id: :change, label: "Change that hand's glove", keys: "x" },
  Command { id: :clean_both, label: "Clean both gloves", keys: "b" },
  Command { id: :renew, label: "Wipe or replace something", keys: "w" },
  Command { id: :next_unit, label: "Next unit", keys: "n" },
  Command { id: :cancel, label: "Cancel adding a step", keys: "escape" },
  Command { id: :undo, label: "Undo", keys: "mod+z" },
  Command { id: :redo, label: "Redo", keys: "mod+shift+z" },
  Command { id: :help, label: "Show these keys", keys: "?" },
]

var listener = shortcuts.Listener()
var is_help_open = false

pub fn show_help() { @is_help_open = true }

pub fn press(key: KeyEvent) {
  // A key that's held down is still one cleaning.
  if key.repeat { return }
  if key.in_text_field and key.key == "Enter" { Window.focus("observe") }
  deed = @listener.press(key, @commands) else return
  match deed {
    :left => pad.choose(:hand(:left))
    :right => pad.choose(:hand(:right))
    :clean => pad.record_for_glove(hand => :clean(hand))
    :change => pad.record_for_glove(hand => :change(hand))
    :clean_both => pad.record([:clean(:left), :clean(:right)])
    :renew => pad.choose(:renewal)
    :next_unit => pad.next_unit()
    :cancel => waiting.stop()
    :undo => changes.undo()
    :redo => changes.redo()
    :help => show_help()
  }
}

// Until she types in a new unit's Serial, there's only the step to take back.
pub fn press_in_serial(key: KeyEvent) {
  if changes.is_unit_just_begun and not key.repeat and shortcuts.keys_of(key) == "mod+z" {
    key.prevent_default()
    changes.undo()
  }
}

pub view KeysHelp() {
  if @is_help_open {
    <dialog.Dialog aria-label="Keys" on.close={@is_help_open = false}>
      <h2>"Keys"</h2>
      <shortcuts.Sheet commands={@commands}/>
      <footer><button on.click={@is_help_open = false}>"Close"</button></footer>
    </dialog.Dialog>
  }
}
