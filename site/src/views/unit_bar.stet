// The unit that's on the bench, and the button that begins the next.
import icons { Icon }
import ../changes
import ../ids
import ../pad

pub view UnitBar(edit is_in_serial: Bool) {
  <div class="unit-bar">
    <p class="unit" aria-live="polite">
      <strong>"Unit {pad.unit + 1}"</strong>
      if pad.is_unit_held { <span class="hold">"Hold"</span> }
    </p>
    <div class="field">
      // With a new field for each unit, the browser's own undo can't bring back another's serial.
      <input
        key={pad.unit}
        id={ids.serial}
        aria-label="Serial"
        placeholder="Serial"
        autocomplete="off"
        autocapitalize="off"
        spellcheck="false"
        enterkeyhint="done"
        value={pad.recorded.serials[pad.unit]}
        on.input={changes.set_serial(pad.unit, value)}
        on.focus={@is_in_serial = true}
        on.blur={@is_in_serial = false}
      />
      if pad.is_serial_repeated { <span class="badge warning">"Repeated serial"</span> }
    </div>
    <button on.click={pad.next_unit()}>"Next unit"<Icon name={icons.arrow_right}/></button>
  </div>
}
