// The unit that's on the bench, and the button that begins the next.
import icons { Icon }
import ../pad
import ../saved

pub view UnitBar() {
  <div class="unit-bar">
    <p class="unit" aria-live="polite">
      <strong>"Unit {pad.unit + 1}"</strong>
      if pad.is_unit_held { <span class="hold">"Hold"</span> }
    </p>
    <div class="field">
      // With a new field for each unit, the browser's own undo can't bring back another's serial.
      <input
        key={pad.unit}
        aria-label="Serial"
        placeholder="Serial"
        autocomplete="off"
        autocapitalize="off"
        spellcheck="false"
        value={pad.recorded.serials[pad.unit]}
        on.input={saved.set_serial_on_pad(pad.unit, value)}
      />
      if pad.is_serial_repeated { <span class="badge warning">"Repeated serial"</span> }
    </div>
    <button on.click={pad.record([:next_unit])}>"Next unit"<Icon name={icons.arrow_right}/></button>
  </div>
}
