// The unit that's on the bench, and the button that begins the next.
import icons { Icon }
import ../pad

pub view UnitBar() {
  <div class="unit-bar">
    <p class="unit" aria-live="polite">
      <strong>"Unit {pad.unit + 1}"</strong>
      if pad.is_unit_held { <span class="hold">"Hold"</span> }
    </p>
    <button on.click={pad.record([:next_unit])}>"Next unit"<Icon name={icons.arrow_right}/></button>
  </div>
}
