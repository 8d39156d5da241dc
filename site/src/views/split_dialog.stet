// Asks which part of a unit keeps its serial, before a "Next unit" is put into it.
import widgets/dialog
import ../pad
import ../waiting { Split }

pub view SplitDialog(split: Split) {
  live question = "Which unit is {split.serial.trim()}?"
  live earlier = "Unit {split.unit + 1}"
  live later = "Unit {split.unit + 2}"

  <dialog.Dialog aria-label={@question} on.close={waiting.set_asking(false)}>
    <h2>{@question}</h2>
    <p>"{@earlier} is the part before the new step, and {@later} is the part after it."</p>
    <footer>
      <button on.click={pad.split_unit(:earlier)}>{@earlier}</button>
      <button on.click={pad.split_unit(:later)}>{@later}</button>
      // This has the focus, so that a scanner's Enter can't choose for her.
      <button class="ghost" autofocus on.click={waiting.set_asking(false)}>"Cancel"</button>
    </footer>
  </dialog.Dialog>
}
