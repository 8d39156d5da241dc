// The screen that a trainer taps while she watches.
import icons { Icon }
import ../pad
import ../saved
import ./bench { Bench }
import ./figures { Figures }
import ./gloves { Gloves }
import ./step_log { StepLog }

pub view ObserveScreen() {
  <main class="observe">
    <h1 class="sr-only">"Observe"</h1>
    <div class="pad">
      <div class="bar">
        <p class="prompt" class.refused={pad.refusal is not none} role="status">{prompt()}</p>
        <button class="ghost" disabled={not saved.can_undo} on.click={saved.undo_change()}>
          <Icon name={icons.undo_2}/>"Undo"
        </button>
        <button
          class="ghost icon"
          aria-label="Redo"
          disabled={not saved.can_redo}
          on.click={saved.redo_change()}
        >
          <Icon name={icons.redo_2}/>
        </button>
      </div>
      <div class="stage">
        <Bench findings={pad.findings} moment={pad.findings.acts.size} on.pick={pad.tap(value)}/>
      </div>
      <Gloves/>
    </div>
    <aside class="side" aria-label="This observation">
      <Figures tally={pad.findings.tally()}/>
      <StepLog/>
    </aside>
  </main>
}

fn prompt() -> Text {
  rules = pad.findings.rules
  match (pad.refusal, pad.choice) {
    (some(:no_hand(spot)), _) => "Which hand? Tap Left or Right, and then {rules.thing(spot).name}."
    (some(:always_dirty(spot)), _) =>
      "{rules.thing(spot).name} always counts as dirty. Tap something else."
    (none, :nothing) => "Tap a hand, and then the thing that it touches."
    (none, :hand(hand)) => "Now tap whatever the {hand.name} hand touches."
    (none, :renewal) => "Tap the tool that was wiped, or the product that was replaced."
  }
}
