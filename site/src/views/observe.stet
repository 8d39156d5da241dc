// The screen that a trainer taps while she watches.
import ../pad
import ./bench { Bench }
import ./figures { Figures }
import ./gloves { Gloves }
import ./step_log { StepLog }

pub view ObserveScreen() {
  <main class="observe">
    <h1 class="sr-only">"Observe"</h1>
    <div class="pad">
      <p class="prompt" class.refused={pad.refusal is not none} role="status">{prompt()}</p>
      <div class="stage">
        <Bench findings={pad.findings} moment={pad.findings.acts.size} on.pick={pad.tap(value)}/>
      </div>
      <Gloves/>
    </div>
    <aside class="side" aria-label="This observation">
      <Figures tally={pad.findings.tally()}/>
      <StepLog/>
    </aside>
  </main>
}

fn prompt() -> Text {
  rules = pad.findings.rules
  match (pad.refusal, pad.choice) {
    (some(:no_hand(spot)), _) => "Which hand? Tap Left or Right, and then {rules.thing(spot).name}."
    (some(:always_dirty(spot)), _) =>
      "{rules.thing(spot).name} always counts as dirty. Tap something else."
    (none, :nothing) => "Tap a hand, and then the thing that it touches."
    (none, :hand(hand)) => "Now tap whatever the {hand.name} hand touches."
    (none, :renewal) => "Tap the tool that was wiped, or the product that was replaced."
  }
}
