// The screen that a trainer taps while she watches.
import icons { Icon }
import router
import ../changes
import ../ids
import ../pad
import ../saved
import ../waiting
import ../wording
import ./bench { Bench }
import ./figures { Figures }
import ./gloves { Gloves }
import ./keys
import ./split_dialog { SplitDialog }
import ./step_log { StepLog }
import ./unit_bar { UnitBar }
import ./warnings { UnavailableReports, UnreadableRules }

pub view ObserveScreen() {
  var is_in_serial = false

  <title>"Glove Touch Observer"</title>

  // This takes the focus from a field after Enter, and from one that's removed, which gets no blur.
  <main class="observe" id={ids.pad} tabindex="-1" on.focus={@is_in_serial = false}>
    <h1 class="sr-only">"Observe"</h1>
    <div class="pad">
      <div>
        <UnavailableReports/>
        <Bar is_in_serial={@is_in_serial}/>
        <div aria-live="polite">
          if waiting.step is some(step) { <AddingBefore step={step}/> }
        </div>
      </div>
      <div class="stage">
        <Bench findings={pad.findings} moment={pad.findings.acts.size} on.pick={pad.tap(value)}/>
      </div>
      <Gloves/>
      <UnitBar is_in_serial={edit @is_in_serial}/>
    </div>
    <aside class="side" aria-label="This observation">
      <Names/>
      <UnreadableRules/>
      if pad.findings.rules != saved.rules { <OlderRules/> }
      <Figures tally={pad.findings.tally()}/>
      <StepLog/>
      <button class="primary finish" disabled={pad.findings.acts.is_empty()} on.click={finish()}>
        "Finish and see the report"
      </button>
    </aside>
    <keys.KeysHelp/>
    if waiting.split_in_question is some(split) { <SplitDialog split={split}/> }
  </main>
}

view Bar(is_in_serial: Bool) {
  <div class="bar">
    <p class="prompt" class.refused={pad.refusal is not none and not is_in_serial} role="status">
      if is_in_serial { "Type or scan the serial, then press Enter." } else { "{prompt()}" }
    </p>
    <button class="ghost" disabled={not changes.can_undo} on.click={changes.undo()}>
      <Icon name={icons.undo_2}/>"Undo"
    </button>
    <IconButton label="Redo" disabled={not changes.can_redo} on.click={changes.redo()}>
      <Icon name={icons.redo_2}/>
    </IconButton>
    <IconButton
      label="Swap sides, to face the assembler"
      aria-pressed={pad.is_facing}
      on.click={pad.swap_sides()}
    >
      <Icon name={icons.arrow_left_right}/>
    </IconButton>
    <span class="wide-only">
      <IconButton label="Keys" on.click={keys.show_help()}>
        <Icon name={icons.keyboard}/>
      </IconButton>
    </span>
  </div>
}

view AddingBefore(step: Size) {
  <div class="adding">
    <p>
      <strong>"Adding before"</strong>
      " {wording.describe_step(pad.findings, step)}, at {wording.step_time(pad.recorded, step)}"
    </p>
    <button on.click={waiting.stop()}>"Cancel"</button>
  </div>
}

view IconButton(label: Str, children: view(), ...button) {
  <button class="ghost icon" aria-label={label} data-tip={label} ...>children()</button>
}

view Names() {
  <div class="names">
    <NameField
      label="Assembler"
      text={saved.on_pad?.assembler}
      on.type={changes.set_assembler(value)}
    />
    <NameField label="Station" text={saved.on_pad?.station} on.type={changes.set_station(value)}/>
    <NameField label="Lot" text={saved.on_pad?.lot} on.type={changes.set_lot(value)}/>
  </div>
}

// There's no text until an observation has begun.
view NameField(label: Str, text: Text?, on.type: Text) {
  <label>
    {label}
    <input autocomplete="off" enterkeyhint="done" value={text else ""} on.input={on.type(value)}/>
  </label>
}

view OlderRules() {
  <div class="alert warning older">
    <p>"The site's rules have changed since this observation began."</p>
    <button class="small" on.click={changes.use_new_rules()}>"Use the new rules for it"</button>
  </div>
}

fn finish() {
  id = saved.pad_id else return
  pad.finish()
  router.push("/?screen=reports&report={id}")
}

fn prompt() -> Text {
  rules = pad.findings.rules
  match (pad.refusal, pad.choice) {
    (some(:no_hand(spot)), _) => "Which hand? Tap Left or Right, and then {rules.thing(spot).name}."
    (some(:no_glove), _) => "Which glove? Press L or R, and then that key again."
    (some(:always_dirty(spot)), _) =>
      "{rules.thing(spot).name} always counts as dirty. Tap something else."
    (none, :nothing) => "Tap a hand, and then the thing that it touches."
    (none, :hand(hand)) => "Now tap whatever the {hand.name} hand touches."
    (none, :renewal) => "Tap the tool that was wiped, or the product that was replaced."
  }
}
