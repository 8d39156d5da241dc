// What has been recorded on the pad, with the newest step first.
import icons { Icon }
import widgets/menus
import ../changes
import ../ids
import ../pad
import ../rules/observation { Correction }
import ../waiting
import ../wording
import ./example_button { ExampleButton }
import ./figures { VerdictText }

const steps_at_a_time = 40

pub view StepLog() {
  var most_shown = steps_at_a_time
  live count = pad.findings.acts.size

  fn add_before(step: Size) {
    waiting.begin(step)

    // One tap adds up to two steps, which mustn't go out of sight behind "Show earlier steps".
    @most_shown = max(@most_shown, @count - step + 2)

    // On a phone, the log is below the pad.
    Window.scroll_to(ids.pad)
  }

  <div class="log">
    if @count == 0 {
      <Introduction/>
    } else {
      <ol aria-label="Steps, newest first" tabindex="-1">
        for step in List.filled_by(min(@count, @most_shown), back => @count - 1 - back) {
          <LogRow step={step} on.add={add_before(step)}/>
        }
      </ol>
      if @count > @most_shown {
        <button class="ghost earlier" on.click={@most_shown += steps_at_a_time}>
          "Show earlier steps"
        </button>
      }
    }
  </div>
}

view Introduction() {
  <div class="introduction">
    <h2>"Watch, and tap"</h2>
    <p>
      "Record each touch, cleaning and change. The page works out which cleanings were missed, and why."
    </p>
    <dl>
      <dt class="outlined" data-load="change">"Change"</dt>
      <dd>"Change the glove after touching it."</dd>
      <dt class="outlined" data-load="clean">"Clean"</dt>
      <dd>"Clean the glove after touching it."</dd>
      <dt class="product">"Product"</dt><dd>"Only a clean glove may touch product or tools."</dd>
    </dl>
    <ExampleButton/>
  </div>
}

view LogRow(step: Size, on.add) {
  <li class="step">
    <span class="time">{wording.step_time(pad.recorded, step)}</span>
    <div>
      <p class="act">{wording.describe_step(pad.findings, step)}</p>
      <VerdictText findings={pad.findings} step={step}/>
    </div>
    <menus.Menu class="ghost icon" aria-label="Correct step {step + 1}">
      view label() { <Icon name={icons.ellipsis_vertical}/> }
      <menus.MenuItem on.click={on.add()}>"Add a step before this"</menus.MenuItem>
      for correction in Correction.all if pad.recorded.can_correct(step, correction) {
        <menus.MenuItem on.click={changes.correct(step, correction)}>
          {correction_label(correction)}
        </menus.MenuItem>
      }
    </menus.Menu>
    // The newest step is first, so the place before this one is below it.
    if waiting.step == step { <p class="place">"The next step goes here"</p> }
  </li>
}

table correction_label(correction: Correction) -> Str {
  :other_hand => "It was the other hand"
  :earlier    => "It came one step earlier"
  :remove     => "Remove this step"
}
