// Plays an observation back on the bench, a step at a time.
import icons { Icon }
import ../rules/acts { Hand }
import ../rules/findings { Findings }
import ../rules/observation { Record }
import ../rules/units { Unit }
import ../wording
import ./bench { Bench, GlovePicture, Specks }
import ./figures { VerdictText }
import ./timeline { Timeline }

const time_on_each_step = 1200ms

// The record has to have a step in it.
pub view Replay(findings: Findings, record: Record, units: [Unit], edit position: Size) {
  var is_playing = false

  // Another tab may shorten the record while this shows it.
  live last: Size = findings.acts.size - 1
  live step: Size = min(@position, @last)

  task play {
    run while @is_playing

    if @step == @last { @position = 0 }
    while @step < @last {
      await sleep(time_on_each_step)
      @position = min(@step + 1, @last)
    }

    @is_playing = false
  }

  fn go_to(wanted: Size) {
    @is_playing = false
    @position = wanted
  }

  <div class="replay screen-only">
    <div class="stage"><Bench findings={findings} moment={@step + 1} is_still/></div>
    <div class="panel">
      <div class="caption" role="status">
        <p class="muted">
          "Step {@step + 1} of {@last + 1}, at {wording.step_time(record, @step)}"
        </p>
        <p class="act">{wording.describe_step(findings, @step)}</p>
        <p><VerdictText findings={findings} step={@step}/></p>
      </div>
      <div class="hands">
        for hand in Hand.all {
          <GloveState findings={findings} hand={hand} moment={@step + 1}/>
        }
      </div>
      <input
        type="range"
        aria-label="Step"
        min="0"
        max={@last}
        value={@step}
        on.input={go_to(value)}
      />
      <div class="buttons">
        <button
          class="icon"
          aria-label="Previous step"
          disabled={@step == 0}
          on.click={go_to(@step - 1)}
        >
          <Icon name={icons.chevron_left}/>
        </button>
        <button on.click={@is_playing = not @is_playing}>
          if @is_playing {
            <Icon name={icons.pause}/>"Pause"
          } else {
            <Icon name={icons.play}/>"Play"
          }
        </button>
        <button
          class="icon"
          aria-label="Next step"
          disabled={@step == @last}
          on.click={go_to(@step + 1)}
        >
          <Icon name={icons.chevron_right}/>
        </button>
      </div>
    </div>
  </div>
  <Timeline
    findings={findings}
    record={record}
    units={units}
    current={@step}
    on.pick={go_to(value)}
  />
}

view GloveState(findings: Findings, hand: Hand, moment: Size) {
  live load = findings.load(:glove(hand), moment)

  <div class="glove" data-load={@load}>
    <span class="art">
      <GlovePicture hand={hand}/>
      if @load is not none { <Specks/> }
    </span>
    {hand.glove_name()}
    <span class="state">{wording.glove_state(@load)}</span>
  </div>
}
