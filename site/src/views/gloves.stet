// The controls under the bench: a card for each glove, and what's done with both.
import icons { Icon }
import ../pad
import ../rules/acts { Hand }
import ../wording
import ./bench { GlovePicture, Specks }

pub view Gloves() {
  live first = if pad.is_facing { Hand.right } else { Hand.left }

  <div class="gloves">
    <Glove hand={@first}/>
    <div class="both">
      <button on.click={pad.record([:clean(:left), :clean(:right)])}>"Clean both"</button>
      <button on.click={pad.record([:change(:left), :change(:right)])}>"Change both"</button>
      <button on.click={pad.record([:join])}>"Gloves touch"</button>
      <button
        aria-pressed={pad.choice == :renewal}
        on.click={pad.choose(if pad.choice == :renewal { :nothing } else { :renewal })}
      >
        "Wipe or replace"
      </button>
    </div>
    <Glove hand={@first.other()}/>
  </div>
}

view Glove(hand: Hand) {
  live load = pad.findings.load(:glove(hand), pad.findings.acts.size)

  <div class="glove" data-load={@load}>
    <button
      class="plain pick"
      aria-label={hand.glove_name()}
      aria-description={wording.glove_state(@load)}
      aria-pressed={pad.choice == :hand(hand)}
      on.click={pad.choose(:hand(hand))}
    >
      <span class="art">
        <GlovePicture hand={hand}/>
        if @load is not none { <Specks/> }
      </span>
      <span>
        <strong>
          if hand == :left { "Left" } else { "Right" }
        </strong>
        <span class="state">{wording.glove_state(@load)}</span>
      </span>
    </button>
    <button aria-label="Clean {hand.name} glove" on.click={pad.record([:clean(hand)])}>
      <Icon name={icons.spray_can}/><span>"Clean"</span>
    </button>
    <button aria-label="Change {hand.name} glove" on.click={pad.record([:change(hand)])}>
      <Icon name={icons.refresh_cw}/><span>"Change"</span>
    </button>
  </div>
}
