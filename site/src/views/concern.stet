// One missed cleaning, with the chains of touches behind it.
import icons { Icon }
import ../rules/acts { Place }
import ../rules/chains { Chain }
import ../rules/findings { Findings }
import ../rules/observation { Record }
import ../rules/site_rules { SiteRules }
import ../rules/units { Unit, held_for }
import ../wording
import ./bench { GlovePicture, ThingPicture }

pub view Concern(findings: Findings, record: Record, units: [Unit], index: Size, on.replay: Size) {
  live miss = findings.misses[index]
  live reached = wording.thing_names(findings.rules, chains.reached(findings, index))
  live split = chains.split_by_missed_touch(findings, index)

  <article class="concern" data-load={@miss.remedy()}>
    <div class="title">
      <span class="number">"Miss {index + 1}"</span>
      <h3>
        "{@miss.hand.glove_name()} wasn't "
        if @miss.remedy() == :change { "changed" } else { "cleaned" }
      </h3>
      <button
        class="ghost small screen-only"
        aria-label="Replay miss {index + 1}"
        on.click={on.replay(@miss.causes[0].origin)}
      >
        <Icon name={icons.history}/>"Replay"
      </button>
    </div>
    <p class="story">{story(findings, record, index)}</p>
    <p class="effect muted">
      "It may have reached {@reached}. "
      match findings.touches_affected(index) {
        0 => "No later touch was affected."
        count => "It affected {count.with_noun("later touch", "later touches")}, and is counted once."
      }
    </p>
    if not units.is_empty() {
      <p class="held">{wording.describe_held_for_miss(held_for(units, index))}</p>
    }
    <div class="chains">
      (marked, others) = @split
      for i, chain in marked + others key i {
        if i == marked.size { <h4>"How else it spread"</h4> }
        <ChainStrip rules={findings.rules} record={record} chain={chain} missed_step={@miss.step}/>
      }
    </div>
  </article>
}

fn story(findings: Findings, record: Record, index: Size) -> Text {
  miss = findings.misses[index]
  sources = wording.thing_names(findings.rules, chains.sources(findings, index))
  need = if miss.remedy() == :change { "changing" } else { "cleaning" }
  thing = findings.rules.thing(miss.spot).name
  time = wording.step_time(record, miss.step)
  told = "It may have carried contamination from {sources}, and needed {need} before it touched {thing} at {time}."
  cleaned = findings.cleaning_in_vain(index) else return told
  "{told} It was cleaned at {wording.step_time(record, cleaned)}, but the site's rules ask for a change."
}

view ChainStrip(rules: SiteRules, record: Record, chain: Chain, missed_step: Size) {
  <ol class="chain" aria-label="Chain of touches">
    <li><Node rules={rules} place={:thing(chain.source)}/></li>
    for stay in chain.stays key stay.arrived {
      <li>
        <span class="arrow" class.missed={stay.arrived == missed_step}>
          <span>{wording.step_time(record, stay.arrived)}</span>
          if stay.arrived == missed_step { <span>"missed"</span> }
        </span>
        <Node rules={rules} place={stay.place}/>
      </li>
    }
  </ol>
}

view Node(rules: SiteRules, place: Place) {
  <span class="node" class.product={place is :thing(spot) and rules.role(spot) == :product}>
    <span class="picture">
      match place {
        :glove(hand) => <GlovePicture hand={hand}/>
        :thing(spot) => <ThingPicture picture={rules.thing(spot).picture}/>
      }
    </span>
    <span>{wording.place_name(rules, place)}</span>
  </span>
}
