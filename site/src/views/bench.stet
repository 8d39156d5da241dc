// The picture of the bench, with whatever may be on each thing at a moment.
import ../rules/acts { Act, Hand }
import ../rules/findings { Findings }
import ../rules/site_rules { Picture, Spot, is_overlong }
import ../wording

const room_spots: List<Spot> = [:cart, :bin, :face, :gown, :phone, :computer]
const bench_spots = Spot.all.filter(spot => not room_spots.has(spot))

pub view Bench(
  findings: Findings,
  moment: Size,
  is_still: Bool = false,
  shows_absent: Bool = false,
  on.pick: Spot,
) {
  // The room is always lit, whatever the device's color scheme is.
  <div class="scene light" role="group" aria-label="The bench">
    for i, spots in [room_spots, bench_spots] key i {
      <div class={if i == 0 { "room" } else { "bench" }}>
        for spot in spots if shows_absent or findings.rules.thing(spot).is_present {
          <ThingButton
            findings={findings}
            moment={moment}
            spot={spot}
            disabled={is_still}
            on.click={on.pick(spot)}
          />
        }
      </div>
    }
  </div>
}

view ThingButton(findings: Findings, moment: Size, spot: Spot, ...button) {
  live thing = findings.rules.thing(spot)
  live load = findings.load(:thing(spot), moment)

  <button
    class="plain thing at-{spot.name}"
    aria-label={@thing.name}
    aria-description={
      if @load is none { wording.role_title(@thing.role) } else { "May be contaminated" }
    }
    class.absent={not @thing.is_present}
    data-role={@thing.role}
    data-load={@load}
    ...
  >
    <span class="art">
      <ThingPicture picture={@thing.picture}/>
      if @load is not none { <Specks/> }
      for hand in Hand.all if last_touched(findings.acts[..moment], hand) == spot {
        <span class="hand hand-{hand.name}">
          if hand == :left { "L" } else { "R" }
        </span>
      }
    </span>
    <span class="name" class.overlong={is_overlong(@thing.name)}>{@thing.name}</span>
  </button>
}

// The thing that a hand is still on, as far as the record says.
fn last_touched(acts: [Act], hand: Hand) -> Spot? {
  for act in reverse acts {
    match act {
      :touch(used, spot) if used == hand => return spot
      :clean(used) | :change(used) if used == hand => return none
      :join => return none
      else => {}
    }
  }

  none
}

pub view ThingPicture(picture: Picture) {
  <img src="/things/{picture.name}.svg" alt="" draggable="false"/>
}

pub view GlovePicture(hand: Hand) {
  <img src="/things/{hand.name}_glove.svg" alt="" draggable="false"/>
}

const specks = [
  (34, 40, 5), (55, 30, 3), (62, 52, 6), (44, 60, 3), (30, 68, 4), (57, 72, 4), (48, 46, 2),
]

// Marks the picture under it as contaminated.
pub view Specks() {
  <svg class="specks" viewBox="0 0 96 96" aria-hidden="true">
    for i, (x, y, radius) in specks key i { <circle cx={x} cy={y} r={radius}/> }
  </svg>
}
