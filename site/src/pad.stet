// The two taps that record a touch: a hand, and then a thing.
import storage
import ./rules/acts { Act, Hand, unit_after }
import ./rules/findings { Findings }
import ./rules/observation { Part, Record }
import ./rules/serials
import ./rules/site_rules { Spot }
import ./rules/units
import ./saved

// What the next tap on the bench records. A hand stays chosen, since it often touches several
// things in a row.
pub type Choice = nothing | hand(Hand) | renewal

// Why the last tap on the bench, or the last key, recorded nothing.
pub type Refusal = no_hand(Spot) | no_glove | always_dirty(Spot)

pub var choice = Choice.nothing
pub var refusal: Refusal? = none

// These are apart, so that typing a name or a serial doesn't work the findings out again.
live rules = saved.on_pad?.rules else saved.rules
pub live recorded = saved.on_pad?.record else Record()
live acts_so_far = @recorded.acts()
pub live findings = Findings(@rules, @acts_so_far)
pub live unit = unit_after(@findings.acts)
pub live is_unit_held = units.status(@findings, @unit) is :hold(_)
live typed_serials = @recorded.serials
pub live is_serial_repeated = serials.repeats(@typed_serials)[@unit]

// A trainer who faces the assembler sees the left hand on her right.
live facing = storage.slot("is-facing", false)
pub live is_facing = @facing.value

pub fn swap_sides() { @facing.set(not @is_facing) }

pub fn choose(next: Choice) {
  @choice = next
  @refusal = none
}

pub fn record(acts: [Act], keeper: Part? = none) {
  saved.record(acts, keeper: keeper)
  choose(if @choice == :renewal { :nothing } else { @choice })
}

// After a unit that has a serial, the next keys are taken to be the new unit's.
pub fn next_unit() {
  wants_serial = saved.adding_before is none and not serials.is_blank(@typed_serials[@unit])
  record([:next_unit])
  if wants_serial { Window.focus("serial") }
}

// Records something that's done to the chosen hand's glove.
pub fn record_for_glove(act_for: fn(Hand) -> Act) {
  if @choice is :hand(hand) { record([act_for(hand)]) } else { @refusal = :no_glove }
}

pub fn tap(spot: Spot) {
  match @choice {
    :nothing => @refusal = :no_hand(spot)
    :hand(hand) => record([:touch(hand, spot)])
    :renewal if @findings.rules.role(spot).is_source() => @refusal = :always_dirty(spot)
    :renewal => record([:renew(spot)])
  }
}
