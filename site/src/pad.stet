// What the pad shows, and what each tap on it records. A touch takes two: a hand, and then a thing.
import storage
import ./changes
import ./ids
import ./rules/acts { Act, Hand, unit_after }
import ./rules/findings { Findings }
import ./rules/observation { Part, Record }
import ./rules/serials
import ./rules/site_rules { Spot }
import ./rules/units
import ./saved
import ./waiting

// What the next tap on the bench records. A hand stays chosen, since it often touches several
// things in a row.
pub type Choice = nothing | hand(Hand) | renewal

// Why the last tap on the bench, or the last key, recorded nothing.
pub type Refusal = no_hand(Spot) | no_glove | always_dirty(Spot)

pub var choice = Choice.nothing
pub var refusal: Refusal? = none

// These are apart, so that typing a name or a serial doesn't work the findings out again.
live rules = saved.on_pad?.rules else saved.rules
pub live recorded = saved.on_pad?.record else Record()
live acts_so_far = @recorded.acts()
pub live findings = Findings(@rules, @acts_so_far)
pub live unit = unit_after(@findings.acts)
pub live is_unit_held = units.status(@findings, @unit) is :hold(_)
live typed_serials = @recorded.serials
pub live is_serial_repeated = serials.repeats(@typed_serials)[@unit]

// A trainer who faces the assembler sees the left hand on her right.
live facing = storage.slot("is-facing", false)
pub live is_facing = @facing.value

pub fn swap_sides() { @facing.set(not @is_facing) }

pub fn choose(next: Choice) {
  @choice = next
  @refusal = none
}

// Records any acts but "Next unit", at the record's end or where the pad is waiting.
pub fn record(acts: [Act]) {
  require not acts.has(:next_unit)

  if waiting.step is some(step) { changes.put_in(step, acts) } else { changes.add(acts) }
  end_tap()
}

// Records something that's done to the chosen hand's glove.
pub fn record_for_glove(act_for: fn(Hand) -> Act) {
  if @choice is :hand(hand) { record([act_for(hand)]) } else { @refusal = :no_glove }
}

pub fn tap(spot: Spot) {
  match @choice {
    :nothing => @refusal = :no_hand(spot)
    :hand(hand) => record([:touch(hand, spot)])
    :renewal if @findings.rules.role(spot).is_source() => @refusal = :always_dirty(spot)
    :renewal => record([:renew(spot)])
  }
}

// At the record's end, "Next unit" begins a unit. Anywhere else it splits one, and if that has a
// serial, the pad first asks which part keeps it.
pub fn next_unit() {
  if waiting.step is none {
    begin_unit()
  } else if waiting.split() is none {
    split_unit(:earlier)
  } else {
    waiting.set_asking(true)
    end_tap()
  }
}

// After a unit that has a serial, the next keys are taken to be the new unit's.
fn begin_unit() {
  wants_serial = not serials.is_blank(@typed_serials[@unit])
  changes.begin_unit()
  end_tap()
  if wants_serial { Window.focus(ids.serial) }
}

// Puts a "Next unit" where the pad is waiting. `keeper` is the part that keeps the serial.
pub fn split_unit(keeper: Part) {
  step = waiting.step else return
  changes.split_unit(step, keeper)
  end_tap()
}

// A hand stays chosen, but "Wipe or replace" is for one tap.
fn end_tap() {
  choose(if @choice == :renewal { :nothing } else { @choice })
}

pub fn finish() {
  saved.finish()
  start_afresh()
}

pub fn reopen(id: Str) {
  saved.reopen(id)
  start_afresh()
}

fn start_afresh() {
  changes.forget()
  choose(:nothing)
}

// Any observation can be deleted, even the one that's on the pad.
pub fn delete(id: Str) {
  if saved.pad_id == id { changes.forget() }
  saved.delete(id)
}
