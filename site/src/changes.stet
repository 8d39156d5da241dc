// Every change that the pad makes to its observation, and what Undo can take back until a reload.
import ./rules/acts { Act }
import ./rules/edits { Edits }
import ./rules/observation { Correction, Observation, Part }
import ./saved
import ./waiting

var edits = Edits()

// Whether the latest change, counting typing, was a "Next unit" at the record's end.
pub var is_unit_just_begun = false

pub live can_undo = @edits.can_undo()
pub live can_redo = @edits.can_redo()

fn change(make_change: fn(edit Observation)) {
  @is_unit_just_begun = false
  saved.change_pad(make_change)
}

// Undo doesn't take back typing, and the pad goes on waiting through it.
pub fn set_assembler(name: Str) { change(it => it.assembler = name) }

pub fn set_station(name: Str) { change(it => it.station = name) }

pub fn set_lot(lot: Str) { change(it => it.lot = lot) }

pub fn set_serial(unit: Size, serial: Str) { change(it => it.record.set_serial(unit, serial)) }

// Undo takes these back as one.
pub fn add(acts: [Act]) {
  now = Clock.now()
  change(it => @edits.add(edit it, acts, now))
}

pub fn begin_unit() {
  add([:next_unit])
  @is_unit_just_begun = true
}

// These split no unit, so it doesn't matter which part is named.
pub fn put_in(step: Size, acts: [Act]) {
  waiting.stop()
  change(it => @edits.put_in(edit it, step, acts, :earlier))
}

pub fn split_unit(step: Size, keeper: Part) {
  waiting.stop()
  change(it => @edits.put_in(edit it, step, [:next_unit], keeper))
}

pub fn correct(step: Size, correction: Correction) {
  waiting.stop()
  change(it => @edits.correct(edit it, step, correction))
}

// Has the observation go by the site's present rules.
pub fn use_new_rules() {
  newest = saved.rules
  change(it => @edits.use_rules(edit it, newest))
}

pub fn undo() {
  waiting.stop()
  if @can_undo { change(it => @edits.undo(edit it)) }
}

pub fn redo() {
  waiting.stop()
  if @can_redo { change(it => @edits.redo(edit it)) }
}

// Undo and the wait belong to one observation, and go when it leaves the pad.
pub fn forget() {
  waiting.stop()
  @edits = Edits()
}

// Undo is forgotten when another tab saves, so that it can't erase that tab's work.
pub fn take_outside_change() {
  waiting.stop_if_steps_changed()
  @edits = Edits()
}
