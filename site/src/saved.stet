// What the browser keeps: the site's rules, and every observation.
import page
import storage
import ./archive
import ./rules/acts { Act }
import ./rules/edits { Edits }
import ./rules/example { example }
import ./rules/observation { Correction, Observation, Part }
import ./rules/site_rules { SiteRules, Spot, Thing }
import ./waiting

live site = storage.slot("site-rules", SiteRules())

// What Undo can take back on the pad. It's forgotten when another tab saves, so that Undo can't
// erase that tab's work.
var history = Edits()

// Whether the latest change on the pad, counting typing, was a "Next unit" at the record's end.
pub var is_unit_just_begun = false

pub live rules = @site.value
pub live observations = archive.all
pub live are_rules_unreadable = @site.is_unreadable
pub live unreadable_ids = archive.unreadable_ids
pub live are_reports_unavailable = archive.is_unavailable
pub live is_loading = archive.is_loading
pub live can_undo = @history.can_undo()
pub live can_redo = @history.can_redo()

// The observation that's in progress. Two tabs could each begin one at once, so take the latest.
pub live pad_id: Text? = @observations.keys()
  .filter(id => @observations.get(id)?.is_finished == false)
  .max_by(id => @observations.get(id)?.created.ms() else 0)

pub live on_pad: Observation? = if @pad_id is some(id) { @observations.get(id) } else { none }

// Fails with a BadName, which is judged against the newest rules that any tab has saved.
pub fn set_thing(spot: Spot, thing: Thing) { @site.change(it => it.set(spot, copy thing)) }

pub fn replace_rules(next: SiteRules) {
  proved require next.has_good_names()

  @site.set(next)
}

// There's no step for beginning an observation. The first thing that's entered begins one.
fn change_pad(make_change: fn(edit Observation)) {
  @is_unit_just_begun = false
  if @pad_id is some(id) {
    archive.change(id, make_change)
  } else {
    var begun = Observation { created: Clock.now(), rules: @rules }
    make_change(edit begun)
    archive.add(page.uuid(), begun)
  }
}

pub fn set_assembler(name: Str) { change_pad(it => it.assembler = name) }

pub fn set_station(name: Str) { change_pad(it => it.station = name) }

pub fn set_lot_on_pad(lot: Str) { change_pad(it => it.lot = lot) }

pub fn set_lot(id: Str, lot: Str) { archive.change(id, it => it.lot = lot) }

pub fn set_serial_on_pad(unit: Size, serial: Str) {
  change_pad(it => it.record.set_serial(unit, serial))
}

pub fn set_serial(id: Str, unit: Size, serial: Str) {
  archive.change(id, it => it.record.set_serial(unit, serial))
}

pub fn set_notes(id: Str, notes: Str) { archive.change(id, it => it.notes = notes) }

pub fn delete(id: Str) {
  if @pad_id == id { forget_changes() }
  archive.remove(id)
}

// Gives the example's id. If it's there already, it's left as it is, with any notes. While that
// can't be known, it gets an id of its own.
pub fn add_example() -> Text {
  var id: Text = if @are_reports_unavailable { page.uuid() } else { "example" }
  while @unreadable_ids.has(id) { id.add("-again") }
  archive.add(id, example(Clock.now()))
  id
}

// Takes the observation off the pad, which is then ready for the next.
pub fn finish() {
  for id in @observations.keys() {
    if @observations.get(id)?.is_finished == false {
      archive.change(id, it => it.is_finished = true)
    }
  }

  forget_changes()
}

// Puts an observation back on the pad, and finishes the one that was there.
pub fn reopen(id: Str) {
  finish()
  archive.change(id, it => it.is_finished = false)
}

// Undo takes these back as one.
pub fn add(acts: [Act]) {
  now = Clock.now()
  change_pad(it => @history.add(edit it, acts, now))
}

pub fn begin_unit() {
  add([:next_unit])
  @is_unit_just_begun = true
}

// These split no unit, so it doesn't matter which part is named.
pub fn put_in(step: Size, acts: [Act]) {
  waiting.stop()
  change_pad(it => @history.put_in(edit it, step, acts, :earlier))
}

pub fn split_unit(step: Size, keeper: Part) {
  waiting.stop()
  change_pad(it => @history.put_in(edit it, step, [:next_unit], keeper))
}

pub fn correct(step: Size, correction: Correction) {
  waiting.stop()
  change_pad(it => @history.correct(edit it, step, correction))
}

// Has the observation on the pad go by the site's present rules.
pub fn use_new_rules() {
  newest = @rules
  change_pad(it => @history.use_rules(edit it, newest))
}

pub fn take_outside_change() {
  @history = Edits()
  waiting.stop_if_steps_changed()
}

fn forget_changes() {
  waiting.stop()
  @history = Edits()
}

pub fn undo_change() {
  waiting.stop()
  if @can_undo { change_pad(it => @history.undo(edit it)) }
}

pub fn redo_change() {
  waiting.stop()
  if @can_redo { change_pad(it => @history.redo(edit it)) }
}
