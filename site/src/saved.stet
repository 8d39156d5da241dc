// What the browser keeps: the site's rules, and every observation.
import page
import storage
import ./archive
import ./rules/example { example }
import ./rules/observation { Observation }
import ./rules/site_rules { SiteRules, Spot, Thing }

live site = storage.slot("site-rules", SiteRules())

pub live rules = @site.value
pub live observations = archive.all
pub live are_rules_unreadable = @site.is_unreadable
pub live unreadable_ids = archive.unreadable_ids
pub live are_reports_unavailable = archive.is_unavailable
pub live is_loading = archive.is_loading

// The observation that's in progress. Two tabs could each begin one at once, so take the latest.
pub live pad_id: Text? = @observations.keys()
  .filter(id => @observations.get(id)?.is_finished == false)
  .max_by(id => @observations.get(id)?.created.ms() else 0)

pub live on_pad: Observation? = if @pad_id is some(id) { @observations.get(id) } else { none }

// Fails with a BadName, which is judged against the newest rules that any tab has saved.
pub fn set_thing(spot: Spot, thing: Thing) { @site.change(it => it.set(spot, copy thing)) }

pub fn replace_rules(next: SiteRules) {
  proved require next.has_good_names()

  @site.set(next)
}

// There's no step for beginning an observation. The first thing that's entered begins one.
// Go through changes.stet, which keeps Undo in step with this.
pub fn change_pad(make_change: fn(edit Observation)) {
  if @pad_id is some(id) {
    archive.change(id, make_change)
  } else {
    var begun = Observation { created: Clock.now(), rules: @rules }
    make_change(edit begun)
    archive.add(page.uuid(), begun)
  }
}

pub fn set_lot(id: Str, lot: Str) { archive.change(id, it => it.lot = lot) }

pub fn set_serial(id: Str, unit: Size, serial: Str) {
  archive.change(id, it => it.record.set_serial(unit, serial))
}

pub fn set_notes(id: Str, notes: Str) { archive.change(id, it => it.notes = notes) }

pub fn delete(id: Str) { archive.remove(id) }

// Gives the example's id. If it's there already, it's left as it is, with any notes. While that
// can't be known, it gets an id of its own.
pub fn add_example() -> Text {
  var id: Text = if @are_reports_unavailable { page.uuid() } else { "example" }
  while @unreadable_ids.has(id) { id.add("-again") }
  archive.add(id, example(Clock.now()))
  id
}

// Takes the observation off the pad, which is then ready for the next.
pub fn finish() {
  for id in @observations.keys() {
    if @observations.get(id)?.is_finished == false {
      archive.change(id, it => it.is_finished = true)
    }
  }
}

// Puts an observation back on the pad, and finishes the one that was there.
pub fn reopen(id: Str) {
  finish()
  archive.change(id, it => it.is_finished = false)
}
