// What the browser keeps: the site's rules, and every observation.
import page
import storage
import extra/undo
import ./archive
import ./rules/example { example }
import ./rules/observation { Observation, Record }
import ./rules/site_rules { SiteRules, Spot, Thing }

live site = storage.slot("site-rules", SiteRules())

// All that an observation's findings rest on. It's only changed in ways that Undo can take back.
data Basis { rules: SiteRules, record: Record }

// The earlier versions of the basis on the pad. They're forgotten when another tab saves, so that
// Undo can't erase that tab's work.
var history = undo.History<Basis>.new(max_steps: 100)

pub live rules = @site.value
pub live observations = archive.all
pub live are_rules_unreadable = @site.is_unreadable
pub live unreadable_ids = archive.unreadable_ids
pub live is_loading = archive.is_loading
pub live can_undo = @history.can_undo()
pub live can_redo = @history.can_redo()

// The observation that's in progress. Two tabs could each begin one at once, so take the latest.
pub live pad_id: Text? = @observations.keys()
  .filter(id => @observations.get(id)?.is_finished == false)
  .max_by(id => @observations.get(id)?.created.ms() else 0)

pub live on_pad: Observation? = if @pad_id is some(id) { @observations.get(id) } else { none }

// Fails with a BadName, which is judged against the newest rules that any tab has saved.
pub fn set_thing(spot: Spot, thing: Thing) { @site.change(it => it.set(spot, copy thing)) }

pub fn replace_rules(next: SiteRules) {
  proved require next.has_good_names()

  @site.set(next)
}

// There's no step for beginning an observation. The first thing that's entered begins one.
fn change_pad(make_change: fn(edit Observation)) {
  if @pad_id is some(id) {
    archive.change(id, make_change)
  } else {
    var begun = Observation { created: Clock.now(), rules: @rules }
    make_change(edit begun)
    archive.add(page.uuid(), begun)
  }
}

pub fn set_assembler(name: Str) { change_pad(it => it.assembler = name) }

pub fn set_station(name: Str) { change_pad(it => it.station = name) }

pub fn set_notes(id: Str, notes: Str) { archive.change(id, it => it.notes = notes) }

pub fn delete(id: Str) {
  if @pad_id == id { @history.clear() }
  archive.remove(id)
}

// Gives the example's id. If it's there already, it's left as it is, with any notes.
pub fn add_example() -> Text {
  var id = "example"
  while @unreadable_ids.has(id) { id.add("-again") }
  archive.add(id, example(Clock.now()))
  id
}

// Takes the observation off the pad, which is then ready for the next.
pub fn finish() {
  for id in @observations.keys() {
    if @observations.get(id)?.is_finished == false {
      archive.change(id, it => it.is_finished = true)
    }
  }

  @history.clear()
}

// Puts an observation back on the pad, and finishes the one that was there.
pub fn reopen(id: Str) {
  finish()
  archive.change(id, it => it.is_finished = false)
}

fn change_basis(make_change: fn(edit Basis)) {
  change_pad(it => {
    var basis = Basis { rules: it.rules, record: it.record }
    make_change(edit basis)
    (it.rules, it.record) = (basis.rules, basis.record)
  })
}

// Makes a change that Undo takes back as one.
pub fn change_record(make_change: fn(edit Record)) {
  change_basis(basis => @history.change(edit basis, it => make_change(edit it.record)))
}

// Has the observation on the pad go by the site's present rules.
pub fn use_new_rules() {
  newest = @rules
  change_basis(basis => @history.change(edit basis, it => it.rules = copy newest))
}

pub fn forget_changes() { @history.clear() }

pub fn undo_change() {
  if @can_undo { change_basis(basis => _ = @history.undo(edit basis)) }
}

pub fn redo_change() {
  if @can_redo { change_basis(basis => _ = @history.redo(edit basis)) }
}
