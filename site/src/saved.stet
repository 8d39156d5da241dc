// What the browser keeps: the site's rules, and every observation.
import page
import storage
import ./rules/acts { Act }
import ./rules/observation { Observation }
import ./rules/site_rules { SiteRules }

live site = storage.slot("site-rules", SiteRules())
live store = storage.records<Observation>("observations")

pub live rules = @site.value
pub live observations = @store.all
pub live is_loading = @store.is_loading

// The observation that's in progress. Two tabs could each begin one at once, so take the latest.
pub live pad_id: Text? = @observations.keys()
  .filter(id => @observations.get(id)?.is_finished == false)
  .max_by(id => @observations.get(id)?.created.ms() else 0)

pub live on_pad: Observation? = if @pad_id is some(id) { @observations.get(id) } else { none }

// There's no step for beginning an observation. The first thing that's entered begins one.
pub fn change_pad(make_change: fn(edit Observation)) {
  if @pad_id is some(id) {
    @store.change(id, make_change)
  } else {
    var begun = Observation { created: Clock.now(), rules: @rules }
    make_change(edit begun)
    @store.set(page.uuid(), begun)
  }
}

pub fn record(acts: [Act]) {
  now = Clock.now()
  change_pad(it => for act in acts { it.record.add(act, now) })
}
