// The stored observations. A claim can't name the store's own functions, so they're only called
// from here, and app.stet says when `remove` may be. Keep this file to plain reads and writes.
import storage
import ./changes
import ./rules/observation { Observation }

live store =
  storage.records<Observation>("observations", on.outside_change: changes.take_outside_change())

pub live all = @store.all
pub live unreadable_ids = @store.unreadable
pub live is_loading = @store.is_loading

// Whether the browser refused to be read, so that it may have observations that aren't known here.
pub live is_unavailable = @store.is_unavailable

// If an observation is known to have this id, even one that can't be read, it's left as it is.
pub fn add(id: Str, take observation: Observation) {
  if not @all.has(id) and not @unreadable_ids.has(id) { @store.set(id, observation) }
}

pub fn change(id: Str, make_change: fn(edit Observation)) { @store.change(id, make_change) }

pub fn remove(id: Str) { @store.remove(id) }
