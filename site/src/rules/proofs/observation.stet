// What's true of a record once steps have been put in. None of this runs.
part of observation

// A record with steps put in has the same findings as one that was tapped in that order, at
// whatever times.
pub proof fn putting_in_is_as_tapping(
  it: Observation,
  step: Size,
  added: [Act],
  keeper: Part,
  tapped: Observation,
) {
  spec acts = it.record.acts()

  require step < acts.size
  require identical(tapped.rules, it.rules)
  require tapped.record.acts() == acts[..step] + added + acts[step..]

  claim with_put_in(it, step, added, keeper).findings() == tapped.findings()

  prove with_put_in(it, step, added, keeper).record.acts() == tapped.record.acts()
}

// Undo gives the whole unit the chosen part's serial, and Redo gives that part the whole unit's,
// whatever has been typed on either record meanwhile.
pub proof fn a_serial_stays_with_its_part(whole: Record, step: Size, keeper: Part, parted: Record) {
  require step < whole.entries.size and parted.serials.size == whole.serials.size + 1

  spec unit = whole.unit_split_at(step)
  spec chosen = if keeper == :earlier { unit } else { unit + 1 }
  spec first = whole.first_new_unit(step, keeper)
  claim split_undone(parted, whole, first).serials[unit] == parted.serials[chosen]
  claim split_redone(whole, parted, first).serials[chosen] == whole.serials[unit]
}

// These three serve only the claims above, which can't edit a value themselves. As spec functions,
// they'd need a proof that each edit returns.
fn with_put_in(take it: Observation, step: Size, added: [Act], keeper: Part) -> Observation {
  require step < it.record.entries.size

  it.record.put_in(step, added, keeper)
  it
}

fn split_undone(take parted: Record, whole: Record, first: Size) -> Record {
  require first <= whole.serials.size <= parted.serials.size

  parted.undo_to(whole, :added(first))
  parted
}

fn split_redone(take whole: Record, parted: Record, first: Size) -> Record {
  require first <= whole.serials.size <= parted.serials.size

  whole.redo_to(parted, :added(first))
  whole
}
