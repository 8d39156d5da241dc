// One sitting in which a trainer watches an assembler, as it's saved.
import json { Json }
import ./acts { Act, unit_after }
import ./findings { Findings }
import ./serials { are_joined, are_put_in, gives_way }
import ./site_rules { SiteRules }

must only panic explicitly

pub data Entry { at: Moment, act: Act }

// The order of the entries is what counts, and the times only ever agree with it.
pub type Record { pub readonly entries: List<Entry> = [], pub readonly serials: List<Text> = [""] }
  claim every step in 1..@entries.size { @entries[step - 1].at <= @entries[step].at }

  // Each unit has a serial, which is blank until one is typed.
  claim @serials.size == 1 + @entries.count(entry => entry.act == :next_unit)

pub Record is Json

pub fn Record.new() -> Record { Record {} }

pub fn Record.acts(self) -> List<Act> {
  claim result.size == @entries.size and every step, act in result { act == @entries[step].act }

  @entries.map(entry => entry.act)
}

// If the device's clock has been put back, the entry gets the time of the one before it.
pub fn Record.add(edit self, act: Act, now: Moment) {
  claim @acts() == old @acts() + [act]
  claim @serials == if act == :next_unit { old @serials + [""] } else { old @serials }

  at = if @entries.last() is some(last) and last.at > now { last.at } else { now }
  @entries.push(Entry { at, act })
  if act == :next_unit { @serials.push("") }
}

// One side of a unit that has been split.
pub type Part = earlier | later

// Puts steps in just before this one, at its time. A "Next unit" splits the unit that it falls in,
// and `keeper` is the part that keeps the serial.
pub fn Record.put_in(edit self, step: Size, added: [Act], keeper: Part) {
  require step < @entries.size

  // Every other step keeps its time and its order, so the start and the length stay too.
  spec before = old @entries
  claim @entries.size == before.size + added.size
  claim every other, entry in before {
    @entries[if other < step { other } else { other + added.size }] == entry
  }

  claim every index, act in added { @entries[step + index] == Entry { at: before[step].at, act } }
  claim @entries[0].at == before[0].at and @length() == old @length()

  // The part that was chosen has the serial, the other's is blank, and every other unit keeps its
  // own.
  spec split = before[..step].count(entry => entry.act == :next_unit)
  spec count = unit_after(added)
  claim @serials[if keeper == :earlier { split } else { split + count }] == old @serials[split]
  claim are_put_in(
    old @serials,
    if keeper == :earlier { split + 1 } else { split },
    count,
    @serials,
  )

  (at, first) = (@entries[step].at, @first_new_unit(step, keeper))
  @entries = @entries[..step] + added.map(act => Entry { at, act }) + @entries[step..]
  @serials = @serials[..first] + List<Text>.filled(unit_after(added), "") + @serials[first..]
}

// The unit that a "Next unit" would split, if it were put in before this step.
pub fn Record.unit_before(self, step: Size) -> Size {
  require step < @entries.size
  claim result == @entries[..step].count(entry => entry.act == :next_unit)

  unit_after(@acts()[..step])
}

// The part that keeps the serial counts as the unit that was there, and the other as new.
pub fn Record.first_new_unit(self, step: Size, keeper: Part) -> Size {
  require step < @entries.size

  match keeper {
    :earlier => @unit_before(step) + 1
    :later => @unit_before(step)
  }
}

pub fn Record.set_serial(edit self, unit: Size, serial: Str) {
  require unit < @serials.size
  claim @entries == old @entries
  claim every other, it in @serials {
    it == if other == unit { serial } else { old @serials[other] }
  }

  @serials[unit] = serial
}

// The slips that a trainer makes: the wrong hand, two taps out of order, or a stray tap.
pub type Correction = other_hand | earlier | remove

pub fn Record.can_correct(self, step: Size, correction: Correction) -> Bool {
  entry = @entries.get(step) else return false
  match correction {
    :other_hand => entry.act.mirrored() != entry.act
    :earlier => step > 0 and not (entry.act == :next_unit and @entries[step - 1].act == :next_unit)
    :remove => true
  }
}

// The unit that a correction would join to the one before it.
pub fn Record.joined_by(self, step: Size, correction: Correction) -> Size? {
  entry = try @entries.get(step)
  is_join = correction == :remove and entry.act == :next_unit
  if is_join { unit_after(@acts()[..=step]) } else { none }
}

pub fn Record.correct(edit self, step: Size, correction: Correction) {
  // A correction does what it says to its own step, and loses or reorders no other.
  spec before = old @entries
  spec is_stuck = step == 0
    or (step < before.size
      and before[step].act == :next_unit
      and before[step - 1].act == :next_unit)
  claim if step >= before.size or (correction == :earlier and is_stuck) {
    @entries == before
  } else if correction == :remove {
    @entries == before[..step] + before[step + 1..]
  } else {
    @entries.size == before.size and every other, entry in @entries {
      match correction {
        :other_hand if other == step =>
          entry.act == before[step].act.mirrored() and entry.at == before[step].at
        :earlier if other == step - 1 =>
          entry.act == before[step].act and entry.at == before[step - 1].at
        :earlier if other == step => entry == before[step - 1]
        else => entry == before[other]
      }
    }
  }

  // Whatever the correction is, every other step is still there with its own time.
  claim every other, entry in before { other == step or @entries.has(entry) }

  // No move puts off the start of an observation, or makes it longer.
  claim if correction == :earlier and before.size > 0 {
    @entries[0].at == before[0].at and @entries[before.size - 1].at <= before[before.size - 1].at
  }

  // No correction puts a serial on another unit, except by joining two.
  claim if correction == :remove and step < before.size and before[step].act == :next_unit {
    are_joined(old @serials, before[..=step].count(entry => entry.act == :next_unit), @serials)
  } else {
    @serials == old @serials
  }

  if not @can_correct(step, correction) { return }
  if @joined_by(step, correction) is some(later) { serials.join(edit @serials, later) }
  match correction {
    :other_hand => @entries[step].act = @entries[step].act.mirrored()
    // The step may have been tapped long afterward, so it takes the time of the one that it passes.
    :earlier => {
      @entries[step].at = @entries[step - 1].at
      @entries.swap(step - 1, step)
    }
    :remove => _ = @entries.remove(step)
  }
}

// What a change did to the numbers of the units that were there already.
pub type Renumbering =
  | unmoved
  | joined(later: Size)  // This unit was joined to the one before it.
  | put_in(first: Size)  // Any new units were put in from here on, and the later ones moved up.

// Goes back to the record as it was before a change, but for what has been typed since.
pub fn Record.undo_to(edit self, take earlier: Record, renumbering: Renumbering) {
  require match renumbering {
    :unmoved => true
    :joined(later) => 0 < later < earlier.serials.size and earlier.serials.size == @serials.size + 1
    :put_in(first) => first <= earlier.serials.size <= @serials.size
  }

  spec was = old earlier.serials
  spec now = old @serials
  claim @entries == old earlier.entries
  claim every unit, serial in @serials {
    match renumbering {
      :unmoved => serial == if unit < now.size { now[unit] } else { was[unit] }
      :joined(later) if unit == gives_way(was, later) => serial == was[unit]
      :joined(later) => serial == now[if unit < later { unit } else { unit - 1 }]
      :put_in(first) => serial == now[if unit < first { unit } else { unit + now.size - was.size }]
    }
  }

  var typed = @serials
  match renumbering {
    :unmoved => {}
    :joined(later) => {
      unit = gives_way(earlier.serials, later)
      typed.insert(unit, earlier.serials[unit])
    }
    :put_in(first) => typed.remove_range(first, first + typed.size - earlier.serials.size)
  }

  self = earlier
  @keep_serials(typed)
}

// Makes a change again. Two units are joined by their serials as they are now, and a unit that's
// begun again gets back the serial that it had.
pub fn Record.redo_to(edit self, take next: Record, renumbering: Renumbering) {
  require match renumbering {
    :unmoved => true
    :joined(later) => 0 < later < @serials.size and next.serials.size == @serials.size - 1
    :put_in(first) => first <= @serials.size <= next.serials.size
  }

  spec was = old next.serials
  spec now = old @serials
  spec added = was.size - now.size
  claim @entries == old next.entries
  claim match renumbering {
    :unmoved => every unit, serial in @serials {
      serial == if unit < now.size { now[unit] } else { was[unit] }
    }
    :joined(later) => are_joined(now, later, @serials)
    :put_in(first) => @serials == now[..first] + was[first..first + added] + now[first..]
  }

  var typed = @serials
  match renumbering {
    :unmoved => {}
    :joined(later) => serials.join(edit typed, later)
    :put_in(first) => {
      begun_again = next.serials[first..first + next.serials.size - typed.size]
      typed = typed[..first] + begun_again + typed[first..]
    }
  }

  self = next
  @keep_serials(typed)
}

fn Record.keep_serials(edit self, typed: [Text]) {
  claim @entries == old @entries and @serials.size == old @serials.size
  claim every unit, serial in @serials {
    serial == if unit < typed.size { typed[unit] } else { old @serials[unit] }
  }

  for unit in 0..min(@serials.size, typed.size) { @serials[unit] = typed[unit] }
}

// Whether a report has anything to say of units.
pub fn Record.has_units(self) -> Bool { @serials.size > 1 or not serials.is_blank(@serials[0]) }

// The time from the first step to this one.
pub fn Record.elapsed(self, step: Size) -> Duration {
  require step < @entries.size

  @entries[step].at - @entries[0].at
}

pub fn Record.length(self) -> Duration {
  if @entries.is_empty() { 0s } else { @elapsed(@entries.size - 1) }
}

// An observation keeps its own copy of the rules, so that editing them doesn't rewrite old reports.
pub data Observation {
  created: Moment,
  rules: SiteRules,
  record: Record = Record(),
  assembler: Text = "",
  station: Text = "",
  lot: Text = "",
  notes: Text = "",
  is_finished: Bool = false,
}

pub Observation is Json

pub fn Observation.started(self) -> Moment { @record.entries.first()?.at else @created }

pub fn Observation.findings(self) -> Findings {
  claim result.rules == @rules and result.acts == @record.acts()

  Findings(@rules, @record.acts())
}

// A record with steps put in has the same findings as one that was tapped in that order, at
// whatever times.
pub proof fn putting_in_is_as_tapping(
  it: Observation,
  step: Size,
  added: [Act],
  keeper: Part,
  tapped: Observation,
) {
  spec acts = it.record.acts()

  require step < acts.size
  require identical(tapped.rules, it.rules)
  require tapped.record.acts() == acts[..step] + added + acts[step..]

  claim with_put_in(it, step, added, keeper).findings() == tapped.findings()

  prove with_put_in(it, step, added, keeper).record.acts() == tapped.record.acts()
}

fn with_put_in(take it: Observation, step: Size, added: [Act], keeper: Part) -> Observation {
  require step < it.record.entries.size

  it.record.put_in(step, added, keeper)
  it
}

// Undo gives the whole unit the chosen part's serial, and Redo gives that part the whole unit's,
// whatever has been typed on either record meanwhile.
pub proof fn a_serial_stays_with_its_part(whole: Record, step: Size, keeper: Part, parted: Record) {
  require step < whole.entries.size and parted.serials.size == whole.serials.size + 1

  spec unit = whole.unit_before(step)
  spec chosen = if keeper == :earlier { unit } else { unit + 1 }
  spec first = whole.first_new_unit(step, keeper)
  claim split_undone(parted, whole, first).serials[unit] == parted.serials[chosen]
  claim split_redone(whole, parted, first).serials[chosen] == whole.serials[unit]
}

fn split_undone(take parted: Record, whole: Record, first: Size) -> Record {
  require first <= whole.serials.size <= parted.serials.size

  parted.undo_to(whole, :put_in(first))
  parted
}

fn split_redone(take whole: Record, parted: Record, first: Size) -> Record {
  require first <= whole.serials.size <= parted.serials.size

  whole.redo_to(parted, :put_in(first))
  whole
}
