// One sitting in which a trainer watches an assembler, as it's saved.
import json { Json }
import ./acts { Act }
import ./findings { Findings }
import ./site_rules { SiteRules }

must only panic explicitly

pub data Entry { at: Moment, act: Act }

// The order of the entries is what counts, and the times only ever agree with it.
pub type Record { pub readonly entries: List<Entry> = [] }
  claim every step in 1..@entries.size { @entries[step - 1].at <= @entries[step].at }

pub Record is Json

pub fn Record.new() -> Record { Record {} }

pub fn Record.acts(self) -> List<Act> {
  claim result.size == @entries.size and every step, act in result { act == @entries[step].act }

  @entries.map(entry => entry.act)
}

// If the device's clock has been put back, the entry gets the time of the one before it.
pub fn Record.add(edit self, act: Act, now: Moment) {
  claim @acts() == old @acts() + [act]

  at = if @entries.last() is some(last) and last.at > now { last.at } else { now }
  @entries.push(Entry { at, act })
}

// The slips that a trainer makes: the wrong hand, two taps out of order, or a stray tap.
pub type Correction = other_hand | earlier | remove

pub fn Record.can_correct(self, step: Size, correction: Correction) -> Bool {
  entry = @entries.get(step) else return false
  match correction {
    :other_hand => entry.act.mirrored() != entry.act
    :earlier => step > 0 and not (entry.act == :next_unit and @entries[step - 1].act == :next_unit)
    :remove => true
  }
}

pub fn Record.correct(edit self, step: Size, correction: Correction) {
  // A correction does what it says to its own step, and loses or reorders no other.
  spec before = old @entries
  spec is_stuck = step == 0
    or (step < before.size
      and before[step].act == :next_unit
      and before[step - 1].act == :next_unit)
  claim if step >= before.size or (correction == :earlier and is_stuck) {
    @entries == before
  } else if correction == :remove {
    @entries == before[..step] + before[step + 1..]
  } else {
    @entries.size == before.size and every other, entry in @entries {
      match correction {
        :other_hand if other == step =>
          entry.act == before[step].act.mirrored() and entry.at == before[step].at
        :earlier if other == step - 1 =>
          entry.act == before[step].act and entry.at == before[step - 1].at
        :earlier if other == step => entry == before[step - 1]
        else => entry == before[other]
      }
    }
  }

  // Whatever the correction is, every other step is still there with its own time.
  claim every other, entry in before { other == step or @entries.has(entry) }

  // No move puts off the start of an observation, or makes it longer.
  claim if correction == :earlier and before.size > 0 {
    @entries[0].at == before[0].at and @entries[before.size - 1].at <= before[before.size - 1].at
  }

  if not @can_correct(step, correction) { return }
  match correction {
    :other_hand => @entries[step].act = @entries[step].act.mirrored()
    // The step may have been tapped long afterward, so it takes the time of the one that it passes.
    :earlier => {
      @entries[step].at = @entries[step - 1].at
      @entries.swap(step - 1, step)
    }
    :remove => _ = @entries.remove(step)
  }
}

// Whether a report has anything to say of units.
pub fn Record.has_units(self) -> Bool { @entries.any(entry => entry.act == :next_unit) }

// The time from the first step to this one.
pub fn Record.elapsed(self, step: Size) -> Duration {
  require step < @entries.size

  @entries[step].at - @entries[0].at
}

pub fn Record.length(self) -> Duration {
  if @entries.is_empty() { 0s } else { @elapsed(@entries.size - 1) }
}

// An observation keeps its own copy of the rules, so that editing them doesn't rewrite old reports.
pub data Observation {
  created: Moment,
  rules: SiteRules,
  record: Record = Record(),
  assembler: Text = "",
  station: Text = "",
  notes: Text = "",
  is_finished: Bool = false,
}

pub Observation is Json

pub fn Observation.started(self) -> Moment { @record.entries.first()?.at else @created }

pub fn Observation.findings(self) -> Findings {
  claim result.rules == @rules and result.acts == @record.acts()

  Findings(@rules, @record.acts())
}
