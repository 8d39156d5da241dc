// One sitting in which a trainer watches an assembler, as it's saved.
import json { Json }
import ./acts { Act, unit_after }
import ./findings { Findings }
import ./serials { are_joined, are_put_in, gives_way }
import ./site_rules { SiteRules }

must only panic explicitly

part corrections
part renumbering
part proofs/observation

pub data Entry { at: Moment, act: Act }

// The order of the entries is what counts, and the times only ever agree with it.
pub type Record { pub readonly entries: List<Entry> = [], pub readonly serials: List<Text> = [""] }
  claim every step in 1..@entries.size { @entries[step - 1].at <= @entries[step].at }

  // Each unit has a serial, which is blank until one is typed.
  claim @serials.size == 1 + @entries.count(entry => entry.act == :next_unit)

pub Record is Json

pub fn Record.new() -> Record { Record {} }

pub fn Record.acts(self) -> List<Act> {
  claim result.size == @entries.size and every step, act in result { act == @entries[step].act }

  @entries.map(entry => entry.act)
}

// If the device's clock has been put back, the entry gets the time of the one before it.
pub fn Record.add(edit self, act: Act, now: Moment) {
  claim @acts() == old @acts() + [act]
  claim @serials == if act == :next_unit { old @serials + [""] } else { old @serials }

  at = if @entries.last() is some(last) and last.at > now { last.at } else { now }
  @entries.push(Entry { at, act })
  if act == :next_unit { @serials.push("") }
}

pub fn Record.set_serial(edit self, unit: Size, serial: Str) {
  require unit < @serials.size
  claim @entries == old @entries
  claim every other, it in @serials {
    it == if other == unit { serial } else { old @serials[other] }
  }

  @serials[unit] = serial
}

// Whether a report has anything to say of units.
pub fn Record.has_units(self) -> Bool { @serials.size > 1 or not serials.is_blank(@serials[0]) }

// The time from the first step to this one.
pub fn Record.elapsed(self, step: Size) -> Duration {
  require step < @entries.size

  @entries[step].at - @entries[0].at
}

pub fn Record.length(self) -> Duration {
  if @entries.is_empty() { 0s } else { @elapsed(@entries.size - 1) }
}

// An observation keeps its own copy of the rules, so that editing them doesn't rewrite old reports.
pub data Observation {
  created: Moment,
  rules: SiteRules,
  record: Record = Record(),
  assembler: Text = "",
  station: Text = "",
  lot: Text = "",
  notes: Text = "",
  is_finished: Bool = false,
}

pub Observation is Json

pub fn Observation.started(self) -> Moment { @record.entries.first()?.at else @created }

pub fn Observation.findings(self) -> Findings {
  claim result.rules == @rules and result.acts == @record.acts()

  Findings(@rules, @record.acts())
}
