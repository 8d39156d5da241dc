// The changes to an observation that Undo can take back. Typing a serial isn't one of them.
import extra/undo
import ./acts { Act }
import ./observation { Correction, Observation, Record }
import ./site_rules { SiteRules }

// All that an observation's findings rest on. `joined` is the unit that the change which made this
// version joined to the one before it. Without that, two "Next unit" steps can't be told apart.
data Version { rules: SiteRules, record: Record, joined: Size? }

pub type Edits { history: undo.History<Version>, last_joined: Size? = none }

pub fn Edits.new() -> Edits { Edits { history: undo.History<Version>.new(max_steps: 100) } }

pub fn Edits.can_undo(self) -> Bool { @history.can_undo() }

pub fn Edits.can_redo(self) -> Bool { @history.can_redo() }

// Undo takes these back as one.
pub fn Edits.add(edit self, edit observation: Observation, acts: [Act], now: Moment) {
  @change(edit observation, none, it => for act in acts { it.record.add(act, now) })
}

pub fn Edits.correct(edit self, edit observation: Observation, step: Size, correction: Correction) {
  joined = observation.record.joined_by(step, correction)
  @change(edit observation, joined, it => it.record.correct(step, correction))
}

pub fn Edits.use_rules(edit self, edit observation: Observation, rules: SiteRules) {
  @change(edit observation, none, it => it.rules = copy rules)
}

pub fn Edits.undo(edit self, edit observation: Observation) {
  var version = @version_of(observation)
  if not @history.undo(edit version) { return }
  observation.record.undo_to(version.record, @last_joined)
  (observation.rules, @last_joined) = (version.rules, version.joined)
}

pub fn Edits.redo(edit self, edit observation: Observation) {
  var version = @version_of(observation)
  if not @history.redo(edit version) { return }
  observation.record.redo_to(version.record, version.joined)
  (observation.rules, @last_joined) = (version.rules, version.joined)
}

fn Edits.change(
  edit self,
  edit observation: Observation,
  joined: Size?,
  make_change: fn(edit Observation),
) {
  before = @version_of(observation)
  make_change(edit observation)
  if observation.rules == before.rules and observation.record == before.record { return }
  @history.record(before)
  @last_joined = joined
}

fn Edits.version_of(self, observation: Observation) -> Version {
  Version { rules: observation.rules, record: observation.record, joined: @last_joined }
}
