// The changes to an observation that Undo can take back. Typing a serial isn't one of them.
import extra/undo
import ./acts { Act }
import ./observation { Correction, Observation, Part, Record, Renumbering }
import ./site_rules { SiteRules }

// All that an observation's findings rest on. `renumbering` is from the change that made this
// version. Without that, two "Next unit" steps can't be told apart.
data Version { rules: SiteRules, record: Record, renumbering: Renumbering }

pub type Edits { history: undo.History<Version>, last_renumbering: Renumbering = :unmoved }

pub fn Edits.new() -> Edits { Edits { history: undo.History<Version>.new(max_steps: 100) } }

pub fn Edits.can_undo(self) -> Bool { @history.can_undo() }

pub fn Edits.can_redo(self) -> Bool { @history.can_redo() }

// Undo takes these back as one.
pub fn Edits.add(edit self, edit observation: Observation, acts: [Act], now: Moment) {
  first = observation.record.serials.size
  @change(edit observation, :added(first), it => for act in acts { it.record.add(act, now) })
}

// Undo takes these back as one too.
pub fn Edits.put_in(
  edit self,
  edit observation: Observation,
  step: Size,
  acts: [Act],
  keeper: Part,
) {
  first = observation.record.first_new_unit(step, keeper)
  @change(edit observation, :added(first), it => it.record.put_in(step, acts, keeper))
}

pub fn Edits.correct(edit self, edit observation: Observation, step: Size, correction: Correction) {
  joined = observation.record.joined_by(step, correction)
  renumbering: Renumbering = if joined is some(later) { :joined(later) } else { :unmoved }
  @change(edit observation, renumbering, it => it.record.correct(step, correction))
}

pub fn Edits.use_rules(edit self, edit observation: Observation, rules: SiteRules) {
  @change(edit observation, :unmoved, it => it.rules = copy rules)
}

pub fn Edits.undo(edit self, edit observation: Observation) {
  var version = @version_of(observation)
  if not @history.undo(edit version) { return }
  observation.record.undo_to(version.record, @last_renumbering)
  (observation.rules, @last_renumbering) = (version.rules, version.renumbering)
}

pub fn Edits.redo(edit self, edit observation: Observation) {
  var version = @version_of(observation)
  if not @history.redo(edit version) { return }
  observation.record.redo_to(version.record, version.renumbering)
  (observation.rules, @last_renumbering) = (version.rules, version.renumbering)
}

fn Edits.change(
  edit self,
  edit observation: Observation,
  renumbering: Renumbering,
  make_change: fn(edit Observation),
) {
  before = @version_of(observation)
  make_change(edit observation)
  if observation.rules == before.rules and observation.record == before.record { return }
  @history.record(before)
  @last_renumbering = renumbering
}

fn Edits.version_of(self, observation: Observation) -> Version {
  Version { rules: observation.rules, record: observation.record, renumbering: @last_renumbering }
}
