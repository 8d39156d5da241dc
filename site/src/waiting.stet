// The pad's wait to put a step in, which begins at "Add a step before this".
import ./rules/observation { Entry }
import ./rules/serials
import ./saved

data Wait {
  // The step that the next one goes before.
  step: Size,

  // What was on the pad when that step was chosen.
  pad_id: Text?,
  entries: List<Entry>?,

  // Whether the pad is asking which part of the unit keeps its serial.
  is_asking: Bool = false,
}

var wait: Wait? = none

// A unit that has a serial, and that a "Next unit" would split.
pub data Split { unit: Size, serial: Text }

pub live step = @wait?.step
pub live split_in_question: Split? = if @wait?.is_asking == true { split() } else { none }

// The unit in which the pad is waiting to put a step, if it has a serial.
pub fn split() -> Split? {
  (before, observation) = (try @step, try saved.on_pad)
  unit = observation.record.unit_split_at(before)
  serial = observation.record.serials[unit]
  if serials.is_blank(serial) { none } else { Split { unit, serial } }
}

pub fn begin(before: Size) {
  @wait = Wait { step: before, pad_id: saved.pad_id, entries: saved.on_pad?.record.entries }
}

pub fn set_asking(is_asking: Bool) {
  if edit @wait is some(wait) { wait.is_asking = is_asking }
}

pub fn stop() { @wait = none }

// Another tab may only have typed something, which leaves the pad waiting.
pub fn stop_if_steps_changed() {
  if @wait is some(wait)
      and (wait.pad_id != saved.pad_id or wait.entries != saved.on_pad?.record.entries) {
    stop()
  }
}
