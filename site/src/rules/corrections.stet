// Putting a record right: adding a step that was left out, and correcting one that was tapped.
part of observation

// One side of a unit that has been split.
pub type Part = earlier | later

// Puts steps in just before this one, at its time. A "Next unit" splits the unit that it falls in,
// and `keeper` is the part that keeps the serial.
pub fn Record.put_in(edit self, step: Size, added: [Act], keeper: Part) {
  require step < @entries.size

  // Every other step keeps its time and its order, so the start and the length stay too.
  spec before = old @entries
  claim @entries.size == before.size + added.size
  claim every other, entry in before {
    @entries[if other < step { other } else { other + added.size }] == entry
  }

  claim every index, act in added { @entries[step + index] == Entry { at: before[step].at, act } }
  claim @entries[0].at == before[0].at and @length() == old @length()

  // The part that was chosen has the serial, the other's is blank, and every other unit keeps its
  // own.
  spec split = before[..step].count(entry => entry.act == :next_unit)
  spec count = unit_after(added)
  claim @serials[if keeper == :earlier { split } else { split + count }] == old @serials[split]
  claim are_put_in(
    old @serials,
    if keeper == :earlier { split + 1 } else { split },
    count,
    @serials,
  )

  (at, first) = (@entries[step].at, @first_new_unit(step, keeper))
  @entries = @entries[..step] + added.map(act => Entry { at, act }) + @entries[step..]
  @serials = @serials[..first] + List<Text>.filled(unit_after(added), "") + @serials[first..]
}

// The unit that a "Next unit" would split, if it were put in before this step.
pub fn Record.unit_split_at(self, step: Size) -> Size {
  require step < @entries.size
  claim result == @entries[..step].count(entry => entry.act == :next_unit)

  unit_after(@acts()[..step])
}

// The part that keeps the serial counts as the unit that was there, and the other as new.
pub fn Record.first_new_unit(self, step: Size, keeper: Part) -> Size {
  require step < @entries.size

  match keeper {
    :earlier => @unit_split_at(step) + 1
    :later => @unit_split_at(step)
  }
}

// The slips that a trainer makes: the wrong hand, two taps out of order, or a stray tap.
pub type Correction = other_hand | earlier | remove

pub fn Record.can_correct(self, step: Size, correction: Correction) -> Bool {
  entry = @entries.get(step) else return false
  match correction {
    :other_hand => entry.act.mirrored() != entry.act
    :earlier => step > 0 and not (entry.act == :next_unit and @entries[step - 1].act == :next_unit)
    :remove => true
  }
}

// The unit that a correction would join to the one before it.
pub fn Record.joined_by(self, step: Size, correction: Correction) -> Size? {
  entry = try @entries.get(step)
  is_join = correction == :remove and entry.act == :next_unit
  if is_join { unit_after(@acts()[..=step]) } else { none }
}

pub fn Record.correct(edit self, step: Size, correction: Correction) {
  // A correction does what it says to its own step, and loses or reorders no other.
  spec before = old @entries
  spec is_stuck = step == 0
    or (step < before.size
      and before[step].act == :next_unit
      and before[step - 1].act == :next_unit)
  claim if step >= before.size or (correction == :earlier and is_stuck) {
    @entries == before
  } else if correction == :remove {
    @entries == before[..step] + before[step + 1..]
  } else {
    @entries.size == before.size and every other, entry in @entries {
      match correction {
        :other_hand if other == step =>
          entry.act == before[step].act.mirrored() and entry.at == before[step].at
        :earlier if other == step - 1 =>
          entry.act == before[step].act and entry.at == before[step - 1].at
        :earlier if other == step => entry == before[step - 1]
        else => entry == before[other]
      }
    }
  }

  // Whatever the correction is, every other step is still there with its own time.
  claim every other, entry in before { other == step or @entries.has(entry) }

  // No move puts off the start of an observation, or makes it longer.
  claim if correction == :earlier and before.size > 0 {
    @entries[0].at == before[0].at and @entries[before.size - 1].at <= before[before.size - 1].at
  }

  // No correction puts a serial on another unit, except by joining two.
  claim if correction == :remove and step < before.size and before[step].act == :next_unit {
    are_joined(old @serials, before[..=step].count(entry => entry.act == :next_unit), @serials)
  } else {
    @serials == old @serials
  }

  if not @can_correct(step, correction) { return }
  if @joined_by(step, correction) is some(later) { serials.join(edit @serials, later) }
  match correction {
    :other_hand => @entries[step].act = @entries[step].act.mirrored()
    // The step may have been tapped long afterward, so it takes the time of the one that it passes.
    :earlier => {
      @entries[step].at = @entries[step - 1].at
      @entries.swap(step - 1, step)
    }
    :remove => _ = @entries.remove(step)
  }
}
