// Keeps each serial on its unit through Undo and Redo. Those bring back another version's steps,
// but not its serials, since typing is no step for Undo.
part of observation

// What a change did to the numbers of the units that were there already.
pub type Renumbering =
  | unmoved
  | joined(later: Size)  // This unit was joined to the one before it.
  | put_in(first: Size)  // Any new units were put in from here on, and the later ones moved up.

// Goes back to the record as it was before a change, but for what has been typed since.
pub fn Record.undo_to(edit self, take earlier: Record, renumbering: Renumbering) {
  require match renumbering {
    :unmoved => true
    :joined(later) => 0 < later < earlier.serials.size and earlier.serials.size == @serials.size + 1
    :put_in(first) => first <= earlier.serials.size <= @serials.size
  }

  spec was = old earlier.serials
  spec now = old @serials
  claim @entries == old earlier.entries
  claim every unit, serial in @serials {
    match renumbering {
      :unmoved => serial == if unit < now.size { now[unit] } else { was[unit] }
      :joined(later) if unit == gives_way(was, later) => serial == was[unit]
      :joined(later) => serial == now[if unit < later { unit } else { unit - 1 }]
      :put_in(first) => serial == now[if unit < first { unit } else { unit + now.size - was.size }]
    }
  }

  var typed = @serials
  match renumbering {
    :unmoved => {}
    :joined(later) => {
      unit = gives_way(earlier.serials, later)
      typed.insert(unit, earlier.serials[unit])
    }
    :put_in(first) => typed.remove_range(first, first + typed.size - earlier.serials.size)
  }

  self = earlier
  @keep_serials(typed)
}

// Makes a change again. Two units are joined by their serials as they are now, and a unit that's
// begun again gets back the serial that it had.
pub fn Record.redo_to(edit self, take next: Record, renumbering: Renumbering) {
  require match renumbering {
    :unmoved => true
    :joined(later) => 0 < later < @serials.size and next.serials.size == @serials.size - 1
    :put_in(first) => first <= @serials.size <= next.serials.size
  }

  spec was = old next.serials
  spec now = old @serials
  spec added = was.size - now.size
  claim @entries == old next.entries
  claim match renumbering {
    :unmoved => every unit, serial in @serials {
      serial == if unit < now.size { now[unit] } else { was[unit] }
    }
    :joined(later) => are_joined(now, later, @serials)
    :put_in(first) => @serials == now[..first] + was[first..first + added] + now[first..]
  }

  var typed = @serials
  match renumbering {
    :unmoved => {}
    :joined(later) => serials.join(edit typed, later)
    :put_in(first) => {
      begun_again = next.serials[first..first + next.serials.size - typed.size]
      typed = typed[..first] + begun_again + typed[first..]
    }
  }

  self = next
  @keep_serials(typed)
}

fn Record.keep_serials(edit self, typed: [Text]) {
  claim @entries == old @entries and @serials.size == old @serials.size
  claim every unit, serial in @serials {
    serial == if unit < typed.size { typed[unit] } else { old @serials[unit] }
  }

  for unit in 0..min(@serials.size, typed.size) { @serials[unit] = typed[unit] }
}
