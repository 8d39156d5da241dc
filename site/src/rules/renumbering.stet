// Keeps each serial on its unit through Undo and Redo. Those bring back another version's steps,
// but not its serials, since typing is no step for Undo.
part of observation

// What a change did to the units.
pub type Renumbering =
  | unmoved              // It neither added a unit nor took one away.
  | joined(later: Size)  // This unit was joined to the one before it.
  | added(first: Size)   // Any new units are from here on, and any that were there moved up.

// Goes back to the record as it was before a change, but for what has been typed since.
pub fn Record.undo_to(edit self, take earlier: Record, renumbering: Renumbering) {
  require match renumbering {
    :unmoved => earlier.serials.size == @serials.size
    :joined(later) => 0 < later < earlier.serials.size and earlier.serials.size == @serials.size + 1
    :added(first) => first <= earlier.serials.size <= @serials.size
  }

  spec was = old earlier.serials
  spec now = old @serials
  claim @entries == old earlier.entries
  claim every unit, serial in @serials {
    match renumbering {
      :unmoved => serial == now[unit]
      :joined(later) if unit == gives_way(was, later) => serial == was[unit]
      :joined(later) => serial == now[if unit < later { unit } else { unit - 1 }]
      :added(first) => serial == now[if unit < first { unit } else { unit + now.size - was.size }]
    }
  }

  var typed = @serials
  match renumbering {
    :unmoved => {}
    :joined(later) => {
      unit = gives_way(earlier.serials, later)
      typed.insert(unit, earlier.serials[unit])
    }
    :added(first) => typed.remove_range(first, first + typed.size - earlier.serials.size)
  }

  self = earlier
  @serials = typed
}

// Makes a change again. Two units are joined by their serials as they are now, and a unit that's
// begun again gets back the serial that it had.
pub fn Record.redo_to(edit self, take next: Record, renumbering: Renumbering) {
  require match renumbering {
    :unmoved => next.serials.size == @serials.size
    :joined(later) => 0 < later < @serials.size and next.serials.size == @serials.size - 1
    :added(first) => first <= @serials.size <= next.serials.size
  }

  spec was = old next.serials
  spec now = old @serials
  spec count = was.size - now.size
  claim @entries == old next.entries
  claim match renumbering {
    :unmoved => @serials == now
    :joined(later) => are_joined(now, later, @serials)
    :added(first) => @serials == now[..first] + was[first..first + count] + now[first..]
  }

  var typed = @serials
  match renumbering {
    :unmoved => {}
    :joined(later) => serials.join(edit typed, later)
    :added(first) => {
      begun_again = next.serials[first..first + next.serials.size - typed.size]
      typed = typed[..first] + begun_again + typed[first..]
    }
  }

  self = next
  @serials = typed
}
