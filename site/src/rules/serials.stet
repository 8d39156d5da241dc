// The serials that a trainer types, in a list with one for each unit.
import ./site_rules { name_key }

must only panic explicitly

pub fn is_blank(serial: Str) -> Bool { name_key(serial).is_empty() }

// When unit `later` is joined to the one before it, this is the one whose serial goes.
pub fn gives_way(serials: [Text], later: Size) -> Size {
  require 0 < later < serials.size

  if is_blank(serials[later - 1]) and not is_blank(serials[later]) { later - 1 } else { later }
}

// Whether `after` has unit `later` joined to the one before it, and every other serial on the unit
// that it was on.
pub spec fn are_joined(before: [Text], later: Int, after: [Text]) -> Bool {
  0 < later < before.size and after.size == before.size - 1 and every unit, serial in after {
    if unit < later - 1 {
      serial == before[unit]
    } else if unit >= later {
      serial == before[unit + 1]
    } else if not is_blank(before[unit]) {
      serial == before[unit]
    } else {
      serial == before[later] or (is_blank(serial) and is_blank(before[later]))
    }
  }
}

pub fn join(edit serials: List<Text>, later: Size) {
  require 0 < later < serials.size
  claim are_joined(old serials, later, serials)

  _ = serials.remove(gives_way(serials, later))
}

// Whether `after` has `count` new units from `first` on, with blank serials, and every other serial
// on the unit that it was on.
pub spec fn are_put_in(before: [Text], first: Int, count: Int, after: [Text]) -> Bool {
  0 <= first <= before.size
    and count >= 0
    and after.size == before.size + count
    and every unit, serial in after {
      if unit < first {
        serial == before[unit]
      } else if unit < first + count {
        serial == ""
      } else {
        serial == before[unit - count]
      }
    }
}

// For each unit, whether another's serial matches its own, as names do.
pub fn repeats(serials: [Text]) -> List<Bool> {
  claim result.size == serials.size and every unit, serial in serials {
    result[unit]
      == (not is_blank(serial) and any other in 0..serials.size {
        other != unit and name_key(serials[other]) == name_key(serial)
      })
  }

  keys = serials.map(serial => name_key(serial))
  List.filled_by(keys.size, unit => {
    key = keys[unit]
    not key.is_empty() and (keys[..unit].has(key) or keys[unit + 1..].has(key))
  })
}

expect repeats(["", "A 1", " ", "a  1", "A1", "\u{200b}"])
  == [false, true, false, true, false, false]
