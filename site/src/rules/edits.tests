fn begin() -> (Edits, Observation) {
  (Edits(), Observation { created: Clock.now(), rules: SiteRules() })
}

// These units have no steps of their own, and all began at once, so only their order tells them
// apart.
fn with_units(serials: [Str]) -> (Edits, Observation) {
  var (edits, it) = begin()
  for unit, serial in serials {
    if unit > 0 { edits.add(edit it, [:next_unit], it.created) }
    it.record.set_serial(unit, serial)
  }

  (edits, it)
}

test "two units are joined under the earlier serial, or the later if that's blank" {
  (earlier, later, joined) =
    each(("B", "C", "B"), ("", "C", "C"), (" \u{200b}", "C", "C"), ("B", "", "B"), ("", "", ""))
  var (edits, it) = with_units(["A", earlier, later, "D"])
  edits.correct(edit it, 1, :remove)
  expect it.record.serials == ["A", joined, "D"]
  edits.undo(edit it)
  expect it.record.serials == ["A", earlier, later, "D"]
  edits.redo(edit it)
  expect it.record.serials == ["A", joined, "D"]
}

test "what's typed on a joined unit stays with the serial that it replaced" {
  (earlier, typed, parted) =
    each(("A", "A2", ["A2", "B"]), ("", "B2", ["", "B2"]), ("A", "", ["", "B"]))
  var (edits, it) = with_units([earlier, "B"])
  edits.correct(edit it, 0, :remove)
  it.record.set_serial(0, typed)
  edits.undo(edit it)
  expect it.record.serials == [parted[0], parted[1]]
}

test "Redo joins two units by their serials as they are then" {
  var (edits, it) = with_units(["", ""])
  edits.correct(edit it, 0, :remove)
  edits.add(edit it, [:join], it.created)
  for _ in 0..2 { edits.undo(edit it) }
  it.record.set_serial(1, "B")
  for _ in 0..2 { edits.redo(edit it) }
  expect it.record.serials == ["B"]
}

test "a serial doesn't pass to the unit before an undone one, or to a new one in its place" {
  var (edits, it) = with_units(["", "B"])
  edits.undo(edit it)
  expect it.record.serials == [""]
  edits.add(edit it, [:next_unit], it.created)
  expect it.record.serials == ["", ""]
}

test "Undo takes a unit that was put in away with its serial, and Redo brings both back" {
  var (edits, it) = with_units(["", "C", "D"])
  edits.put_in(edit it, 0, [:next_unit], :earlier)
  it.record.set_serial(1, "B")
  it.record.set_serial(2, "C2")
  edits.undo(edit it)
  expect it.record.serials == ["", "C2", "D"]
  it.record.set_serial(2, "D2")
  edits.redo(edit it)
  expect it.record.serials == ["", "B", "C2", "D2"]
}

type Deed =
  | touch
  | next_unit
  | put_in(u8, is_unit: Bool, keeper: Part)
  | type_on(u8)
  | erase(u8)
  | correct(u8, Correction)
  | undo
  | redo

// In this model, each unit is the list of the devices that were joined to make it, and a device is
// named by the deed that began it.
data Devices { versions: List<List<List<Int>>> = [[[-1]]], at: Size = 0 }

fn Devices.change(edit self, take units: List<List<Int>>) {
  @versions.truncate(@at + 1)
  @versions.push(units)
  @at += 1
}

type Deeds = List<Deed> where it.size <= 80

test "no change, Undo or Redo puts a serial on a unit that it wasn't typed for" (deeds: Deeds) {
  var (edits, it) = begin()
  var model = Devices {}, typed_for = Map<Text, List<Int>>()
  for now, deed in [Deed.next_unit, Deed.next_unit] + deeds {
    var units = copy model.versions[model.at]
    before = copy it.record
    match deed {
      :touch => {
        edits.add(edit it, [:touch(:left, :device)], it.created)
        model.change(units)
      }
      :next_unit => {
        edits.add(edit it, [:next_unit], it.created)
        units.push([now])
        model.change(units)
      }
      :put_in(_, _, _) if before.entries.is_empty() => {}
      :put_in(n, is_unit, keeper) => {
        step = n % before.entries.size
        edits.put_in(edit it, step, [if is_unit { :next_unit } else { :join }], keeper)
        split = before.acts()[..step].count(act => act == :next_unit)
        if is_unit {
          units.insert(if keeper == :earlier { split + 1 } else { split }, [now])
        }

        model.change(units)
      }
      :type_on(n) => {
        it.record.set_serial(n % units.size, "SN {now}")
        typed_for["SN {now}"] = units[n % units.size]
      }
      :erase(n) => it.record.set_serial(n % units.size, "")
      :correct(n, how) => {
        step = n % (before.entries.size + 1)
        edits.correct(edit it, step, how)
        if it.record.serials.size < units.size {
          earlier = before.acts()[..step].count(act => act == :next_unit)
          later = units.remove(earlier + 1)
          units[earlier].append(later)
        }

        if it.record != before { model.change(units) }
      }
      :undo => {
        edits.undo(edit it)
        if model.at > 0 { model.at -= 1 }
      }
      :redo => {
        edits.redo(edit it)
        if model.at + 1 < model.versions.size { model.at += 1 }
      }
    }

    after = model.versions[model.at]
    expect it.record.serials.size == after.size
    for unit, serial in it.record.serials {
      expect serial == "" or typed_for[serial].any(device => after[unit].has(device))
      expect serial == "" or it.record.serials.count(other => other == serial) == 1
    }

    // Undo and Redo cancel out, so neither loses anything that was typed.
    if edits.can_undo() and it.record.serials.all(serial => serial != "") {
      var (tried, same) = (copy edits, copy it)
      tried.undo(edit same)
      tried.redo(edit same)
      expect same == it
    }
  }
}
