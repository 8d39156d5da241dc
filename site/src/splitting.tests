// Putting a "Next unit" into a unit that has a serial.
import test_tabs { BrowserTab, css, open_tab, role }
import ./helpers {
  add_before, correct, figures, in_report, left, logged, pad_with, serials_in_report, unit_on_pad,
  units,
}

with test_tabs

// The question that's being asked, and then its answers.
fn question(tab: BrowserTab) -> List<Text> { tab.texts(css("dialog :is(h2, button)")) }

fn answer(tab: BrowserTab, unit: Int) { tab.click(role(:button, "Unit {unit}")) }

// The second device has the serial SN-2, and its "Next unit" is being put in.
fn asking_pad() -> BrowserTab {
  tab = open_tab("/")
  left(tab, ["Device", "Cart", "Device"])
  tab.type("Serial", "SN-2")
  add_before(tab, 2)
  if each(false, true) { tab.click("Next unit") } else { tab.press("n") }
  expect question(tab) == ["Which unit is SN-2?", "Unit 1", "Unit 2", "Cancel"]
  tab
}

test "the serial goes to the later part if she says so, and stays there through Undo and Redo" {
  tab = asking_pad()
  answer(tab, 2)
  expect tab.value("Serial") == "SN-2" and not tab.is_focused("Serial")
  tab.type("Serial", "SN-9")
  tab.click("Undo")
  expect unit_on_pad(tab) == ["Unit 1", "Hold"] and tab.value("Serial") == "SN-9"
  tab.click("Redo")
  expect question(tab).is_empty() and units(tab) == [": Not reached", "SN-9: Hold"]
  tab.click("Finish and see the report")
  expect tab.texts(css(".holds")) == ["Hold 1 of 2 units: 2."]
}

test "the serial stays on the earlier part if she says so" {
  tab = asking_pad()
  answer(tab, 1)
  expect units(tab) == ["SN-2: Not reached", ": Hold"]
}

test "Cancel, Escape or a stray Enter adds nothing, and the pad keeps waiting" {
  tab = asking_pad()
  way = each("Cancel", "escape", "enter")
  if way == "Cancel" { tab.click(css("dialog button", text: way)) } else { tab.press(way) }

  expect question(tab).is_empty() and logged(tab).size == 3 and tab.is_visible("Adding before")
  tab.click("Next unit")
  answer(tab, 2)
  expect logged(tab)[1] == "Unit 2 began" and not tab.is_visible("Adding before")
}

test "a Next unit that was tapped too early is put right without losing a serial" {
  tab = open_tab("/")
  tab.type("Serial", "SN-1")
  left(tab, ["Device", "Next unit"])
  tab.type("Serial", "SN-2")
  left(tab, ["Pouch", "Cart", "Device"])
  at_first = logged(tab)
  add_before(tab, 4)
  tab.click("Next unit")
  expect question(tab) == ["Which unit is SN-2?", "Unit 2", "Unit 3", "Cancel"]
  answer(tab, 3)
  correct(tab, 2, "Remove this step")
  expect units(tab) == ["SN-1: Not reached", "SN-2: Hold"]
  for _ in 0..2 { tab.click("Undo") }
  expect logged(tab) == at_first and units(tab) == ["SN-1: Not reached", "SN-2: Hold"]
}

test "nothing is asked of a unit that has no serial" {
  tab = open_tab("/")
  if each(false, true) { tab.type("Serial", " ") }
  left(tab, ["Cart"])
  for key in ["n", "b"] { tab.press(key) }
  add_before(tab, 1)
  tab.click("Next unit")
  expect question(tab).is_empty() and unit_on_pad(tab) == ["Unit 3"]
}

test "Redo never asks, so a serial that's typed after the Undo goes to the earlier part" {
  tab = open_tab("/")
  left(tab, ["Device", "Cart", "Device"])
  add_before(tab, 2)
  for target in ["Next unit", "Undo"] { tab.click(target) }
  tab.type("Serial", "SN-2")
  tab.press("enter")
  tab.click("Redo")
  expect question(tab).is_empty() and units(tab) == ["SN-2: Not reached", ": Hold"]
  tab.click("Finish and see the report")
  expect tab.texts(css(".holds")) == ["Hold 1 of 2 units: 2."]
}

test "a question that's canceled doesn't come back for another step, or for a unit at the end" {
  tab = open_tab("/")
  left(tab, ["Cart", "Device"])
  tab.type("Serial", "SN-2")
  add_before(tab, 2)
  for target in ["Next unit", css("dialog button", text: "Cancel"), "Clean left glove"] {
    tab.click(target)
  }

  expect question(tab).is_empty() and not tab.is_visible("Adding before")
  expect logged(tab)[1] == "Left glove cleaned" and figures(tab) == ["1", "1", "0"]
  tab.click("Next unit")
  expect question(tab).is_empty() and logged(tab)[3..] == ["Unit 2 began"]
  expect tab.is_focused("Serial")
  expect units(tab) == ["SN-2: Not reached", ": No product touched"]
}

test "asking the question ends a wipe and its refusal, as recording a step does" {
  tab = pad_with([:join])
  tab.type("Serial", "SN-2")
  add_before(tab, 1)
  for target in ["Wipe or replace", "Cart", "Next unit", css("dialog button", text: "Cancel")] {
    tab.click(target)
  }

  expect tab.texts(css(".prompt")) == ["Tap a hand, and then the thing that it touches."]
}

test "the question follows another tab's typing, and goes when that tab changes the steps" {
  (tab, other) = (asking_pad(), open_tab("/"))
  other.type("Serial", "SN-3")
  expect question(tab)[0] == "Which unit is SN-3?"
  for target in ["Finish and see the report", "Observe", "Gloves touch"] { other.click(target) }
  other.type("Serial", "SN-4")
  expect question(tab).is_empty() and not tab.is_visible("Adding before") and logged(tab).size == 1
  add_before(tab, 1)
  expect question(tab).is_empty()
}

// Types over any of the serials that are given, and then reads them all.
fn serials(tab: BrowserTab, typed: [(Int, Str)] = []) -> List<Text> {
  in_report(tab, () => {
    for (unit, serial) in typed { tab.type("Serial of unit {unit}", serial) }
    serials_in_report(tab)
  })
}

test "wherever a unit is split, its serial is on the part that she means and on no other" {
  set_time_limit(120s)
  tab = pad_with([:join, :join, :next_unit, :next_unit, :join])
  at_first = serials(tab, typed: [(1, "A"), (2, "B"), (3, "C")])
  (step, unit) = each((1, 1), (2, 1), (3, 1), (4, 2), (5, 3))
  (meant, other) = each((unit, unit + 1), (unit + 1, unit))
  add_before(tab, step)
  tab.click("Next unit")
  if not question(tab).is_empty() { answer(tab, meant) }
  var split = copy at_first
  split.insert(other - 1, "")
  expect serials(tab) == split

  retyped = serials(tab, typed: [(meant, "Meant"), (other, "Other")])
  var whole = copy at_first
  whole[unit - 1] = "Meant"
  for _ in 0..2 {
    tab.click("Undo")
    expect serials(tab) == whole
    tab.click("Redo")
    expect serials(tab) == retyped
  }
}
