// Typing a unit's serial, and keeping it on that unit.
import test_tabs { css, open_tab }
import ./helpers {
  correct, in_report, left, logged, serials_in_report, unit_column, unit_on_pad, units,
}

with test_tabs

test "the pad's serial is the current unit's, and typing it is no step for Undo" {
  tab = open_tab("/")
  tab.type("Serial", "A")
  expect tab.is_disabled("Undo")
  tab.press_in("Serial", "n")
  expect logged(tab).is_empty()
  tab.type("Serial", "A")
  tab.click("Next unit")
  expect tab.value("Serial") == "" and logged(tab) == ["Unit 2 began"]
  tab.type("Serial", "B")
  tab.click("Undo")
  expect tab.value("Serial") == "A"
  tab.click("Redo")
  tab.reload()
  expect tab.value("Serial") == "B"
}

test "each serial stays with its unit through Undo, Redo and corrections" {
  tab = open_tab("/")
  tab.type("Serial", "A")
  left(tab, ["Device", "Next unit"])
  tab.type("Serial", "B")
  left(tab, ["Cart", "Device", "Next unit", "Clean left glove", "Device"])
  tab.type("Serial", "C")
  at_first = units(tab)
  expect at_first == ["A: Not reached", "B: Hold", "C: Not reached"]

  tab.click("Undo")
  expect logged(tab).size == 6 and unit_on_pad(tab) == ["Unit 3"] and tab.value("Serial") == "C"
  for _ in 0..2 { tab.click("Undo") }
  expect unit_on_pad(tab) == ["Unit 2", "Hold"] and tab.value("Serial") == "B"
  for _ in 0..3 { tab.click("Redo") }
  expect logged(tab).size == 7 and units(tab) == at_first

  correct(tab, 2, "Remove this step")
  expect units(tab) == ["A: Hold", "C: Not reached"]
  tab.click("Undo")
  expect units(tab) == at_first

  correct(tab, 5, "It came one step earlier")
  expect units(tab) == ["A: Not reached", "B: No product touched", "C: Hold"]
  correct(tab, 4, "It came one step earlier")
  tab.click("Correct step 3")
  expect tab.texts(css("[role=menuitem]")) == ["Add a step before this", "Remove this step"]
}

test "a report with no new unit speaks of units only while it has a serial" {
  tab = open_tab("/")
  left(tab, ["Cart", "Clean left glove", "Device"])
  tab.click("Finish and see the report")
  expect not tab.screen().lower_ascii().contains("unit")
  tab.click("Reopen on the pad")
  tab.type("Serial", "SN-1")
  tab.click("Finish and see the report")
  expect tab.texts(css(".holds")) == ["No unit needs holding."]
  expect serials_in_report(tab) == ["SN-1"] and unit_column(tab, "Status") == ["Not reached"]

  // The field stays while she's in it.
  tab.type("Serial of unit 1", "")
  expect tab.is_focused("Serial of unit 1")
  tab.click("Coaching notes")
  expect not tab.screen().lower_ascii().contains("unit")
}

test "a serial can be typed before any step, and its report opens" {
  tab = open_tab("/")
  tab.type("Serial", "SN-1")
  expect units(tab) == ["SN-1: No product touched"]
}

test "Undo keeps a serial that was typed in the report" {
  tab = open_tab("/")
  left(tab, ["Device", "Next unit", "Device"])
  in_report(tab, () => {
    tab.type("Serial of unit 1", "A")
    tab.press_in("Serial of unit 1", "enter")
  })

  for _ in 0..2 { tab.click("Undo") }
  expect tab.value("Serial") == "A"
}

test "one tab types serials in the report while another records and joins units" {
  tab = open_tab("/")
  left(tab, ["Device", "Next unit"])
  other = open_tab("/?screen=reports")
  other.click("Unnamed assembler")
  other.type("Serial of unit 2", "B")
  expect tab.value("Serial") == "B"
  tab.click("Next unit")
  other.type("Serial of unit 3", "C")
  correct(tab, 2, "Remove this step")
  expect serials_in_report(other) == ["B", "C"]
  tab.click("Undo")
  expect serials_in_report(other) == ["", "B", "C"]
}

test "the pad says so while its serial is an earlier unit's" {
  tab = open_tab("/")
  tab.type("Serial", "SN-8")
  tab.click("Next unit")
  expect not tab.is_visible("Repeated serial")
  tab.type("Serial", "sn-8 ")
  expect tab.is_visible("Repeated serial")
  tab.type("Serial", "sn-80")
  expect not tab.is_visible("Repeated serial")
}
