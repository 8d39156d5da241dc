// The Reports screen, which lists, finds and deletes reports.
import test_tabs { BrowserTab, becomes_true, css, in_row, open_tab, role, wait }
import ./helpers { figures, left, logged, report_of, right }

with test_tabs

test "the example's report has the figures that were worked out by hand" {
  tab = open_tab("/")
  tab.click("See an example report")
  expect figures(tab) == ["5", "3", "2"]
  expect tab.texts(css(".concern[data-load=clean] .node"))
    == ["Computer", "Right glove", "Logbook", "Left glove", "Pouch"]
  expect tab.texts(css(".jobs li"))
    == ["Wipe down Driver and Logbook.", "Review the product that was reached: Device and Pouch."]

  tab.click("Observe")
  expect logged(tab).is_empty()
  tab.click("See an example report")
  tab.click("Reports")
  expect tab.texts(css(".row-link")) == ["Example: Dana R."]
}

test "the reports are listed newest first, each with its own figures" {
  tab = open_tab("/")
  tab.type("Assembler", "Ann")
  tab.type("Station", "Line 1")
  left(tab, ["Cart", "Device", "Cart", "Device", "Face"])
  tab.click("Change left glove")
  tab.click("Finish and see the report")
  wait(10m)
  tab.click("Observe")
  right(tab, ["Device"])
  tab.click("Reports")

  expect tab.is_visible("They live only in this browser, and are never sent anywhere.")
  expect tab.texts(css(".row-link")) == ["Unnamed assembler", "Ann"]
  expect tab.texts(css("tbody tr:has(.badge) td"))[3..7] == ["1", "0", "0", "–"]
  expect tab.texts(css("tbody tr:not(:has(.badge)) td"))[3..7] == ["6", "3", "2", "33%"]
  tab.click("Ann")
  expect tab.has_text(css("hgroup"), "Line 1")
}

test "a report is deleted only after a yes, and takes its Undo with it" {
  tab = open_tab("/")
  left(tab, ["Face", "Device"])
  tab.click("Reports")
  tab.click("Delete Unnamed assembler")
  tab.click("Cancel")
  expect tab.count(css(".row-link")) == 1
  tab.click("Delete Unnamed assembler")
  tab.click(role(:button, "Delete"))
  expect tab.is_visible("There are no reports yet. Each observation that you make is listed here.")
  tab.click("Observe")
  expect logged(tab).is_empty() and tab.is_disabled("Undo")
}

fn observe(tab: BrowserTab, assembler: Str, steps: Size) {
  tab.click("Observe")
  tab.type("Assembler", assembler)
  left(tab, List.filled(steps, "Device"))
  tab.click("Finish and see the report")
  wait(1m)
}

test "deleting one of an assembler's reports leaves her others, with their steps and notes" {
  tab = open_tab("/")
  for steps in 1..=3 {
    observe(tab, "Ann", steps)
    tab.type("Coaching notes", "Note {steps}")
  }

  tab.click("Reports")
  tab.click(in_row("2", "Delete Ann"))
  expect tab.has_text(role(:dialog), "Ann, Mar 1, 2027, 9:01")
  tab.click(role(:button, "Delete"))
  tab.reload()
  expect tab.texts(css("tbody td:nth-child(4)")) == ["3", "1"]
  for (steps, heading) in [(3, "3 steps in"), (1, "1 step in")] {
    tab.click(in_row("{steps}", "Ann"))
    expect tab.has_text(css("hgroup"), heading) and tab.value("Coaching notes") == "Note {steps}"
    tab.back()
  }
}

test "no report makes way for a newer one" {
  set_time_limit(120s)
  tab = open_tab("/")
  names = List.filled_by(25, index => "Assembler {index + 1}")
  for index, name in names {
    observe(tab, name, if index == 0 { 2 } else { 1 })
  }

  tab.click("Reports")
  tab.reload()
  expect tab.texts(css(".row-link")) == names.reversed()
  tab.click("Assembler 1")
  tab.click("Reopen on the pad")
  expect logged(tab) == ["Left glove → Device", "Left glove → Device"]
}

test "Reports finds a report by its lot" {
  tab = report_of([:next_unit])
  tab.type("Lot", "L-2291")
  tab.click("Observe")
  tab.type("Lot", "L-3000")
  tab.click("Reports")
  tab.reload()
  expect tab.count(css(".row-link")) == 2
  tab.type(css("input[type=search]"), "2291")
  expect becomes_true(2s, () => tab.count(css(".row-link")) == 1)
  expect tab.texts(css("td .lot")) == ["Lot L-2291"]
  tab.click("Unnamed assembler")
  expect tab.has_text(css("hgroup"), "Lot L-2291 · ")
}
