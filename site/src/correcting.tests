import test_tabs { BrowserTab, css, open_tab, wait }
import ./helpers {
  add_before, contaminated, correct, download, figures, left, logged, logged_times, right,
}

with test_tabs

test "Undo takes back one tap, even one that recorded both gloves" {
  tab = open_tab("/")
  expect tab.is_disabled("Undo")
  left(tab, ["Cart"])
  tab.click("Clean both")
  expect figures(tab) == ["1", "1", "0"]
  tab.click("Undo")
  expect logged(tab) == ["Left glove → Cart"] and figures(tab) == ["0", "0", "0"]
  tab.click("Redo")
  expect logged(tab).size == 3 and tab.is_disabled("Redo")
}

test "correcting the hand works everything out again" {
  tab = open_tab("/")
  left(tab, ["Face", "Device"])
  expect figures(tab) == ["1", "0", "1"]
  correct(tab, 1, "It was the other hand")
  expect logged(tab) == ["Right glove → Face", "Left glove → Device"]
  expect figures(tab) == ["0", "0", "0"] and contaminated(tab).is_empty()
}

test "a cleaning that was tapped late can be moved to where it happened" {
  tab = open_tab("/")
  right(tab, ["Cart", "Device"])
  tab.click("Clean right glove")
  correct(tab, 3, "It came one step earlier")
  expect logged(tab) == ["Right glove → Cart", "Right glove cleaned", "Right glove → Device"]
  expect figures(tab) == ["1", "1", "0"]
}

// Three steps in 20 seconds, and a touch of Cart that's added to their report the next day.
fn pad_with_a_forgotten_step() -> BrowserTab {
  tab = open_tab("/")
  left(tab, ["Parts tray"])
  wait(10s)
  left(tab, ["Device"])
  wait(10s)
  right(tab, ["Tweezers"])
  tab.click("Finish and see the report")
  wait(24h)
  tab.click("Reopen on the pad")
  right(tab, ["Cart"])
  tab
}

test "a forgotten step that's moved up leaves the real times as they were" {
  tab = pad_with_a_forgotten_step()
  expect logged_times(tab) == ["+0:00", "+0:10", "+0:20", "+24:00:20"]
  correct(tab, 4, "It came one step earlier")
  expect logged(tab) == [
    "Left glove → Parts tray",
    "Left glove → Device",
    "Right glove → Cart",
    "Right glove → Tweezers",
  ]
  expect logged_times(tab) == ["+0:00", "+0:10", "+0:20", "+0:20"]

  tab.click("Finish and see the report")
  expect tab.has_text(css("hgroup"), "4 steps in 0:20") and figures(tab) == ["1", "0", "1"]
  expect tab.has_text(css("hgroup"), "Times are from the first step.")
  expect tab.texts(css(".arrow.missed span")) == ["+0:20", "missed"]
  expect download(tab, "steps").column("Seconds") == ["0", "10", "20", "20"]
}

test "a forgotten step that's moved to the front leaves the start as it was, and can be undone" {
  tab = pad_with_a_forgotten_step()
  for step in [4, 3, 2] { correct(tab, step, "It came one step earlier") }
  expect logged(tab) == [
    "Right glove → Cart",
    "Left glove → Parts tray",
    "Left glove → Device",
    "Right glove → Tweezers",
  ]
  expect logged_times(tab) == ["+0:00", "+0:00", "+0:10", "+0:20"]
  tab.click("Reports")
  expect tab.has_text(css("tbody"), "Mar 1, 2027, 9:00")

  tab.click("Observe")
  tab.click("Undo")
  expect logged(tab) == [
    "Left glove → Parts tray",
    "Right glove → Cart",
    "Left glove → Device",
    "Right glove → Tweezers",
  ]
  expect logged_times(tab) == ["+0:00", "+0:10", "+0:10", "+0:20"]
}

test "a step can be removed, and brought back" {
  tab = open_tab("/")
  left(tab, ["Face", "Device"])
  correct(tab, 2, "Remove this step")
  correct(tab, 1, "Remove this step")
  expect logged(tab).is_empty()
  tab.click("Undo")
  expect logged(tab) == ["Left glove → Face"]
}

// Gives the number of clicks.
fn click_until_disabled(tab: BrowserTab, button: Str) -> Int {
  var clicks = 0
  while not tab.is_disabled(button) {
    tab.click(button)
    clicks += 1
  }

  clicks
}

test "Undo goes back just 100 changes, and Redo brings them all back" {
  set_time_limit(120s)
  tab = open_tab("/")
  left(tab, List.filled(105, "Device"))
  expect click_until_disabled(tab, "Undo") == 100 and logged(tab).size == 5
  expect click_until_disabled(tab, "Redo") == 100
  tab.click("Finish and see the report")
  expect tab.has_text(css("hgroup"), " 105 steps in ")
}

test "Undo can't erase what another tab recorded" {
  tab = open_tab("/")
  left(tab, ["Face"])
  expect not tab.is_disabled("Undo")
  right(open_tab("/"), ["Cart"])
  expect tab.is_disabled("Undo") and logged(tab).size == 2
}

test "Undo takes back a tap on the new rules, and not the step before it" {
  tab = open_tab("/")
  left(tab, ["Gown", "Device"])
  for target in ["Site rules", "Gown", "Shared surface", "Save", "Observe"] { tab.click(target) }
  tab.click("Use the new rules for it")
  expect figures(tab) == ["0", "0", "0"]
  tab.click("Undo")
  expect logged(tab) == ["Left glove → Gown", "Left glove → Device"]
  expect figures(tab) == ["1", "0", "1"]
}

// Each way in which the pad can change what an observation finds.
type Edit = touch | clean_both | wipe | put_in | other_hand | remove | new_rules

fn make(tab: BrowserTab, change: Edit, fresh_name: Str) {
  match change {
    :touch => right(tab, ["Device"])
    :clean_both => tab.click("Clean both")
    :wipe => for target in ["Wipe or replace", "Device"] { tab.click(target) }
    :put_in => {
      add_before(tab, 2)
      tab.click("Next unit")
    }
    :other_hand => correct(tab, 1, "It was the other hand")
    :remove => correct(tab, logged(tab).size, "Remove this step")
    :new_rules => {
      tab.click("Site rules")
      tab.click(css(".at-cart"))
      tab.type("Name", fresh_name)
      for target in ["Save", "Observe", "Use the new rules for it"] { tab.click(target) }
    }
  }
}

test "Undo and Redo go through just the states that the pad was in" {
  set_time_limit(120s)

  // Between them, these runs have each kind of edit straight after each kind.
  first = each(Edit.all)
  var edits = List<Edit>()
  for next in Edit.all { edits.extend([first, next]) }

  tab = open_tab("/")

  // There are enough steps that the edits never remove them all.
  left(tab, ["Cart", "Driver", "Face", "Logbook", "Cart", "Pouch", "Cutters"])
  shown = css(".step, .thing .name, .figures")
  var states: List<List<Text>> = [tab.texts(shown)]
  for index, change in edits {
    make(tab, change, "Cart {index}")
    states.push(tab.texts(shown))
  }

  for state in reverse states[..edits.size] {
    tab.click("Undo")
    expect tab.texts(shown) == state
  }

  for state in states[1..] {
    tab.click("Redo")
    expect tab.texts(shown) == state
  }
}
