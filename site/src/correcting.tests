// Correcting a step from its menu.
import test_tabs { BrowserTab, css, open_tab, wait }
import ./helpers { contaminated, correct, download, figures, left, logged, logged_times, right }

with test_tabs

test "correcting the hand works everything out again" {
  tab = open_tab("/")
  left(tab, ["Face", "Device"])
  expect figures(tab) == ["1", "0", "1"]
  correct(tab, 1, "It was the other hand")
  expect logged(tab) == ["Right glove → Face", "Left glove → Device"]
  expect figures(tab) == ["0", "0", "0"] and contaminated(tab).is_empty()
}

test "a cleaning that was tapped late can be moved to where it happened" {
  tab = open_tab("/")
  right(tab, ["Cart", "Device"])
  tab.click("Clean right glove")
  correct(tab, 3, "It came one step earlier")
  expect logged(tab) == ["Right glove → Cart", "Right glove cleaned", "Right glove → Device"]
  expect figures(tab) == ["1", "1", "0"]
}

// Three steps in 20 seconds, and a touch of Cart that's added to their report the next day.
fn pad_with_a_forgotten_step() -> BrowserTab {
  tab = open_tab("/")
  left(tab, ["Parts tray"])
  wait(10s)
  left(tab, ["Device"])
  wait(10s)
  right(tab, ["Tweezers"])
  tab.click("Finish and see the report")
  wait(24h)
  tab.click("Reopen on the pad")
  right(tab, ["Cart"])
  tab
}

test "a forgotten step that's moved up leaves the real times as they were" {
  tab = pad_with_a_forgotten_step()
  expect logged_times(tab) == ["+0:00", "+0:10", "+0:20", "+24:00:20"]
  correct(tab, 4, "It came one step earlier")
  expect logged(tab) == [
    "Left glove → Parts tray",
    "Left glove → Device",
    "Right glove → Cart",
    "Right glove → Tweezers",
  ]
  expect logged_times(tab) == ["+0:00", "+0:10", "+0:20", "+0:20"]

  tab.click("Finish and see the report")
  expect tab.has_text(css("hgroup"), "4 steps in 0:20") and figures(tab) == ["1", "0", "1"]
  expect tab.has_text(css("hgroup"), "Times are from the first step.")
  expect tab.texts(css(".arrow.missed span")) == ["+0:20", "missed"]
  expect download(tab, "steps").column("Seconds") == ["0", "10", "20", "20"]
}

test "a forgotten step that's moved to the front leaves the start as it was, and can be undone" {
  tab = pad_with_a_forgotten_step()
  for step in [4, 3, 2] { correct(tab, step, "It came one step earlier") }
  expect logged(tab) == [
    "Right glove → Cart",
    "Left glove → Parts tray",
    "Left glove → Device",
    "Right glove → Tweezers",
  ]
  expect logged_times(tab) == ["+0:00", "+0:00", "+0:10", "+0:20"]
  tab.click("Reports")
  expect tab.has_text(css("tbody"), "Mar 1, 2027, 9:00")

  tab.click("Observe")
  tab.click("Undo")
  expect logged(tab) == [
    "Left glove → Parts tray",
    "Right glove → Cart",
    "Left glove → Device",
    "Right glove → Tweezers",
  ]
  expect logged_times(tab) == ["+0:00", "+0:10", "+0:10", "+0:20"]
}

test "a step can be removed, and brought back" {
  tab = open_tab("/")
  left(tab, ["Face", "Device"])
  correct(tab, 2, "Remove this step")
  correct(tab, 1, "Remove this step")
  expect logged(tab).is_empty()
  tab.click("Undo")
  expect logged(tab) == ["Left glove → Face"]
}
