// Putting in a step that the trainer didn't catch.
import test_tabs { BrowserTab, css, open_tab, wait }
import ./rules/acts { Act }
import ./helpers {
  add_before, contaminated, correct, figures, glove_states, in_report, left, log_row, logged,
  logged_times, pad_with, right, serials_in_report, unit_on_pad,
}

with test_tabs

const no_product = "No recorded touch brought contamination to product."
const device_named = "Contamination may have reached product: Device."

// Opens the pad and makes these taps, with a step every 10 seconds.
fn pad_after(taps: [Str]) -> BrowserTab {
  tab = open_tab("/")
  for target in taps {
    tab.click(target)
    if target is not "Left glove" | "Right glove" { wait(10s) }
  }

  tab
}

fn notice(tab: BrowserTab) -> List<Text> { tab.texts(css(".adding p")) }

test "a cleaning that's put in clears the miss, and later steps go at the end again" {
  tab = pad_after(["Left glove", "Cart", "Device", "Right glove", "Device"])
  at_first = tab.texts(css(".step"))
  expect figures(tab) == ["1", "0", "1"]
  add_before(tab, 2)
  expect notice(tab) == ["Adding before Left glove → Device, at +0:10"]
  expect tab.texts(css(".step:has(.place) .act")) == ["Left glove → Device"]

  tab.click("Clean left glove")
  added = tab.texts(css(".step"))
  expect notice(tab).is_empty() and tab.count(css(".place")) == 0
  expect log_row(tab, 2) == ["Left glove cleaned", "In time"]
  expect logged_times(tab) == ["+0:00", "+0:10", "+0:10", "+0:20"]
  expect figures(tab) == ["1", "1", "0"]
    and in_report(tab, () => tab.texts(css(".products"))) == [no_product]

  tab.click("Undo")
  expect tab.texts(css(".step")) == at_first and figures(tab) == ["1", "0", "1"]
  tab.click("Redo")
  expect tab.texts(css(".step")) == added
  right(tab, ["Pouch"])
  expect log_row(tab, 5) == ["Right glove → Pouch"]
}

test "a step that's put first on the next day leaves the report's date and length" {
  tab = pad_after(["Right glove", "Tweezers", "Device", "Finish and see the report"])
  heading = tab.texts(css("hgroup p"))[0]
  expect heading.starts_with("Mar 1, 2027, 9:00") and heading.ends_with("2 steps in 0:10")
  wait(24h)
  tab.click("Reopen on the pad")
  add_before(tab, 1)
  right(tab, ["Face"])
  expect logged_times(tab) == ["+0:00", "+0:00", "+0:10"]
  expect log_row(tab, 2) == ["Right glove → Tweezers", "Miss 1: not changed first"]
  tab.click("Finish and see the report")
  expect tab.texts(css(".products")) == [device_named]
  expect tab.texts(css("hgroup p"))[0] == heading.replace("2 steps", "3 steps")
}

test "both gloves' steps are put in together, and one Undo takes them back" {
  tab = pad_after([
    "Left glove", "Cart", "Right glove", "Phone", "Left glove", "Device", "Right glove", "Driver",
  ])
  at_first = tab.texts(css(".step"))
  expect figures(tab) == ["2", "0", "2"]
  add_before(tab, 3)
  (way, done) = each(("b", "cleaned"), ("Clean both", "cleaned"), ("Change both", "changed"))
  if way.size == 1 { tab.press(way) } else { tab.click(way) }
  expect logged(tab)[2..5] == ["Left glove {done}", "Right glove {done}", "Left glove → Device"]
  expect logged_times(tab) == ["+0:00", "+0:10", "+0:20", "+0:20", "+0:20", "+0:30"]
  expect figures(tab) == ["2", "2", "0"]
  tab.click("Undo")
  expect tab.texts(css(".step")) == at_first
}

test "a wipe is put in after a refused tap" {
  tab = pad_after(["Right glove", "Cart", "Driver", "Change right glove", "Driver", "Device"])
  add_before(tab, 4)
  for target in ["Wipe or replace", "Cart"] { tab.click(target) }
  expect tab.texts(css(".prompt.refused")) == ["Cart always counts as dirty. Tap something else."]
  expect notice(tab) == ["Adding before Right glove → Driver, at +0:30"]
  tab.click("Driver")
  expect logged(tab).size == 6 and logged(tab)[3] == "Driver wiped down"
  expect logged_times(tab)[3] == "+0:30"
  expect figures(tab)[2] == "1" and glove_states(tab) == ["Clear", "Clear"]
  expect in_report(tab, () => tab.texts(css(".products"))) == [no_product]
}

test "a unit that's put in renumbers the later ones, which keep their serials" {
  tab = pad_after([
    "Left glove", "Device", "Cart", "Device", "Clean left glove", "Next unit", "Device",
  ])
  tab.type("Serial", "SN-9")
  expect in_report(tab, () => tab.texts(css(".holds"))) == ["Hold 1 of 2 units: 1."]
  add_before(tab, 2)
  tab.click("Next unit")
  (words, times) = (logged(tab), logged_times(tab))
  expect [words[1], times[1], words[5], times[5]]
    == ["Unit 2 began", "+0:10", "Unit 3 began", "+0:40"]
  expect unit_on_pad(tab) == ["Unit 3"]
    and in_report(tab, () => tab.texts(css(".holds"))) == ["Hold 1 of 3 units: 2."]

  tab.click("Undo")
  expect unit_on_pad(tab) == ["Unit 2"] and tab.value("Serial") == "SN-9"
  for target in ["Redo", "Finish and see the report"] { tab.click(target) }
  expect serials_in_report(tab) == ["", "", "SN-9"]
}

test "while the pad waits, the unit, the gloves and the bench still show the record's end" {
  tab = pad_after(["Left glove", "Device", "Next unit", "Face", "Driver", "Device"])
  add_before(tab, 1)
  expect notice(tab) == ["Adding before Left glove → Device, at +0:00"]
  expect unit_on_pad(tab) == ["Unit 2", "Hold"]
  expect glove_states(tab) == ["Needs changing", "Clear"]
  expect contaminated(tab) == ["Driver", "Device"]
}

fn waiting_pad() -> BrowserTab {
  tab = pad_after(["Left glove", "Cart", "Device", "Pouch"])
  add_before(tab, 2)
  expect notice(tab).size == 1
  tab
}

// Cleans the left glove, and gives the number of that step.
fn clean_left(tab: BrowserTab) -> Int {
  tab.click("Clean left glove")
  1 + (logged(tab).find("Left glove cleaned") else panic("it wasn't recorded"))
}

type WayOut = cancel | escape | escape_in_field | link | back

test "Cancel, Escape and leaving the pad each end the wait, and add nothing" {
  tab = waiting_pad()
  match each(WayOut.all) {
    :cancel => tab.click("Cancel")
    :escape => tab.press("escape")
    :escape_in_field => tab.press_in("Serial", "escape")
    :link => for link in ["Reports", "Observe"] { tab.click(link) }
    :back => {
      tab.click("Site rules")
      tab.back()
    }
  }

  expect notice(tab).is_empty() and logged(tab).size == 3
  expect clean_left(tab) == 4 and figures(tab)[2] == "1"
}

test "Undo ends the wait, and takes back the last change as usual" {
  tab = waiting_pad()
  tab.click("Undo")
  expect logged(tab) == ["Left glove → Cart", "Left glove → Device"] and clean_left(tab) == 3
}

test "Redo ends the wait, and its key does even with nothing to redo" {
  tab = waiting_pad()
  if each(false, true) {
    tab.click("Undo")
    add_before(tab, 2)
  }

  tab.press("ctrl+shift+z")
  expect clean_left(tab) == 4
}

test "a correction ends the wait" {
  tab = waiting_pad()
  (step, how, cleaning, finding) = each(
    (1, "Remove this step", 3, "Routine"),
    (1, "It was the other hand", 4, "Routine"),
    (3, "It came one step earlier", 4, "Clears what a miss left"),
  )
  correct(tab, step, how)
  expect clean_left(tab) == cleaning and log_row(tab, cleaning)[1] == finding
}

test "the wait doesn't carry over to the next observation" {
  tab = waiting_pad()
  for target in ["Finish and see the report", "Observe"] { tab.click(target) }
  expect notice(tab).is_empty() and clean_left(tab) == 1
}

test "choosing another step moves the place" {
  tab = waiting_pad()
  add_before(tab, 3)
  expect tab.texts(css(".step:has(.place) .act")) == ["Left glove → Pouch"] and clean_left(tab) == 3
}

type Aside = hand | typing | swap_sides | menu | help

test "what changes no step leaves the pad waiting" {
  tab = waiting_pad()
  match each(Aside.all) {
    :hand => tab.click("Right glove")
    :typing => for field in ["Serial", "Assembler", "Lot"] { tab.type(field, "A") }
    :swap_sides => tab.click("Swap sides, to face the assembler")
    :menu => {
      tab.click("Correct step 1")
      tab.press("escape")
    }
    :help => for key in ["?", "escape"] { tab.press(key) }
  }

  expect clean_left(tab) == 2
}

test "taking the new rules leaves the pad waiting" {
  tab = waiting_pad()
  other = open_tab("/?screen=rules")
  for target in ["Gown", "Shared surface", "Save"] { other.click(target) }
  tab.click("Use the new rules for it")
  expect clean_left(tab) == 2
}

test "another tab's typing leaves the pad waiting" {
  tab = waiting_pad()
  open_tab("/").type("Serial", "A")
  expect tab.value("Serial") == "A" and clean_left(tab) == 2
}

test "when two tabs wait, the first to put a step in ends the other's wait" {
  (tab, other) = (waiting_pad(), open_tab("/"))
  add_before(other, 1)
  other.click("Gloves touch")
  expect notice(tab).is_empty() and clean_left(tab) == 5
  expect logged(tab)[0] == "Gloves touched each other" and logged(other) == logged(tab)
}

test "the wait ends when another tab removes that step, or finishes the observation" {
  (tab, other) = (waiting_pad(), open_tab("/"))
  add_before(tab, 3)
  correct(other, 3, "Remove this step")
  expect notice(tab).is_empty() and clean_left(tab) == 3
  add_before(tab, 3)
  other.click("Finish and see the report")
  expect notice(tab).is_empty() and clean_left(tab) == 1
}

test "steps that are put in before the oldest that the log shows are shown too" {
  tab = pad_with(List.filled(50, Act.join))
  expect logged(tab).size == 40
  add_before(tab, 11)
  tab.click("Clean both")
  expect logged(tab)[..2] == ["Left glove cleaned", "Right glove cleaned"]
}
