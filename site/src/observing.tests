// Recording taps on the pad, and what it then shows.
import test_tabs { css, open_tab, wait }
import ./helpers { contaminated, figures, glove_states, left, logged, logged_times, right }

with test_tabs

test "the bench shows everything in the starting rules" {
  tab = open_tab("/")
  expect tab.count(css(".thing")) == 16
  expect tab.texts(css(".thing[data-role=change_after]")) == ["Waste bin", "Face"]
  expect tab.texts(css(".thing[data-role=product]")) == ["Device", "Parts tray", "Pouch"]
}

test "contamination shows on the gloves and on what they touch" {
  tab = open_tab("/")
  expect glove_states(tab) == ["Clear", "Clear"]
  left(tab, ["Face", "Tweezers"])
  right(tab, ["Cart", "Logbook"])
  expect glove_states(tab) == ["Needs changing", "Needs cleaning"]
  expect tab.texts(css(".thing[data-load=change] .name")) == ["Tweezers"]
  expect tab.texts(css(".thing[data-load=clean] .name")) == ["Logbook"]
  expect tab.texts(css(".at-tweezers .hand")) == ["L"]
    and tab.texts(css(".at-logbook .hand")) == ["R"]
}

test "changing one glove clears neither the other glove nor a tool" {
  tab = open_tab("/")
  left(tab, ["Face", "Driver"])
  tab.click("Gloves touch")
  tab.click("Change left glove")
  expect glove_states(tab) == ["Clear", "Needs changing"] and contaminated(tab) == ["Driver"]
  tab.click("Clean both")
  expect glove_states(tab) == ["Clear", "Needs changing"]
  tab.click("Change both")
  expect glove_states(tab) == ["Clear", "Clear"] and contaminated(tab) == ["Driver"]
}

test "a thing that's tapped before a hand records nothing, and the pad says why" {
  tab = open_tab("/")
  tab.click("Face")
  expect tab.is_visible("Which hand? Tap Left or Right, and then Face.")
  tab.click("Left glove")
  expect tab.is_visible("Now tap whatever the left hand touches.")
  expect glove_states(tab) == ["Clear", "Clear"]
}

test "a wipe clears one thing, and a second tap isn't taken for a touch" {
  tab = open_tab("/")
  left(tab, ["Cart", "Driver", "Cutters"])
  tab.click("Wipe or replace")
  tab.click("Cart")
  expect tab.is_visible("Cart always counts as dirty. Tap something else.")
  tab.click("Driver")
  tab.click("Driver")
  expect contaminated(tab) == ["Cutters"]
}

test "an observation outlasts a reload, and goes on from another tab" {
  tab = open_tab("/")
  left(tab, ["Face"])
  tab.reload()
  other = open_tab("/")
  left(other, ["Pouch"])
  right(tab, ["Pouch", "Device"])
  expect contaminated(tab) == ["Device", "Pouch"] and contaminated(other) == ["Device", "Pouch"]
}

test "the log gives each step its time and its verdict" {
  tab = open_tab("/")
  expect figures(tab) == ["0", "0", "0"] and logged(tab).is_empty()
  left(tab, ["Face"])
  wait(65s)
  tab.click("Clean left glove")
  left(tab, ["Tweezers"])
  tab.click("Change left glove")
  right(tab, ["Cart"])
  tab.click("Clean both")
  wait(4s)
  right(tab, ["Tweezers", "Device"])
  tab.click("Wipe or replace")
  tab.click("Device")

  expect logged(tab) == [
    "Left glove → Face", "Left glove cleaned", "Left glove → Tweezers", "Left glove changed",
    "Right glove → Cart", "Left glove cleaned", "Right glove cleaned", "Right glove → Tweezers",
    "Right glove → Device", "Device replaced",
  ]
  expect tab.texts(css(".log .verdict")).reversed() == [
    "Calls for a change",
    "Not enough: it needs a change",
    "Miss 1: not changed first",
    "Clears what a miss left",
    "Calls for a cleaning",
    "Routine",
    "In time",
    "Follows from miss 1",
    "Follows from miss 1",
  ]
  times = logged_times(tab)
  expect [times[0], times[1], times[9]] == ["+0:00", "+1:05", "+1:09"]
  expect figures(tab) == ["2", "1", "1"]
}

test "the count of misses stays put while one miss goes on spreading" {
  tab = open_tab("/")
  left(tab, ["Cart", "Driver", "Device", "Parts tray"])
  right(tab, ["Driver", "Pouch"])
  expect figures(tab) == ["1", "0", "1"]
  right(tab, ["Phone", "Device", "Pouch"])
  expect figures(tab) == ["2", "0", "2"]
  expect tab.texts(css(".log .verdict"))[0] == "Follows from misses 1, 2"
  right(tab, ["Phone", "Device", "Phone", "Device", "Pouch"])
  expect tab.texts(css(".log .verdict"))[0] == "Follows from 4 earlier misses"
}

test "a long log begins with its newest steps, and can show the rest" {
  tab = open_tab("/")
  left(tab, ["Gown"])
  for _ in 0..20 { tab.click("Clean both") }
  expect logged(tab).size == 40 and logged(tab)[0] == "Left glove cleaned"
  tab.click("Show earlier steps")
  expect logged(tab).size == 41 and logged(tab)[0] == "Left glove → Gown"
}

test "a hand's marker leaves the bench when its own glove is cleaned" {
  tab = open_tab("/")
  left(tab, ["Driver"])
  right(tab, ["Device"])
  tab.click("Clean left glove")
  expect tab.texts(css(".thing .hand")) == ["R"]
}

test "swapping sides moves the gloves, and each still records its own hand" {
  tab = open_tab("/")
  tab.click("Swap sides, to face the assembler")
  tab.reload()
  expect tab.texts(css(".glove strong")) == ["Right", "Left"]
  left(tab, ["Cart"])
  expect glove_states(tab) == ["Clear", "Needs cleaning"] and logged(tab) == ["Left glove → Cart"]
}

test "any other address leads to the pad" {
  tab = open_tab("/index.html")
  expect tab.address() == "/" and tab.is_visible("Left glove")
}
