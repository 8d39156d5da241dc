import test_tabs { css, open_tab }
import ./steps { contaminated, glove_states, left, right }

with test_tabs

test "the bench shows everything in the starting rules" {
  tab = open_tab("/")
  expect tab.count(css(".thing")) == 16
  expect tab.texts(css(".thing[data-role=change_after]")) == ["Waste bin", "Face"]
  expect tab.texts(css(".thing[data-role=product]")) == ["Device", "Parts tray", "Pouch"]
}

test "contamination shows on the gloves and on what they touch" {
  tab = open_tab("/")
  expect glove_states(tab) == ["Clear", "Clear"]
  left(tab, ["Face", "Tweezers"])
  right(tab, ["Cart", "Logbook"])
  expect glove_states(tab) == ["Needs changing", "Needs cleaning"]
  expect tab.texts(css(".thing[data-load=change] .name")) == ["Tweezers"]
  expect tab.texts(css(".thing[data-load=clean] .name")) == ["Logbook"]
  expect tab.texts(css(".at-tweezers .hand")) == ["L"]
    and tab.texts(css(".at-logbook .hand")) == ["R"]
}

test "changing one glove clears neither the other glove nor a tool" {
  tab = open_tab("/")
  left(tab, ["Face", "Driver"])
  tab.click("Gloves touch")
  tab.click("Change left glove")
  expect glove_states(tab) == ["Clear", "Needs changing"] and contaminated(tab) == ["Driver"]
  tab.click("Clean both")
  expect glove_states(tab) == ["Clear", "Needs changing"]
  tab.click("Change both")
  expect glove_states(tab) == ["Clear", "Clear"] and contaminated(tab) == ["Driver"]
}

test "a thing that's tapped before a hand records nothing, and the pad says why" {
  tab = open_tab("/")
  tab.click("Face")
  expect tab.is_visible("Which hand? Tap Left or Right, and then Face.")
  tab.click("Left glove")
  expect tab.is_visible("Now tap whatever the left hand touches.")
  expect glove_states(tab) == ["Clear", "Clear"]
}

test "a wipe clears one thing, and a second tap isn't taken for a touch" {
  tab = open_tab("/")
  left(tab, ["Cart", "Driver", "Cutters"])
  tab.click("Wipe or replace")
  tab.click("Cart")
  expect tab.is_visible("Cart always counts as dirty. Tap something else.")
  tab.click("Driver")
  tab.click("Driver")
  expect contaminated(tab) == ["Cutters"]
}

test "an observation outlasts a reload, and goes on from another tab" {
  tab = open_tab("/")
  left(tab, ["Face"])
  tab.reload()
  other = open_tab("/")
  left(other, ["Pouch"])
  right(tab, ["Pouch", "Device"])
  expect contaminated(tab) == ["Device", "Pouch"] and contaminated(other) == ["Device", "Pouch"]
}
