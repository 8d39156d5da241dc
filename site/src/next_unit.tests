// What "Next unit" does to the pad.
import test_tabs { css, open_tab }
import ./helpers { contaminated, correct, download, glove_states, left, logged, unit_on_pad }

with test_tabs

test "a new unit is one step, which replaces its own products and leaves the hand chosen" {
  tab = open_tab("/")
  expect unit_on_pad(tab) == ["Unit 1"]
  left(tab, ["Face", "Driver", "Device", "Parts tray", "Pouch", "Logbook"])
  tab.click("Next unit")
  expect logged(tab)[6..] == ["Unit 2 began"] and unit_on_pad(tab) == ["Unit 2"]
  expect contaminated(tab) == ["Driver", "Parts tray", "Logbook"]
  expect glove_states(tab) == ["Needs changing", "Clear"]
  tab.click("Device")
  tab.press("n")
  expect logged(tab)[7..] == ["Left glove → Device", "Unit 3 began"]
  tab.click("Finish and see the report")
  expect download(tab, "steps").column("Act")[6..]
    == ["Unit 2 began", "Left glove → Device", "Unit 3 began"]
}

test "a new unit goes by the observation's rules, and not by the site's newer ones" {
  tab = open_tab("/")
  left(tab, ["Cart", "Parts tray"])
  for target in ["Site rules", "Parts tray", "Part of each unit", "Save", "Observe", "Next unit"] {
    tab.click(target)
  }

  expect contaminated(tab) == ["Parts tray"]
  tab.click("Use the new rules for it")
  expect contaminated(tab).is_empty()
}

test "replacing every product begins no unit" {
  tab = open_tab("/")
  for product in ["Device", "Pouch", "Parts tray"] {
    tab.click("Wipe or replace")
    tab.click(product)
  }

  expect logged(tab).size == 3 and unit_on_pad(tab) == ["Unit 1"]
}

test "a new unit can be moved, but not past another, and units stay numbered in order" {
  tab = open_tab("/")
  tab.click("Next unit")
  left(tab, ["Device"])
  tab.click("Next unit")
  correct(tab, 3, "It came one step earlier")
  expect logged(tab) == ["Unit 2 began", "Unit 3 began", "Left glove → Device"]
  tab.click("Correct step 2")
  expect tab.texts(css("[role=menuitem]")) == ["Add a step before this", "Remove this step"]
  tab.press("escape")
  correct(tab, 1, "Remove this step")
  expect logged(tab) == ["Unit 2 began", "Left glove → Device"] and unit_on_pad(tab) == ["Unit 2"]
  tab.click("Undo")
  expect unit_on_pad(tab) == ["Unit 3"]
}

test "the pad shows that a unit is held, even after its product is replaced, until the next one" {
  tab = open_tab("/")
  left(tab, ["Face"])
  tab.press("n")
  expect logged(tab).last() == "Unit 2 began" and unit_on_pad(tab) == ["Unit 2"]
  expect tab.attribute("Left glove", "aria-pressed") == "true"
  expect glove_states(tab) == ["Needs changing", "Clear"]
  tab.click("Pouch")
  expect unit_on_pad(tab) == ["Unit 2", "Hold"]
  for target in ["Change left glove", "Wipe or replace", "Pouch"] { tab.click(target) }
  left(tab, ["Pouch"])
  expect unit_on_pad(tab) == ["Unit 2", "Hold"]
  tab.click("Next unit")
  expect unit_on_pad(tab) == ["Unit 3"]
}
