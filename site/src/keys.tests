// The keys that record steps on the pad.
import test_tabs { css, open_tab }
import ./helpers { left, logged }

with test_tabs

test "the keys pick a hand, and clean or change its glove" {
  tab = open_tab("/")
  tab.press("c")
  tab.press("r")
  tab.click("Face")
  tab.press("x")
  tab.press("l")
  tab.key_down("c")
  tab.key_repeat("c")
  tab.key_up("c")
  tab.press("b")
  tab.press("ctrl+z")
  expect logged(tab) == ["Right glove → Face", "Right glove changed", "Left glove cleaned"]
  tab.press("?")
  expect tab.is_visible("Clean both gloves")
}

test "keys record nothing in a field, in a menu or on another screen" {
  tab = open_tab("/")
  left(tab, ["Cart"])
  tab.press_in("Assembler", "b")
  tab.click("Correct step 1")
  tab.press("c")
  tab.press("escape")
  tab.click("Reports")
  tab.press("b")
  tab.click("Observe")
  expect logged(tab) == ["Left glove → Cart"]
}

test "a cleaning's key says so when no hand is chosen, as after a wipe" {
  tab = open_tab("/")
  left(tab, ["Cart"])
  tab.press("w")
  tab.click("Driver")
  tab.press("c")
  expect logged(tab) == ["Left glove → Cart", "Driver wiped down"]
  expect tab.texts(css(".prompt.refused"))
    == ["Which glove? Press L or R, and then that key again."]
}

test "whatever is chosen, each way to record a step either records it or is refused aloud" {
  tab = open_tab("/")
  if each(none, some("l"), some("r"), some("w")) is some(choice) { tab.press(choice) }
  way = each("c", "x", "b", "Cart", "Driver", "Gloves touch", "Clean left glove", "Change both")
  if way.size == 1 { tab.press(way) } else { tab.click(way) }
  expect logged(tab).is_empty() == tab.is_visible(css(".prompt.refused"))
}
