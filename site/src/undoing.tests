// What Undo and Redo take back and bring back. undo_keys.tests has their keys.
import test_tabs { BrowserTab, css, open_tab }
import ./helpers { add_before, correct, figures, left, logged, right }

with test_tabs

test "Undo takes back one tap, even one that recorded both gloves" {
  tab = open_tab("/")
  expect tab.is_disabled("Undo")
  left(tab, ["Cart"])
  tab.click("Clean both")
  expect figures(tab) == ["1", "1", "0"]
  tab.click("Undo")
  expect logged(tab) == ["Left glove → Cart"] and figures(tab) == ["0", "0", "0"]
  tab.click("Redo")
  expect logged(tab).size == 3 and tab.is_disabled("Redo")
}

// Gives the number of clicks.
fn click_until_disabled(tab: BrowserTab, button: Str) -> Int {
  var clicks = 0
  while not tab.is_disabled(button) {
    tab.click(button)
    clicks += 1
  }

  clicks
}

test "Undo goes back just 100 changes, and Redo brings them all back" {
  set_time_limit(120s)
  tab = open_tab("/")
  left(tab, List.filled(105, "Device"))
  expect click_until_disabled(tab, "Undo") == 100 and logged(tab).size == 5
  expect click_until_disabled(tab, "Redo") == 100
  tab.click("Finish and see the report")
  expect tab.has_text(css("hgroup"), " 105 steps in ")
}

test "Undo can't erase what another tab recorded" {
  tab = open_tab("/")
  left(tab, ["Face"])
  expect not tab.is_disabled("Undo")
  right(open_tab("/"), ["Cart"])
  expect tab.is_disabled("Undo") and logged(tab).size == 2
}

test "Undo takes back a tap on the new rules, and not the step before it" {
  tab = open_tab("/")
  left(tab, ["Gown", "Device"])
  for target in ["Site rules", "Gown", "Shared surface", "Save", "Observe"] { tab.click(target) }
  tab.click("Use the new rules for it")
  expect figures(tab) == ["0", "0", "0"]
  tab.click("Undo")
  expect logged(tab) == ["Left glove → Gown", "Left glove → Device"]
  expect figures(tab) == ["1", "0", "1"]
}

// Each way in which the pad can change what an observation finds.
type Edit = touch | clean_both | wipe | put_in | other_hand | remove | new_rules

fn make(tab: BrowserTab, change: Edit, fresh_name: Str) {
  match change {
    :touch => right(tab, ["Device"])
    :clean_both => tab.click("Clean both")
    :wipe => for target in ["Wipe or replace", "Device"] { tab.click(target) }
    :put_in => {
      add_before(tab, 2)
      tab.click("Next unit")
    }
    :other_hand => correct(tab, 1, "It was the other hand")
    :remove => correct(tab, logged(tab).size, "Remove this step")
    :new_rules => {
      tab.click("Site rules")
      tab.click(css(".at-cart"))
      tab.type("Name", fresh_name)
      for target in ["Save", "Observe", "Use the new rules for it"] { tab.click(target) }
    }
  }
}

test "Undo and Redo go through just the states that the pad was in" {
  set_time_limit(120s)

  // Between them, these runs have each kind of edit straight after each kind.
  first = each(Edit.all)
  var edits = List<Edit>()
  for next in Edit.all { edits.extend([first, next]) }

  tab = open_tab("/")

  // There are enough steps that the edits never remove them all.
  left(tab, ["Cart", "Driver", "Face", "Logbook", "Cart", "Pouch", "Cutters"])
  shown = css(".step, .thing .name, .figures")
  var states: List<List<Text>> = [tab.texts(shown)]
  for index, change in edits {
    make(tab, change, "Cart {index}")
    states.push(tab.texts(shown))
  }

  for state in reverse states[..edits.size] {
    tab.click("Undo")
    expect tab.texts(shown) == state
  }

  for state in states[1..] {
    tab.click("Redo")
    expect tab.texts(shown) == state
  }
}
