// The browser has an Undo of its own, which takes back the latest typing in any field.
import test_tabs { BrowserTab, css, open_tab }
import ./helpers { hold, left, logged, press_each, serials_in_report, unit_column, unit_on_pad }

with test_tabs

// Only Chromium has that Undo, and measuring something moves a test there.
fn pad_with_text() -> BrowserTab {
  tab = open_tab("/")
  _ = tab.bounding_box(css("main"))
  for (field, text) in [("Assembler", "Dana"), ("Lot", "L77"), ("Serial", "SN1")] {
    tab.type(field, text)
  }

  left(tab, ["Cart", "Device", "Pouch"])
  tab
}

fn typed(tab: BrowserTab) -> List<Text> {
  ["Assembler", "Lot", "Serial"].map(field => tab.value(field))
}

test "a held Undo or Redo key counts as one press, and erases no text" {
  tab = pad_with_text()
  hold(tab, "ctrl+z")
  expect logged(tab) == ["Left glove → Cart", "Left glove → Device"]
  expect typed(tab) == ["Dana", "L77", "SN1"]
  hold(tab, "ctrl+shift+z")
  expect logged(tab).size == 3 and typed(tab) == ["Dana", "L77", "SN1"]

  tab.click("Finish and see the report")
  expect tab.texts(css("h1")) == ["Dana"] and tab.has_text(css("hgroup"), "Lot L77 · ")
  expect serials_in_report(tab) == ["SN1"] and unit_column(tab, "Status") == ["Hold"]
}

test "a held Ctrl+Z in a new unit's Serial takes back only that step" {
  tab = pad_with_text()
  tab.press("n")
  hold(tab, "ctrl+z")
  expect logged(tab).size == 3 and typed(tab) == ["Dana", "L77", "SN1"]
}

test "Ctrl+Z in Serial takes back Next unit only until she types there" {
  tab = open_tab("/")
  tab.click("Next unit")
  tab.click("Serial")
  has_typed = each(false, true)
  if has_typed {
    for key in ["8", "backspace"] { tab.press(key) }
  }

  tab.press("ctrl+z")
  expect unit_on_pad(tab) == [if has_typed { "Unit 2" } else { "Unit 1" }]
}

test "once she has typed in another field, Ctrl+Z in a new unit's Serial does nothing" {
  tab = open_tab("/")
  tab.type("Serial", "A1")
  tab.press("enter")
  left(tab, ["Device"])
  tab.press("n")
  tab.click("Lot")
  press_each(tab, "L7")
  tab.click("Serial")
  tab.press("ctrl+z")
  expect logged(tab).size == 2 and typed(tab) == ["", "L7", ""]
  for key in ["enter", "ctrl+z"] { tab.press(key) }
  expect logged(tab).size == 1 and typed(tab) == ["", "L7", "A1"]
}

test "straight after Next unit, Ctrl+Z takes it back in Serial and in no other field" {
  tab = open_tab("/")
  tab.click("Next unit")
  field = each("Assembler", "Station", "Lot", "Serial")
  tab.press_in(field, "ctrl+z")
  expect logged(tab).is_empty() == (field == "Serial")
}

// Leaves the browser with some typing to undo in a field, and some to redo.
fn type_twice_and_undo(tab: BrowserTab, field: Str) {
  tab.type(field, "ab")
  for key in ["left", "c", "ctrl+z"] { tab.press(key) }
  expect tab.value(field) == "ab"
}

type Elsewhere = button | after_enter | other_field | menu | keys_dialog | report | rule_form

test "no Undo or Redo key changes a field that the cursor isn't in" {
  set_time_limit(120s)
  tab = pad_with_text()
  place = each(Elsewhere.all)
  field = match place {
    :report => {
      tab.click("Finish and see the report")
      "Coaching notes"
    }
    :rule_form => {
      for target in ["Site rules", "Cart"] { tab.click(target) }
      "Name"
    }
    else => "Station"
  }

  type_twice_and_undo(tab, field)
  match place {
    :button => tab.click("Right glove")
    :after_enter => tab.press("enter")
    :other_field => tab.focus("Assembler")
    :menu => tab.click("Correct step 1")
    :keys_dialog => tab.click("Keys")
    :report => tab.click("Download steps")
    :rule_form => tab.focus("Save")
  }

  for chord in ["ctrl+y", "ctrl+z", "ctrl+shift+z"] {
    hold(tab, chord)
    expect tab.value(field) == "ab"
  }
}

test "in a field, a held Undo or Redo key takes one piece of typing, and no step" {
  tab = pad_with_text()
  tab.type("Station", "a")
  for key in ["left", "b", "left", "c"] { tab.press(key) }
  for (chord, text) in [("ctrl+z", "ba"), ("ctrl+z", "a"), (each("ctrl+y", "ctrl+shift+z"), "ba")] {
    hold(tab, chord)
    expect tab.value("Station") == text
  }

  expect logged(tab).size == 3 and typed(tab) == ["Dana", "L77", "SN1"]
}
