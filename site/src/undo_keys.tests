// The browser has an Undo of its own, which takes back the latest typing in any field.
import test_tabs { BrowserTab, css, open_tab }
import ./steps { hold, left, logged, serials_in_report, unit_column }

with test_tabs

// Only Chromium has that Undo, and measuring something moves a test there.
fn pad_with_text() -> BrowserTab {
  tab = open_tab("/")
  _ = tab.bounding_box(css("main"))
  for (field, text) in [("Assembler", "Dana"), ("Lot", "L77"), ("Serial", "SN1")] {
    tab.type(field, text)
  }

  left(tab, ["Cart", "Device", "Pouch"])
  tab
}

fn typed(tab: BrowserTab) -> List<Text> {
  ["Assembler", "Lot", "Serial"].map(field => tab.value(field))
}

test "a held Undo or Redo key counts as one press, and erases no text" {
  tab = pad_with_text()
  hold(tab, "ctrl+z")
  expect logged(tab) == ["Left glove → Cart", "Left glove → Device"]
  expect typed(tab) == ["Dana", "L77", "SN1"]
  hold(tab, "ctrl+shift+z")
  expect logged(tab).size == 3 and typed(tab) == ["Dana", "L77", "SN1"]

  tab.click("Finish and see the report")
  expect tab.texts(css("h1")) == ["Dana"] and tab.has_text(css("hgroup"), "Lot L77 · ")
  expect serials_in_report(tab) == ["SN1"] and unit_column(tab, "Status") == ["Hold"]
}

test "a held Ctrl+Z in a new unit's Serial takes back only that step" {
  tab = pad_with_text()
  tab.press("n")
  hold(tab, "ctrl+z")
  expect logged(tab).size == 3 and typed(tab) == ["Dana", "L77", "SN1"]
}
