// The worked example in README.md. If this has to change, so does that.
import test_tabs { css, open_tab }
import ./helpers { figures, left, log_row, unit_column }

test "the example's taps give the log and the report that README.md shows" with test_tabs {
  tab = open_tab("/")
  left(tab, ["Cart", "Clean left glove", "Device", "Next unit", "Face", "Device"])
  expect List.filled_by(6, step => log_row(tab, step + 1).join(" | ")) == [
    "Left glove → Cart | Calls for a cleaning",
    "Left glove cleaned | In time",
    "Left glove → Device",
    "Unit 2 began",
    "Left glove → Face | Calls for a change",
    "Left glove → Device | Miss 1: not changed first",
  ]

  tab.click("Finish and see the report")
  expect tab.texts(css(".summary p")) == [
    "50% of the needed cleanings were done in time.",
    "Contamination may have reached product: Device.",
    "Hold 1 of 2 units: 2.",
  ]
  expect figures(tab) == ["2", "1", "1"] and unit_column(tab, "Status") == ["Not reached", "Hold"]
  expect tab.texts(css(".concern h3")) == ["Left glove wasn't changed"]
  expect tab.texts(css(".concern .node")) == ["Face", "Left glove", "Device"]
}
