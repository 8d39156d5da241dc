// Codes that a spreadsheet would turn into numbers or dates.
import csv
import test_tabs { BrowserTab, open_tab }

with test_tabs

// The rows below the heading.
fn download(tab: BrowserTab, button: Str) -> List<List<Text>> {
  tab.click(button)
  file = tab.downloads().last() else panic("nothing was downloaded")
  csv.rows(file.text(), ',')[1..]
}

test "both CSVs put a ' before the codes that need one, and before no others" {
  (assembler, station, lot, mark) =
    each(("0042", "3-1", "JAN27", "'"), ("April", "Line 2", "L-2291", ""))
  tab = open_tab("/")
  for (field, text) in [("Assembler", assembler), ("Station", station), ("Lot", lot)] {
    tab.type(field, text)
  }

  for unit, serial in ["MAR12", "sep-27", "12 March", "007", "12", "SN-8", "MARK12"] {
    if unit > 0 { tab.click("Next unit") }
    tab.type("Serial", serial)
  }

  tab.click("Finish and see the report")
  (units, steps) = (download(tab, "Download units"), download(tab, "Download steps"))
  expect units.map(row => row[5])
    == ["'MAR12", "'sep-27", "'12 March", "'007", "12", "SN-8", "MARK12"]
  expect steps.size == 6 and units.all(row => row[3] == mark + lot)
  for row in units + steps {
    expect row[0] == mark + assembler and row[1] == mark + station
  }
}
