// Codes that a spreadsheet would turn into numbers or dates.
import test_tabs { open_tab }
import ./helpers { download }

with test_tabs

test "both CSVs put a ' before the codes that need one, and before no others" {
  (assembler, station, lot, mark) =
    each(("0042", "3-1", "JAN27", "'"), ("April", "Line 2", "L-2291", ""))
  tab = open_tab("/")
  for (field, text) in [("Assembler", assembler), ("Station", station), ("Lot", lot)] {
    tab.type(field, text)
  }

  for unit, serial in ["MAR12", "sep-27", "12 March", "007", "12", "SN-8", "MARK12"] {
    if unit > 0 { tab.click("Next unit") }
    tab.type("Serial", serial)
  }

  tab.click("Finish and see the report")
  (units, steps) = (download(tab, "units").rows[1..], download(tab, "steps").rows[1..])
  expect units.map(row => row[5])
    == ["'MAR12", "'sep-27", "'12 March", "'007", "12", "SN-8", "MARK12"]
  expect steps.size == 6 and units.all(row => row[3] == mark + lot)
  for row in units + steps {
    expect row[0] == mark + assembler and row[1] == mark + station
  }
}
