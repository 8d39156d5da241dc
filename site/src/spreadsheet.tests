// What the two CSVs have in them, and which cells get a ' to keep a spreadsheet from changing them.
import messages
import sim
import test_tabs { open_tab, wait }
import ./helpers { download, left, report_of }
import ./rules/site_rules { SiteRules }
import ./unit_reports { by_both_gloves }

with Intl = messages.English {}

test "a report's steps download as a spreadsheet, in which no name can run as a formula"
    with test_tabs {
  tab = open_tab("/")
  tab.type("Assembler", "=Mara")
  tab.type("Station", "Line 1")
  left(tab, ["Cart"])
  wait(75s)
  left(tab, ["Device"])
  tab.click("Finish and see the report")

  file = download(tab, "steps")
  expect file.name == "glove-steps-2027-03-01.csv"
  expect file.rows.map(row => row.join("|")) == [
    "Assembler|Station|Date|Step|Seconds|Act|Finding",
    "'=Mara|Line 1|2027-03-01|1|0|Left glove → Cart|Calls for a cleaning",
    "'=Mara|Line 1|2027-03-01|2|75|Left glove → Device|Miss 1: not cleaned first",
  ]
}

test "the units download as a spreadsheet" with test_tabs {
  tab = report_of(by_both_gloves)
  tab.type("Lot", "L-2291")
  for unit, serial in ["SN 7, rework", "SN-8", " sn-8"] {
    tab.type("Serial of unit {unit + 1}", serial)
  }

  tab.reload()
  file = download(tab, "units")
  expect file.name == "glove-units-2027-03-01.csv"
  expect file.rows.map(row => row.join("|")) == [
    "Assembler|Station|Date|Lot|Unit|Serial|Status|Misses",
    "Unnamed assembler||2027-03-01|L-2291|1|SN 7, rework|Hold|1",
    "Unnamed assembler||2027-03-01|L-2291|2|SN-8|Hold|1, 2",
    "Unnamed assembler||2027-03-01|L-2291|3|sn-8|Not reached|",
  ]
}

// Every cell of either CSV that has the assembler, the station, the lot or the serial.
fn cells_for(typed: Str) -> List<Text> {
  var made = Observation {
    created: Clock.now(),
    rules: SiteRules(),
    assembler: typed,
    station: typed,
    lot: typed,
  }

  made.record.add(:join, made.created)
  made.record.set_serial(0, typed)
  (steps, units) = (to_csv(:steps, made), to_csv(:units, made))
  (step, unit) = (csv.rows(steps, ',')[1], csv.rows(units, ',')[1])
  [step[0], step[1], unit[0], unit[1], unit[3], unit[5]]
}

const months =
  "January February March April May June July August September October November December"

test "any month with a number gets a ', whichever of the four it's typed as" (number: u16) {
  for month in months.split(' ') {
    for word in [month, month.first_bytes(3)] {
      between = sim.one_of(["", " ", "-", "/"])
      code = sim.one_of(["{word}{between}{number}", "0{number}{between}{word}"])
      typed = sim.one_of([code, code.upper_ascii(), code.lower_ascii()])
      expect cells_for(" {typed} ") == List.filled(6, "'{typed}")
    }
  }
}

test "a number that a spreadsheet would change, or a formula, gets one ' in all four" {
  typed = each("0042", "3-1", "1E5", "12/2027", "1234567890123456789", "=1+1", "-12 March")
  expect cells_for(typed) == List.filled(6, "'{typed}")
}

test "nothing gets a ' for only being near a month and a number" {
  for typed in [
    "12", "May", "Mar-", "MARK12", "SEPT27", "AMAR12", "MAR12A", "A12MAR", "Mar.12", "Mar--12",
    "Mar  12", "Ma12", "Mar 1 2", "12-Mar-27", "May Li", "März 12", "é1", "Line 2",
  ] {
    expect cells_for(typed) == List.filled(6, "{typed}")
  }
}

test "a spreadsheet can't run a lot or a serial, or change it as a number" with test_tabs {
  (typed, written) = each(("=1+1", "'=1+1"), ("007", "'007"), ("1E5", "'1E5"), ("12", "12"))
  tab = open_tab("/")
  for field in ["Lot", "Serial"] { tab.type(field, typed) }
  left(tab, ["Device", "Finish and see the report"])
  row = download(tab, "units").rows[1]
  expect row[3] == written and row[5] == written
}

test "both CSVs put a ' before the codes that need one, and before no others" with test_tabs {
  (assembler, station, lot, mark) =
    each(("0042", "3-1", "JAN27", "'"), ("April", "Line 2", "L-2291", ""))
  tab = open_tab("/")
  for (field, text) in [("Assembler", assembler), ("Station", station), ("Lot", lot)] {
    tab.type(field, text)
  }

  for unit, serial in ["MAR12", "sep-27", "12 March", "007", "12", "SN-8", "MARK12"] {
    if unit > 0 { tab.click("Next unit") }
    tab.type("Serial", serial)
  }

  tab.click("Finish and see the report")
  (units, steps) = (download(tab, "units").rows[1..], download(tab, "steps").rows[1..])
  expect units.map(row => row[5])
    == ["'MAR12", "'sep-27", "'12 March", "'007", "12", "SN-8", "MARK12"]
  expect steps.size == 6 and units.all(row => row[3] == mark + lot)
  for row in units + steps {
    expect row[0] == mark + assembler and row[1] == mark + station
  }
}
