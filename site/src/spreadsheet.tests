import messages
import sim
import ./rules/site_rules { SiteRules }

with Intl = messages.English {}

// Every cell of either CSV that has the assembler, the station, the lot or the serial.
fn cells_for(typed: Str) -> List<Text> {
  var made = Observation {
    created: Clock.now(),
    rules: SiteRules(),
    assembler: typed,
    station: typed,
    lot: typed,
  }

  made.record.add(:join, made.created)
  made.record.set_serial(0, typed)
  (step, unit) = (csv.rows(steps_csv(made), ',')[1], csv.rows(units_csv(made), ',')[1])
  [step[0], step[1], unit[0], unit[1], unit[3], unit[5]]
}

const months =
  "January February March April May June July August September October November December"

test "any month with a number gets a ', whichever of the four it's typed as" (number: u16) {
  for month in months.split(' ') {
    for word in [month, month.first_bytes(3)] {
      between = sim.one_of(["", " ", "-", "/"])
      code = sim.one_of(["{word}{between}{number}", "0{number}{between}{word}"])
      typed = sim.one_of([code, code.upper_ascii(), code.lower_ascii()])
      expect cells_for(" {typed} ") == List.filled(6, "'{typed}")
    }
  }
}

test "a number that a spreadsheet would change, or a formula, gets one ' in all four" {
  typed = each("0042", "3-1", "1E5", "12/2027", "1234567890123456789", "=1+1", "-12 March")
  expect cells_for(typed) == List.filled(6, "'{typed}")
}

test "nothing gets a ' for only being near a month and a number" {
  for typed in [
    "12", "May", "Mar-", "MARK12", "SEPT27", "AMAR12", "MAR12A", "A12MAR", "Mar.12", "Mar--12",
    "Mar  12", "Ma12", "Mar 1 2", "12-Mar-27", "May Li", "März 12", "é1", "Line 2",
  ] {
    expect cells_for(typed) == List.filled(6, "{typed}")
  }
}
