// An observation's steps and units as CSV, for a training record.
import csv
import locale
import time
import ./rules/observation { Observation }
import ./rules/units { all_units }
import ./wording

// Without this at the start, Excel garbles every letter that isn't ASCII.
const byte_order_mark = "\u{feff}"

pub fn steps_csv(observation: Observation) -> Text {
  findings = observation.findings()
  date = local_date(observation)
  var out = csv.Writer.for_people(',')
  out.write_row(["Assembler", "Station", "Date", "Step", "Seconds", "Act", "Finding"])
  for step in 0..findings.acts.size {
    out.write_row([
      wording.assembler_name(observation),
      observation.station.trim(),
      "{date}",
      "{step + 1}",
      "{observation.record.elapsed(step).ms() / 1000}",
      wording.describe_step(findings, step),
      wording.describe_verdict(findings, findings.verdict(step)),
    ])
  }

  byte_order_mark + out.take_text()
}

pub fn units_csv(observation: Observation) -> Text {
  date = local_date(observation)

  // The lot and the serial are words, so that a spreadsheet doesn't turn 007 into 7.
  var out =
    csv.Writer.for_people(',', columns: [:general, :general, :general, :words, :general, :words])
  out.write_row(["Assembler", "Station", "Date", "Lot", "Unit", "Serial", "Status", "Misses"])
  for index, unit in all_units(observation.findings()) {
    out.write_row([
      wording.assembler_name(observation),
      observation.station.trim(),
      "{date}",
      observation.lot.trim(),
      "{index + 1}",
      observation.record.serials[index].trim(),
      wording.status_title(unit.status),
      wording.miss_numbers(unit.misses),
    ])
  }

  byte_order_mark + out.take_text()
}

pub fn file_name(kind: Str, observation: Observation) -> Text {
  "glove-{kind}-{local_date(observation)}.csv"
}

fn local_date(observation: Observation) -> time.Date {
  locale.local_date(observation.started()) else time.date(observation.started())
}
