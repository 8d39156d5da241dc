// An observation's steps and units as CSV, for a training record.
import csv
import locale
import time
import ./rules/observation { Observation }
import ./rules/units { all_units }
import ./wording

// Without this at the start, Excel garbles every letter that isn't ASCII.
const byte_order_mark = "\u{feff}"

pub fn steps_csv(observation: Observation) -> Text {
  findings = observation.findings()
  date = local_date(observation)
  (assembler, station) = (wording.assembler_name(observation), observation.station.trim())
  var out = csv.Writer.for_people(',', columns: [format_for(assembler), format_for(station)])
  out.write_row(["Assembler", "Station", "Date", "Step", "Seconds", "Act", "Finding"])
  for step in 0..findings.acts.size {
    out.write_row([
      assembler,
      station,
      "{date}",
      "{step + 1}",
      "{observation.record.elapsed(step).ms() / 1000}",
      wording.describe_step(findings, step),
      wording.describe_verdict(findings, findings.verdict(step)),
    ])
  }

  byte_order_mark + out.take_text()
}

pub fn units_csv(observation: Observation) -> Text {
  date = local_date(observation)
  (assembler, station) = (wording.assembler_name(observation), observation.station.trim())
  lot = observation.lot.trim()
  var out = row(["Assembler", "Station", "Date", "Lot", "Unit", "Serial", "Status", "Misses"], [])
  for index, unit in all_units(observation.findings()) {
    serial = observation.record.serials[index].trim()
    out.add(
      row(
        [
          assembler,
          station,
          "{date}",
          lot,
          "{index + 1}",
          serial,
          wording.status_title(unit.status),
          wording.miss_numbers(unit.misses),
        ],
        [
          format_for(assembler),
          format_for(station),
          :general,
          format_for(lot),
          :general,
          format_for(serial),
        ],
      )
    )
  }

  byte_order_mark + out
}

// A writer's formats are fixed, and each serial needs its own.
fn row(cells: [Text], take formats: List<csv.ColumnFormat>) -> Text {
  var out = csv.Writer.for_people(',', columns: formats)
  out.write_row(cells)
  out.take_text()
}

// As words, 007 gets a ' and SN-8 doesn't, but MAR12 would be left to become a date.
fn format_for(typed: Str) -> csv.ColumnFormat {
  if is_month_and_number(typed.lower_ascii()) { :codes } else { :words }
}

const month_spellings =
  time.month_names.flat_map(name => [name.lower_ascii(), name.first_bytes(3).lower_ascii()])

fn is_month_and_number(text: Str) -> Bool {
  month_spellings.any(month => ["", " ", "-", "/"].any(between => {
    rest = text.strip_prefix("{month}{between}")
      else text.strip_suffix("{between}{month}")
      else return false
    not rest.is_empty() and rest.bytes.all(byte => byte.is_digit())
  }))
}

pub fn file_name(kind: Str, observation: Observation) -> Text {
  "glove-{kind}-{local_date(observation)}.csv"
}

fn local_date(observation: Observation) -> time.Date {
  locale.local_date(observation.started()) else time.date(observation.started())
}
