// An observation's steps and units as CSV, for a training record.
import csv
import locale
import time
import ./rules/observation { Observation }
import ./rules/units { all_units }
import ./wording

// Without this at the start, Excel garbles every letter that isn't ASCII.
const byte_order_mark = "\u{feff}"

// The two CSVs of a report.
pub type Sheet = steps | units

data Cell { text: Text, format: csv.ColumnFormat }

pub fn to_csv(sheet: Sheet, observation: Observation) -> Text {
  match sheet {
    :steps => write(observation, ["Step", "Seconds", "Act", "Finding"], step_rows(observation))
    :units =>
      write(observation, ["Lot", "Unit", "Serial", "Status", "Misses"], unit_rows(observation))
  }
}

fn step_rows(observation: Observation) -> List<List<Cell>> {
  findings = observation.findings()
  List.filled_by(findings.acts.size, step => [
    plain("{step + 1}"),
    plain("{observation.record.elapsed(step).ms() / 1000}"),
    plain(wording.describe_step(findings, step)),
    plain(wording.describe_verdict(findings, findings.verdict(step))),
  ])
}

fn unit_rows(observation: Observation) -> List<List<Cell>> {
  (units, lot) = (all_units(observation.findings()), typed(observation.lot))
  List.filled_by(units.size, index => [
    lot,
    plain("{index + 1}"),
    typed(observation.record.serials[index]),
    plain(wording.status_title(units[index].status)),
    plain(wording.miss_numbers(units[index].misses)),
  ])
}

// Every row begins with who was observed, where and when.
fn write(observation: Observation, headings: [Text], rows: [List<Cell>]) -> Text {
  start: List<Cell> = [
    typed(wording.assembler_name(observation)),
    typed(observation.station),
    plain("{local_date(observation)}"),
  ]
  var out = csv.Writer.for_people(',')
  out.write_row(["Assembler", "Station", "Date"] + headings)
  for row in rows {
    // Unlike `write_row`, this takes a format for each cell, as the serials need.
    cells = (copy start) + row
    out.write_row_with_nulls(cells.map(it => it.text), [], kinds: cells.map(it => it.format))
  }

  byte_order_mark + out.take_text()
}

fn plain(take text: Text) -> Cell { Cell { text, format: :general } }

// A cell that the trainer typed. As words, 007 gets a ' and SN-8 doesn't, but MAR12 would be left
// to become a date.
fn typed(as_typed: Str) -> Cell {
  text = as_typed.trim()
  Cell { text, format: if is_month_and_number(text.lower_ascii()) { :codes } else { :words } }
}

const month_spellings =
  time.month_names.flat_map(name => [name.lower_ascii(), name.first_bytes(3).lower_ascii()])

fn is_month_and_number(text: Str) -> Bool {
  month_spellings.any(month => ["", " ", "-", "/"].any(between => {
    rest = text.strip_prefix("{month}{between}")
      else text.strip_suffix("{between}{month}")
      else return false
    not rest.is_empty() and rest.bytes.all(byte => byte.is_digit())
  }))
}

pub fn file_name(sheet: Sheet, observation: Observation) -> Text {
  "glove-{sheet.name}-{local_date(observation)}.csv"
}

fn local_date(observation: Observation) -> time.Date {
  locale.local_date(observation.started()) else time.date(observation.started())
}
