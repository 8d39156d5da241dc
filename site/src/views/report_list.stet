// The Reports screen, which lists every observation that this browser has kept.
import fields
import icons { Icon }
import locale
import extra/data_table { DataTable }
import widgets/dialog
import ../pad
import ../rules/observation { Observation }
import ../saved
import ../wording
import ./example_button { ExampleButton }
import ./warnings { UnavailableReports }

data Row {
  id: Text,
  assembler: Text,
  station: Text,
  lot: Text,
  started: Moment,
  steps: Int,
  needed: Int,
  missed: Int,
  percent: Int?,
}

pub Row is fields.Fields

fn row_for(id: Str, observation: Observation) -> Row {
  tally = observation.findings().tally()
  Row {
    id,
    assembler: wording.assembler_name(observation),
    station: observation.station.trim(),
    lot: observation.lot.trim(),
    started: observation.started(),
    steps: observation.record.entries.size,
    needed: tally.needed(),
    missed: tally.missed,
    percent: tally.percent_in_time(),
  }
}

pub view ReportListScreen() {
  live rows = saved.observations.map((id, observation) => row_for(id, observation))
  live columns = [
    data_table.column("assembler", "Assembler", also_shows: ["lot"]),
    data_table.column("station", "Station"),
    data_table.column("started", "Started", searchable: false),
    data_table.column("steps", "Steps", searchable: false),
    data_table.column("needed", "Needed", searchable: false),
    data_table.column("missed", "Missed", searchable: false),
    data_table.column("percent", "In time", searchable: false),
    data_table.actions_column("Delete"),
  ]
  live table = data_table.table(@rows, row => row.id, @columns, default_sort: "-started")

  <title>"Reports: Glove Touch Observer"</title>
  <main class="flow">
    <header>
      <hgroup>
        <h1>"Reports"</h1><p>"They live only in this browser, and are never sent anywhere."</p>
      </hgroup>
    </header>
    <UnavailableReports/>
    if not saved.unreadable_ids.is_empty() {
      <p class="alert warning">
        "{saved.unreadable_ids.size.with_noun("report is", "reports are")} saved in this browser, but can't be read."
      </p>
    }
    if not @rows.is_empty() {
      <DataTable table={@table} label="Reports">
        view cell(row, field) {
          match field {
            "assembler" => {
              <a class="row-link" href="/?screen=reports&report={row.id}">{row.assembler}</a>
              if saved.pad_id == row.id { " " <span class="badge primary">"On the pad"</span> }
              if not row.lot.is_empty() { <div class="muted lot">"Lot {row.lot}"</div> }
            }
            "started" => "{locale.date_time(row.started)}"
            "percent" => if row.percent is some(percent) { "{percent}%" } else { "–" }
            "actions" => <DeleteButton row={row}/>
            else => "{@table.cell_text(row, field)}"
          }
        }
      </DataTable>
    } else if saved.unreadable_ids.is_empty() and not saved.are_reports_unavailable {
      <div class="empty">
        <p>"There are no reports yet. Each observation that you make is listed here."</p>
        <ExampleButton/>
      </div>
    }
  </main>
}

view DeleteButton(row: Row) {
  <button class="ghost icon" aria-label="Delete {row.assembler}" on.click={ask_to_delete(row)}>
    <Icon name={icons.trash}/>
  </button>
}

action ask_to_delete(row: Row) {
  skip if running

  if await confirm_deleting(row) { pad.delete(row.id) }
}

fn confirm_deleting(row: Row) -> Bool {
  claim if result { dialog.confirm returned true }

  detail = "{row.assembler}, {locale.date_time(row.started)}. This can't be undone."
  await dialog.confirm(
    "Delete this report?",
    detail: detail,
    accept: "Delete",
    is_destructive: true,
  )
}
