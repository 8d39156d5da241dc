// Each unit in a report, with its serial and whether to hold it.
import fields
import icons { Icon }
import extra/data_table { Query }
import ../rules/observation { Record }
import ../rules/serials
import ../rules/site_rules { SiteRules }
import ../rules/units { Unit }
import ../saved
import ../wording

data Row {
  unit: Size,
  number: Text,
  start: Text,
  status: Text,
  held_at: Size?,
  held_by: Text = "",
  misses: Text,
}

pub Row is fields.Fields

fn row_for(rules: SiteRules, record: Record, index: Size, unit: Unit) -> Row {
  var row = Row {
    unit: index,
    number: "{index + 1}",
    start: wording.start_time(record, unit),
    status: wording.status_title(unit.status),
    held_at: none,
    misses: wording.miss_numbers(unit.misses),
  }

  if unit.status is :hold(first) {
    row.held_at = first.step
    row.held_by = "{rules.thing(first.product).name} at {wording.step_time(record, first.step)}"
  }

  row
}

pub view UnitTable(id: Text, rules: SiteRules, record: Record, units: [Unit], on.replay: Size) {
  live typed = record.serials
  live repeats = serials.repeats(@typed)
  live rows = List.filled_by(units.size, index => row_for(rules, record, index, units[index]))
  live columns = [
    data_table.column("number", "Unit", sortable: false),
    data_table.column("serial", "Serial", cell_class: "wrap", has_data: false),
    data_table.column("start", "Start", sortable: false),
    data_table.column("status", "Status", sortable: false),
    data_table.column("held_by", "Held by", sortable: false, cell_class: "wrap"),
    data_table.column("misses", "Misses", sortable: false, cell_class: "wrap"),
    data_table.actions_column("Replay", width: 104),
  ]

  // One page has every row, so that the table prints whole.
  live table = data_table.table(@rows, row => row.number, @columns, Query { page_size: units.size })

  <data_table.Table table={@table} label="Units" class="units">
    view cell(row, field) {
      match field {
        "number" => <span><span class="card-only">"Unit "</span>{row.number}</span>
        "serial" => {
          <div>
            <SerialField id={id} unit={row.unit} serial={@typed[row.unit]}/>
            if @repeats[row.unit] { <span class="badge warning">"Repeated serial"</span> }
          </div>
        }
        "status" => <span class.hold={row.held_at is not none}>{row.status}</span>
        "actions" => if row.held_at is some(step) {
          <button
            class="ghost small screen-only"
            aria-label="Replay unit {row.number}"
            on.click={on.replay(step)}
          >
            <Icon name={icons.history}/>"Replay"
          </button>
        }
        else => "{@table.cell_text(row, field)}"
      }
    }
  </data_table.Table>
}

// An input would cut a long serial short. This wraps, and is as tall as the copy under it, which is
// also what prints.
view SerialField(id: Text, unit: Size, serial: Text) {
  <div class="serial">
    <span>{serial}</span>
    <textarea
      rows="1"
      class="screen-only"
      aria-label="Serial of unit {unit + 1}"
      autocapitalize="off"
      spellcheck="false"
      value={serial}
      on.keydown.enter.prevent={{}}
      on.input={saved.set_serial(id, unit, value.replace("\n", " "))}
    ></textarea>
  </div>
}
