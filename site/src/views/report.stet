// What an observation found, for the trainer to go through with the assembler.
import browser
import icons { Icon }
import locale
import router
import ../pad
import ../rules/acts { Hand }
import ../rules/findings { Findings }
import ../rules/jobs { jobs_left }
import ../rules/observation { Observation }
import ../rules/units { Holds, Unit, all_units, holds }
import ../saved
import ../spreadsheet { Sheet }
import ../wording
import ./concern { Concern }
import ./figures { Figures }
import ./replay { Replay }
import ./unit_table { UnitTable }
import ./warnings { UnavailableReports }

pub view ReportScreen(id: Text) {
  <main class="flow report">
    if saved.observations.get(id) is some(observation) {
      <Report id={id} observation={observation}/>
    } else if saved.are_reports_unavailable {
      <h1>"This report can't be read"</h1>
      <UnavailableReports/>
    } else if saved.unreadable_ids.has(id) {
      <h1>"This report can't be read"</h1>
      <p>"It's damaged, or another version of the page saved it. It has been left as it is."</p>
    } else {
      <h1>"No such report"</h1>
      <p>"It was deleted, or it's kept in another browser."</p>
    }
  </main>
}

view Report(id: Text, observation: Observation) {
  // These are apart, so that typing a note or a serial doesn't work the findings out again.
  live rules = observation.rules
  live record = observation.record
  live recorded_acts = @record.acts()
  live findings = Findings(@rules, @recorded_acts)

  // A report's only serial may be erased to type another, and its field mustn't go meanwhile.
  var is_in_table = false
  live has_units = @record.has_units() or @is_in_table

  // This is empty if the report says nothing of units.
  live units: List<Unit> = if @has_units { all_units(@findings) } else { [] }
  live to_hold: Holds? = if @has_units { holds(@units) } else { none }

  // The replay opens on the first miss.
  var position: Size = @findings.misses.first()?.step else 0

  fn replay_from(step: Size) {
    @position = step
    Window.scroll_to("replay")
  }

  <Heading id={id} observation={observation}/>
  <Summary findings={@findings} to_hold={@to_hold}/>
  if @has_units {
    <section on.focusin={@is_in_table = true} on.focusout={@is_in_table = false}>
      <UnitsHeading id={id} observation={observation}/>
      <UnitTable
        id={id}
        rules={@rules}
        record={@record}
        units={@units}
        on.replay={replay_from(value)}
      />
    </section>
  }
  if not @findings.misses.is_empty() {
    <section>
      <h2>"Missed cleanings"</h2>
      for index in 0..@findings.misses.size {
        <Concern
          findings={@findings}
          record={@record}
          units={@units}
          index={index}
          on.replay={replay_from(value)}
        />
      }
    </section>
  }
  if not @findings.acts.is_empty() {
    <section id="replay">
      <h2>"Step by step"</h2>
      <Replay findings={@findings} record={@record} units={@units} position={edit @position}/>
    </section>
  }
  <div class="columns">
    <LeftOver findings={@findings} to_hold={@to_hold}/>
    <section>
      <h2>"Coaching notes"</h2>
      <textarea
        aria-label="Coaching notes"
        placeholder="What went well, and what to practice"
        value={observation.notes}
        on.input={saved.set_notes(id, value)}
      ></textarea>
    </section>
  </div>
}

view Heading(id: Text, observation: Observation) {
  fn reopen() {
    pad.reopen(id)
    router.push("/")
  }

  <title>"{wording.assembler_name(observation)}: glove report"</title>
  <header>
    <hgroup>
      <h1>{wording.assembler_name(observation)}</h1>
      <p>{particulars(observation)}</p>
      <p>"Times are from the first step."</p>
    </hgroup>
    <div class="row screen-only">
      <button class="ghost" on.click={reopen()}>
        <Icon name={icons.pencil}/>"Reopen on the pad"
      </button>
      <DownloadButton sheet={:steps} observation={observation}/>
      <button class="primary" on.click={Window.print()}><Icon name={icons.printer}/>"Print"</button>
    </div>
  </header>
}

view UnitsHeading(id: Text, observation: Observation) {
  <header>
    <h2>"Units"</h2>
    <div class="row screen-only">
      <label class="lot">
        "Lot"
        <input autocomplete="off" value={observation.lot} on.input={saved.set_lot(id, value)}/>
      </label>
      <DownloadButton sheet={:units} observation={observation}/>
    </div>
  </header>
}

view DownloadButton(sheet: Sheet, observation: Observation) {
  fn download() {
    name = spreadsheet.file_name(sheet, observation)
    Files.download(File([spreadsheet.to_csv(sheet, observation)], name))
  }

  <button class="ghost" on.click={download()}>
    <Icon name={icons.download}/>"Download {sheet.name}"
  </button>
}

fn particulars(observation: Observation) -> Text {
  steps = observation.record.entries.size.with_noun("step", "steps")
  parts: List<Text> = [
    observation.station.trim(),
    if observation.lot.is_blank() { "" } else { "Lot {observation.lot.trim()}" },
    locale.date_time(observation.started()),
    "{steps} in {wording.length(observation.record)}",
  ]
  parts.filter(part => not part.is_empty()).join(" · ")
}

view Summary(findings: Findings, to_hold: Holds?) {
  live tally = findings.tally()
  live products = findings.products_reached()

  <div class="summary">
    <div>
      <p class="headline">
        match @tally.percent_in_time() {
          none => "No cleaning was missed."
          some(100) => "Every cleaning that was needed was done in time."
          some(percent) => "{percent}% of the needed cleanings were done in time."
        }
      </p>
      if @products.is_empty() {
        <p class="products success">"No recorded touch brought contamination to product."</p>
      } else {
        <p class="products danger">
          "Contamination may have reached product: {wording.thing_names(findings.rules, @products)}."
        </p>
      }
      if to_hold is some(it) {
        <p class="holds" class.danger={not it.held.is_empty()}>{wording.describe_holds(it)}</p>
      }
      for hand in Hand.all if findings.due(hand, findings.acts.size) is not none {
        <p class="muted">
          "The {hand.name} glove was still due when the record ended, which isn't counted."
        </p>
      }
    </div>
    <Figures tally={@tally}/>
  </div>
}

view LeftOver(findings: Findings, to_hold: Holds?) {
  live left = jobs_left(findings)

  <section>
    <h2>"Before work goes on"</h2>
    if @left.is_empty() {
      <p>"The record ends with the gloves and the bench clear."</p>
    } else {
      <ul class="jobs">
        if to_hold is some(it) and not it.held.is_empty() { <li>{wording.describe_holds(it)}</li> }
        for i, job in @left key i { <li>{wording.describe_job(findings.rules, job)}</li> }
      </ul>
    }
  </section>
}
