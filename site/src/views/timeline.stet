// A whole observation at a glance, with a lane for each place and a column for each step.
import icons { Icon }
import ../rules/acts { Place }
import ../rules/findings { Findings }
import ../rules/lanes
import ../rules/observation { Record }
import ../rules/site_rules { is_overlong }
import ../rules/units { Unit }
import ../wording

const least_step_width = 20

// With many more, the current step would be off the edge of a narrow phone.
const earlier_steps_in_view = 6

pub view Timeline(findings: Findings, record: Record, units: [Unit], current: Size, on.pick: Size) {
  live places = lanes.lanes(findings)
  live count = findings.acts.size

  task keep_current_in_view {
    restart on current

    Window.scroll("timeline", max(0, current - earlier_steps_in_view) * least_step_width, 0)
  }

  <figure class="timeline">
    <div
      id="timeline"
      class="scroller"
      role="img"
      aria-label="Where contamination may have been at each step"
    >
      <div class="chart" class.has-units={not units.is_empty()}>
        if not units.is_empty() { <UnitStarts record={record} units={units}/> }
        <ul class="labels" aria-hidden="true">
          for i, place in @places key i {
            name = wording.place_name(findings.rules, place)
            <li class.glove={place is :glove(_)} class.overlong={is_overlong(name)}>{name}</li>
          }
        </ul>
        // A click is only a shortcut here. The replay's slider does the same by the keys.
        <svg
          role="presentation"
          style.min-width="{@count * least_step_width}px"
          on.click={on.pick((event.x / event.width * F64(@count)).to_int_clamped(0, @count - 1))}
        >
          <rect
            class="current"
            x="{across(current, @count) - across(0, @count)}%"
            width="{100.0 / F64(@count)}%"
            height="100%"
            rx="5"
          />
          for i, place in @places key i {
            <Lane findings={findings} place={place} y={middle(@places, place)}/>
          }
          for step in 0..@count {
            if findings.acts[step] == :next_unit {
              <UnitMark findings={findings} places={@places} step={step}/>
            } else {
              <Mark findings={findings} places={@places} step={step}/>
            }
          }
        </svg>
        <MoreHints/>
      </div>
    </div>
    <Legend/>
  </figure>
}

// How far across the middle of a step's column is, as a percentage.
fn across(step: Int, count: Int) -> F64 { min(100.0, (F64(step) + 0.5) * 100.0 / F64(count)) }

// How far down the middle of a place's lane is, as a percentage.
fn middle(places: [Place], place: Place) -> F64 {
  across(places.find(place) else panic("every place that's touched has a lane"), places.size)
}

// The grid has two columns for each step, so that a label can begin at its middle. A label that
// has no room goes down a row. On paper the steps are squeezed together, so it takes up more of
// them.
view UnitStarts(record: Record, units: [Unit]) {
  live halves = 2 * record.entries.size

  <div class="corner"></div>
  <ol class="starts" style.--halves={@halves} style.--halves-on-paper={max(6, @halves.ceil_div(8))}>
    for index, unit in units key index {
      <li style.--column={if index == 0 { 1 } else { 2 * unit.start + 2 }}>
        <b>"Unit {index + 1}"</b>" {wording.start_time(record, unit)}"
      </li>
    }
  </ol>
}

view Lane(findings: Findings, place: Place, y: F64) {
  live count = findings.acts.size

  <line class="lane" class.glove={place is :glove(_)} x1="0" x2="100%" y1="{y}%" y2="{y}%"/>
  for span in lanes.spans(findings, place) key span.from {
    <line
      class="span"
      data-load={span.load}
      x1="{across(span.from, @count)}%"
      x2="{across(span.to, @count)}%"
      y1="{y}%"
      y2="{y}%"
    />
  }
}

view Mark(findings: Findings, places: [Place], step: Size) {
  act = findings.acts[step]
  (from, to) = lanes.ends(act) else panic("a new unit has a mark of its own")
  (x, y1, y2) = (across(step, findings.acts.size), middle(places, from), middle(places, to))

  if from == to {
    <circle class="cleared" class.changed={act is :change(_)} cx="{x}%" cy="{y1}%" r="5.5"/>
  } else {
    <g class="touch" data-load={findings.load(from, step + 1)}>
      <line x1="{x}%" x2="{x}%" y1="{y1}%" y2="{y2}%"/>
      <circle cx="{x}%" cy="{y1}%" r="3.5"/>
      <circle cx="{x}%" cy="{y2}%" r="3.5"/>
      if findings.misses.find_where(miss => miss.step == step) is some(index) {
        <circle class="miss" cx="{x}%" cy="{y2}%" r="10"/>
        <text x="{x}%" y="{y2}%">{index + 1}</text>
      }
    </g>
  }
}

view UnitMark(findings: Findings, places: [Place], step: Size) {
  x = across(step, findings.acts.size)

  <line class="unit-start" x1="{x}%" x2="{x}%" y1="0" y2="100%"/>
  for i, place in places key i {
    if place is :thing(spot) and findings.rules.is_part_of_unit(spot) {
      <circle class="cleared" cx="{x}%" cy="{middle(places, place)}%" r="5.5"/>
    }
  }
}

// Each arrow sticks to its side of the frame, and slides under a cover at that end of the chart.
view MoreHints() {
  <div class="more screen-only">
    <i class="cover"></i>
    <span class="earlier"><Icon name={icons.chevrons_left}/><b>"Scroll for more"</b></span>
    <span class="later"><Icon name={icons.chevrons_right}/><b>"Scroll for more"</b></span>
    <i class="cover"></i>
  </div>
}

view Legend() {
  <figcaption>
    <span><i class="key bar" data-load="clean"></i>"Comes off with a cleaning"</span>
    <span><i class="key bar" data-load="change"></i>"Takes a glove change"</span>
    <span><i class="key ring"></i>"Cleaned, wiped or replaced"</span>
    <span><i class="key ring changed"></i>"Glove changed"</span>
    <span><i class="key number">"1"</i>"Miss"</span>
  </figcaption>
}
