// Steps and questions that the page tests share.
import csv
import json
import test_tabs { BrowserTab, css, open_tab, wait }
import ./rules/acts { Act }
import ./rules/observation { Observation }
import ./rules/site_rules { SiteRules }

// Opens the pad ten minutes into some clean work, which ends with these acts. They're 6 s apart.
pub fn pad_after_100_steps(ending: [Act]) -> BrowserTab {
  var made = Observation { created: Clock.now(), rules: SiteRules() }
  for step, act in List.filled(100, Act.touch(:left, :device)) + ending {
    made.record.add(act, made.created + 6s * step)
  }

  tab = open_tab("/")
  tab.store_file("observations/made", json.encode(made).bytes)
  tab.reload()
  tab
}

// Opens the pad with these acts, which are 10 s apart.
pub fn pad_with(acts: [Act], rules: SiteRules = SiteRules()) -> BrowserTab {
  open_stored("/", acts, Observation { created: Clock.now(), rules })
}

// Opens the report of these acts, which are 10 s apart.
pub fn report_of(acts: [Act], rules: SiteRules = SiteRules()) -> BrowserTab {
  made = Observation { created: Clock.now(), rules, is_finished: true }
  open_stored("/?screen=reports&report=made", acts, made)
}

fn open_stored(address: Str, acts: [Act], take made: Observation) -> BrowserTab {
  for step, act in acts { made.record.add(act, made.created + 10s * step) }
  tab = open_tab("/")
  tab.store_file("observations/made", json.encode(made).bytes)
  tab.visit(address)
  tab
}

// Taps a hand, and then each of these things.
pub fn left(tab: BrowserTab, things: [Str]) { touch(tab, "Left glove", things) }

pub fn right(tab: BrowserTab, things: [Str]) { touch(tab, "Right glove", things) }

fn touch(tab: BrowserTab, glove: Str, things: [Str]) {
  tab.click(glove)
  for thing in things { tab.click(thing) }
}

// Presses each letter's key, wherever the cursor is.
pub fn press_each(tab: BrowserTab, letters: Str) {
  for letter in letters.chars { tab.press("{letter}") }
}

// Holds down a key, such as "n" or "ctrl+z", until it has repeated six times.
pub fn hold(tab: BrowserTab, chord: Str) {
  keys = chord.split('+').list()
  for key in keys { tab.key_down(key) }
  for _ in 0..6 { tab.key_repeat(keys[keys.size - 1]) }
  for key in reverse keys { tab.key_up(key) }
}

pub fn correct(tab: BrowserTab, step: Int, how: Str) {
  tab.click("Correct step {step}")
  tab.click(how)
}

pub fn add_before(tab: BrowserTab, step: Int) { correct(tab, step, "Add a step before this") }

// What the pad says of the current unit.
pub fn unit_on_pad(tab: BrowserTab) -> List<Text> { tab.texts(css(".unit > *")) }

pub fn glove_states(tab: BrowserTab) -> List<Text> { tab.texts(css(".glove .state")) }

pub fn contaminated(tab: BrowserTab) -> List<Text> { tab.texts(css(".thing[data-load] .name")) }

// The cleanings that were needed, done in time and missed.
pub fn figures(tab: BrowserTab) -> List<Text> { tab.texts(css(".figures dd")) }

// The pad's log, from the oldest step.
pub fn logged(tab: BrowserTab) -> List<Text> { tab.texts(css(".log .act")).reversed() }

// The times in the pad's log, from the oldest step.
pub fn logged_times(tab: BrowserTab) -> List<Text> { tab.texts(css(".log .time")).reversed() }

// The sides on which the timeline shows that it has more, by an arrow in the frame and its words.
pub fn hints(tab: BrowserTab) -> List<Text> {
  wait(200ms)
  (frame, covers) = (tab.bounding_box(css(".scroller")), tab.bounding_boxes(css(".cover")))
  var sides = List<Text>()
  for end, side in ["earlier", "later"] {
    arrow = tab.bounding_box(css(".more .{side}"))
    is_shown = arrow.overlaps(frame) and (arrow.x - covers[end].x).abs() > 1.0
    expect tab.is_visible(css(".more .{side} b")) == is_shown
    if is_shown { sides.push(side) }
  }

  sides
}

// One column of the open report's table of units.
pub fn unit_column(tab: BrowserTab, heading: Str) -> List<Text> {
  at = tab.texts(css(".units th")).find(heading) else panic("there's no such column")
  tab.texts(css(".units td:nth-child({at + 1})"))
}

pub fn serials_in_report(tab: BrowserTab) -> List<Text> {
  List.filled_by(tab.count(css(".serial")), unit => tab.value("Serial of unit {unit + 1}"))
}

// Each unit's serial and status. Looking at the report this way leaves the pad's Undo as it is.
pub fn units(tab: BrowserTab) -> List<Text> {
  tab.click("Reports")
  tab.click("Unnamed assembler")
  (serials, statuses) = (serials_in_report(tab), unit_column(tab, "Status"))
  tab.click("Observe")
  List.filled_by(serials.size, unit => "{serials[unit]}: {statuses[unit]}")
}

// The fields in one column of the CSV that the open report downloads.
pub fn downloaded(tab: BrowserTab, column: Str) -> List<Text> {
  tab.click("Download steps")
  file = tab.downloads().last() else panic("nothing was downloaded")
  rows = csv.rows(file.body.utf8_lossy(), ',')
  at = rows[0].find(column) else panic("there's no such column")
  rows[1..].map(row => row[at])
}

// The starting rules, as they were saved before there were units.
pub fn rules_before_units() -> Text {
  things = [
    ("face", "Face", "change_after"),
    ("gown", "Gown", "clean_after"),
    ("cart", "Cart", "clean_after"),
    ("bin", "Waste bin", "change_after"),
    ("phone", "Phone", "clean_after"),
    ("computer", "Computer", "clean_after"),
    ("microscope", "Microscope", "tool"),
    ("adhesive", "Adhesive", "tool"),
    ("tweezers", "Tweezers", "tool"),
    ("driver", "Driver", "tool"),
    ("device", "Device", "product"),
    ("parts", "Parts tray", "product"),
    ("pouch", "Pouch", "product"),
    ("cutters", "Cutters", "tool"),
    ("logbook", "Logbook", "shared"),
    ("bench_top", "Bench top", "shared"),
  ].map(((spot, name, role)) => {
    json.fill(`[?,{"name":?,"picture":?,"role":?,"is_present":true}]`, spot, name, spot, role)
  })

  `{"things":[` + things.join(",") + "]}"
}
