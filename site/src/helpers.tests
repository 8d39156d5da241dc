// The helpers that the page tests share. This file has no tests.
import csv
import json
import test_tabs { BrowserTab, css, open_tab, wait }
import ./rules/acts { Act }
import ./rules/observation { Observation }
import ./rules/site_rules { SiteRules }

// Opens the pad with these acts on it.
pub fn pad_with(acts: [Act], rules: SiteRules = SiteRules(), apart: Duration = 10s) -> BrowserTab {
  open_stored("/", json.encode(observation_of(acts, rules, apart)))
}

// Opens the pad ten minutes into some clean work, which ends with these acts.
pub fn pad_after_100_steps(ending: [Act]) -> BrowserTab {
  pad_with(List.filled(100, Act.touch(:left, :device)) + ending, apart: 6s)
}

// Opens the finished report of these acts.
pub fn report_of(acts: [Act], rules: SiteRules = SiteRules(), apart: Duration = 10s) -> BrowserTab {
  stored_report(json.encode(Observation {
    ..observation_of(acts, rules, apart),
    is_finished: true,
  }))
}

// Opens the report that's stored as this text.
pub fn stored_report(text: Str) -> BrowserTab { open_stored(report_address, text) }

// Where the report is for the observation that these helpers store.
pub const report_address = "/?screen=reports&report=made"

fn observation_of(acts: [Act], rules: SiteRules, apart: Duration) -> Observation {
  var made = Observation { created: Clock.now(), rules }
  for step, act in acts { made.record.add(act, made.created + apart * step) }
  made
}

fn open_stored(address: Str, text: Str) -> BrowserTab {
  tab = open_tab("/")
  tab.store_file("observations/made", text.bytes)
  tab.visit(address)
  tab
}

// Taps a hand, and then each of these things.
pub fn left(tab: BrowserTab, things: [Str]) { touch(tab, "Left glove", things) }

pub fn right(tab: BrowserTab, things: [Str]) { touch(tab, "Right glove", things) }

fn touch(tab: BrowserTab, glove: Str, things: [Str]) {
  tab.click(glove)
  for thing in things { tab.click(thing) }
}

// Presses each letter's key, wherever the cursor is.
pub fn press_each(tab: BrowserTab, letters: Str) {
  for letter in letters.chars { tab.press("{letter}") }
}

// Holds down a key, such as "n" or "ctrl+z", until it has repeated six times.
pub fn hold(tab: BrowserTab, chord: Str) {
  keys = chord.split('+').list()
  for key in keys { tab.key_down(key) }
  for _ in 0..6 { tab.key_repeat(keys[keys.size - 1]) }
  for key in reverse keys { tab.key_up(key) }
}

pub fn correct(tab: BrowserTab, step: Int, how: Str) {
  tab.click("Correct step {step}")
  tab.click(how)
}

pub fn add_before(tab: BrowserTab, step: Int) { correct(tab, step, "Add a step before this") }

// What the pad says of the current unit.
pub fn unit_on_pad(tab: BrowserTab) -> List<Text> { tab.texts(css(".unit > *")) }

pub fn glove_states(tab: BrowserTab) -> List<Text> { tab.texts(css(".glove .state")) }

pub fn contaminated(tab: BrowserTab) -> List<Text> { tab.texts(css(".thing[data-load] .name")) }

// The cleanings that were needed, done in time and missed.
pub fn figures(tab: BrowserTab) -> List<Text> { tab.texts(css(".figures dd")) }

// The pad's log, from the oldest step.
pub fn logged(tab: BrowserTab) -> List<Text> { tab.texts(css(".log .act")).reversed() }

// A step's words in the log, and its finding if it has one.
pub fn log_row(tab: BrowserTab, step: Int) -> List<Text> {
  tab.texts(css(".step:nth-last-child({step}) > div > *"))
}

// The times in the pad's log, from the oldest step.
pub fn logged_times(tab: BrowserTab) -> List<Text> { tab.texts(css(".log .time")).reversed() }

// The sides on which the timeline shows that it has more, by an arrow in the frame and its words.
pub fn hints(tab: BrowserTab) -> List<Text> {
  wait(200ms)
  (frame, covers) = (tab.bounding_box(css(".scroller")), tab.bounding_boxes(css(".cover")))
  var sides = List<Text>()
  for end, side in ["earlier", "later"] {
    arrow = tab.bounding_box(css(".more .{side}"))
    is_shown = arrow.overlaps(frame) and (arrow.x - covers[end].x).abs() > 1.0
    expect tab.is_visible(css(".more .{side} b")) == is_shown
    if is_shown { sides.push(side) }
  }

  sides
}

// One column of the open report's table of units.
pub fn unit_column(tab: BrowserTab, heading: Str) -> List<Text> {
  at = tab.texts(css(".units th")).find(heading) else panic("there's no such column")
  tab.texts(css(".units td:nth-child({at + 1})"))
}

pub fn serials_in_report(tab: BrowserTab) -> List<Text> {
  List.filled_by(tab.count(css(".serial")), unit => tab.value("Serial of unit {unit + 1}"))
}

// Goes from the pad to its report, looks, and comes back. That leaves the pad's Undo as it is.
pub fn in_report<T>(tab: BrowserTab, look: fn() -> T) -> T {
  for link in ["Reports", "Unnamed assembler"] { tab.click(link) }
  found = look()
  tab.click("Observe")
  found
}

// The serial and status of each unit on the pad.
pub fn units(tab: BrowserTab) -> List<Text> {
  (serials, statuses) = in_report(tab, () => (serials_in_report(tab), unit_column(tab, "Status")))
  List.filled_by(serials.size, unit => "{serials[unit]}: {statuses[unit]}")
}

// A CSV file. Its first row has the headings.
pub data Download { name: Text, rows: List<List<Text>> }

// The cells under one heading.
pub fn Download.column(self, heading: Str) -> List<Text> {
  at = @rows[0].find(heading) else panic("there's no such column")
  @rows[1..].map(row => row[at])
}

// Downloads the open report's "steps" or "units", which has to give one file that Excel can read.
pub fn download(tab: BrowserTab, kind: Str) -> Download {
  earlier = tab.downloads().size
  tab.click("Download {kind}")
  files = tab.downloads()
  [file] = files[earlier..] else panic("a tap downloads one file")
  expect file.body.starts_with("\u{feff}")
  Download { name: file.name, rows: csv.rows(file.text(), ',') }
}

// The starting rules, as they were saved before there were units.
pub fn rules_before_units() -> Text {
  things = [
    ("face", "Face", "change_after"),
    ("gown", "Gown", "clean_after"),
    ("cart", "Cart", "clean_after"),
    ("bin", "Waste bin", "change_after"),
    ("phone", "Phone", "clean_after"),
    ("computer", "Computer", "clean_after"),
    ("microscope", "Microscope", "tool"),
    ("adhesive", "Adhesive", "tool"),
    ("tweezers", "Tweezers", "tool"),
    ("driver", "Driver", "tool"),
    ("device", "Device", "product"),
    ("parts", "Parts tray", "product"),
    ("pouch", "Pouch", "product"),
    ("cutters", "Cutters", "tool"),
    ("logbook", "Logbook", "shared"),
    ("bench_top", "Bench top", "shared"),
  ].map(((spot, name, role)) => {
    json.fill(`[?,{"name":?,"picture":?,"role":?,"is_present":true}]`, spot, name, spot, role)
  })

  `{"things":[` + things.join(",") + "]}"
}

// Renames Cart in the text of some saved rules, or of a report.
pub fn with_cart_called(name: Str, text: Str) -> Text { text.replace(`"Cart"`, "\"{name}\"") }
