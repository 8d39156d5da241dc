// Whether a key goes to a field or to the pad.
import test_tabs { BrowserTab, css, open_tab }
import ./helpers {
  add_before, figures, hold, left, logged, press_each, right, serials_in_report, unit_column,
  unit_on_pad,
}

with test_tabs

const serial_prompt = "Type or scan the serial, then press Enter."

fn prompt(tab: BrowserTab) -> Text { tab.texts(css(".prompt"))[0] }

fn enter(tab: BrowserTab, field: Str, text: Str) {
  tab.type(field, text)
  tab.press("enter")
}

test "a serial that's typed or scanned straight after Next unit is the new unit's" {
  tab = open_tab("/")
  enter(tab, "Serial", "b203")
  left(tab, ["Device", "Cart"])
  (is_tapped, serial) = each((false, "b204"), (true, "b204"), (true, "SN-0007"))
  if is_tapped { tab.click("Next unit") } else { tab.press("n") }
  said = prompt(tab)
  press_each(tab, serial)
  tab.press("enter")
  left(tab, ["Device"])
  expect logged(tab).size == 4 and figures(tab) == ["1", "0", "1"] and said == serial_prompt

  tab.click("Finish and see the report")
  expect tab.texts(css(".holds")) == ["Hold 1 of 2 units: 2."]
  expect serials_in_report(tab) == ["b203", serial]
  expect unit_column(tab, "Status") == ["Not reached", "Hold"]
}

test "a serial that was typed in the report also sends the cursor to the next unit's" {
  tab = open_tab("/")
  left(tab, ["Device", "Next unit", "Device", "Finish and see the report"])
  tab.type("Serial of unit 2", "B2")
  tab.click("Reopen on the pad")
  tab.reload()
  tab.press("n")
  expect tab.is_focused("Serial") and prompt(tab) == serial_prompt
  press_each(tab, "b3")
  tab.press("enter")
  expect logged(tab).size == 4
  tab.click("Finish and see the report")
  expect serials_in_report(tab) == ["", "B2", "b3"]
}

test "Enter in any field keeps the text, records nothing and gives the keys back" {
  tab = open_tab("/")
  right(tab, ["Cart"])
  field = each("Serial", "Assembler", "Station", "Lot")
  tab.type(field, "7")
  tab.press(each("enter", "shift+enter"))
  press_each(tab, "rc")
  expect tab.value(field) == "7" and logged(tab) == ["Right glove → Cart", "Right glove cleaned"]
  expect tab.texts(css(".log .verdict"))[0] == "In time"
}

test "a held N begins one unit and types nothing, and Ctrl+Z takes it back" {
  tab = open_tab("/")
  right(tab, ["Cart"])
  enter(tab, "Serial", "7")
  press_each(tab, "rc")
  hold(tab, "n")
  expect unit_on_pad(tab) == ["Unit 2"] and tab.is_focused("Serial") and tab.value("Serial") == ""
  tab.press("ctrl+z")
  expect logged(tab).size == 2 and tab.value("Serial") == "7"
  expect prompt(tab) == "Now tap whatever the right hand touches."
}

test "the keys stay with the pad after a unit that has no serial" {
  tab = open_tab("/")
  if each(false, true) { tab.type("Serial", " ") }
  left(tab, ["Cart"])
  press_each(tab, "nb")
  expect not tab.is_focused("Serial") and tab.value("Serial") == ""
  expect logged(tab)[1..] == ["Unit 2 began", "Left glove cleaned", "Right glove cleaned"]
}

test "the keys stay with the pad after a Next unit that's put in" {
  tab = open_tab("/")
  left(tab, ["Cart", "Next unit"])
  enter(tab, "Serial", "SN-2")
  add_before(tab, 1)
  tab.press("n")
  expect unit_on_pad(tab) == ["Unit 3"] and not tab.is_focused("Serial")
}

test "the pad stops asking for a serial when the field goes from under the cursor" {
  tab = open_tab("/?screen=reports")
  for target in ["Observe", "Serial"] { tab.click(target) }
  expect prompt(tab) == serial_prompt
  if each(false, true) {
    open_tab("/").click("Next unit")
  } else {
    tab.back()
    tab.forward()
  }

  expect not tab.is_focused("Serial") and prompt(tab) != serial_prompt
}

type Field = assembler | station | lot | serial

table label(field: Field) -> Str {
  :assembler => "Assembler"
  :station   => "Station"
  :lot       => "Lot"
  :serial    => "Serial"
}

type Letter = b | n | q

type Deed = press(Letter) | hold_n | press_enter | go_to(Field) | tap_next_unit | tap_gloves_touch

type Deeds = List<Deed> where it.size <= 12

// What the trainer takes the pad to have. `cursor` is none while the keys are the pad's.
data Belief { steps: Int, cursor: Field?, texts: List<Text> }

fn Belief.begin_unit(edit self) {
  @steps += 1
  @cursor = if @texts[Int(Field.serial)].is_empty() { none } else { :serial }
  @texts[Int(Field.serial)] = ""
}

test "each key either records a step or edits the field that she's in, and never both" (
  deeds: Deeds,
) {
  set_time_limit(120s)
  tab = open_tab("/")
  tab.type("Serial", "7")
  var belief = Belief { steps: 0, cursor: :serial, texts: ["", "", "", "7"] }
  for deed in deeds {
    match (deed, copy belief.cursor) {
      (:press(letter), cursor) => {
        tab.press(letter.name)
        match (cursor, letter) {
          (some(field), _) => belief.texts[Int(field)].add(letter.name)
          (none, :b) => belief.steps += 2
          (none, :n) => belief.begin_unit()
          (none, :q) => {}
        }
      }
      (:hold_n, cursor) => {
        hold(tab, "n")
        if cursor is some(field) {
          belief.texts[Int(field)].add("nnnnnnn")
        } else {
          belief.begin_unit()
        }
      }
      // On a button, Enter is a tap of that button.
      (:press_enter, none) => {}
      (:press_enter, some(_)) => {
        for _ in 0..2 { tab.press("enter") }
        belief.cursor = none
      }
      (:go_to(field), _) => {
        tab.press_in(label(field), "end")
        belief.cursor = field
      }
      (:tap_next_unit, _) => {
        tab.click("Next unit")
        belief.begin_unit()
      }
      (:tap_gloves_touch, _) => {
        tab.click("Gloves touch")
        (belief.steps, belief.cursor) = (belief.steps + 1, none)
      }
    }

    expect logged(tab).size == belief.steps
    expect Field.all.map(field => tab.value(label(field))) == belief.texts
    expect Field.all.first_where(field => tab.is_focused(label(field))) == belief.cursor
    expect (prompt(tab) == serial_prompt) == (belief.cursor == :serial)
  }
}
