import json
import test_tabs { BrowserTab, css, open_tab, wait }
import ./rules/example { example }
import ./rules/site_rules { SiteRules }
import ./helpers { download, figures, left, rules_before_units, stored_report }

with test_tabs

fn load(tab: BrowserTab, text: Str) {
  tab.add_file("rules.json", "application/json", text.bytes)
  tab.click("Load a file")
  tab.type(css("input[type=file]"), "rules.json")
}

test "a report's steps download as a spreadsheet, in which no name can run as a formula" {
  tab = open_tab("/")
  tab.type("Assembler", "=Mara")
  tab.type("Station", "Line 1")
  left(tab, ["Cart"])
  wait(75s)
  left(tab, ["Device"])
  tab.click("Finish and see the report")

  file = download(tab, "steps")
  expect file.name == "glove-steps-2027-03-01.csv"
  expect file.rows.map(row => row.join("|")) == [
    "Assembler|Station|Date|Step|Seconds|Act|Finding",
    "'=Mara|Line 1|2027-03-01|1|0|Left glove → Cart|Calls for a cleaning",
    "'=Mara|Line 1|2027-03-01|2|75|Left glove → Device|Miss 1: not cleaned first",
  ]
}

test "a site's rules go to another tablet in a file" {
  tab = open_tab("/?screen=rules")
  tab.click("Phone")
  tab.click("Change gloves after")
  tab.click("Save")
  tab.click("Save to a file")

  tablet = open_tab("/?screen=rules", browser: "tablet")
  load(tablet, tab.downloads()[0].body.utf8_lossy())
  expect tablet.texts(css(".members"))[0] == "Face and Waste bin"
  tablet.click("Replace the rules")
  expect tablet.texts(css(".members"))[0] == "Face, Waste bin, and Phone"
}

test "a file that isn't a whole set of rules changes nothing" {
  text = each("", "hello", `{"things": []}`)
  tab = open_tab("/?screen=rules")
  load(tab, text)
  expect tab.is_visible("That isn't a file of site rules, so nothing has changed.")
  expect tab.is_disabled("Start over")
}

fn with_cart_called(name: Str, text: Str) -> Text { text.replace(`"Cart"`, "\"{name}\"") }

test "a file that gives two things one name changes nothing" {
  tab = open_tab("/?screen=rules")
  load(tab, with_cart_called("Device", json.encode(SiteRules())))
  expect tab.is_visible("Two things in that file are called “Device”, so nothing has changed.")
  expect not tab.is_visible("Replace the rules") and tab.is_disabled("Start over")
}

test "a file's names may be as long as the form's, and no longer" {
  tab = open_tab("/?screen=rules")
  load(tab, with_cart_called("x".repeat(each(25, 1000)), json.encode(SiteRules())))
  expect tab.is_visible(
    "The name “{"x".repeat(23)}…” in that file has over 24 characters, so nothing has changed."
  )
  expect not tab.is_visible("Replace the rules") and tab.is_disabled("Start over")

  load(tab, with_cart_called("x".repeat(24), json.encode(SiteRules())))
  tab.click("Replace the rules")
  tab.click("x".repeat(24))
  expect tab.attribute(css("input[maxlength]"), "maxlength") == "24"
}

test "rules and reports that were saved with a bad name still open, and the form mends the name" {
  (name, refusal) = each(
    ("Device", "Something else is already called that."),
    ("x".repeat(1000), "Keep the name to 24 characters."),
    ("Left glove", "That's what a glove is called."),
  )

  tab = stored_report(with_cart_called(name, json.encode(example(Clock.now()))))
  tab.store(:local, "site-rules", with_cart_called(name, json.encode(SiteRules())))
  tab.reload()
  expect figures(tab) == ["5", "3", "2"]

  tab.click("Site rules")
  expect tab.texts(css(".at-cart .name")) == [name]
  tab.click(css(".at-cart"))
  tab.click("Save")
  expect tab.is_visible(refusal)
  tab.type("Name", "Trolley")
  tab.click("Save")
  expect tab.texts(css(".at-cart .name")) == ["Trolley"]
}

test "a file can't name a thing as a glove is, or with nothing that shows" {
  (name, refusal) = each(
    ("right  GLOVE", "The name “right GLOVE” in that file is a glove's, so nothing has changed."),
    ("\u{200e}", "A thing in that file has no name, so nothing has changed."),
  )

  tab = open_tab("/?screen=rules")
  load(tab, with_cart_called(name, json.encode(SiteRules())))
  expect not tab.is_visible("Replace the rules") and tab.is_visible(refusal)
}

test "in a file from before there were units, only Device's and Pouch's places are part of each" {
  tab = open_tab("/?screen=rules")
  text = rules_before_units().replace(`"Device"`, `"Pump"`)
  load(tab, text.replace(`"cutters","role":"tool"`, `"cutters","role":"product"`))
  tab.click("Replace the rules")
  expect tab.texts(css(".home"))
    == ["Part of each unit: Pump and Pouch.", "Stays on the bench: Parts tray and Cutters."]
}

test "a file carries which products are part of each unit" {
  tab = open_tab("/?screen=rules")
  for target in ["Parts tray", "Part of each unit", "Save", "Save to a file"] { tab.click(target) }
  tablet = open_tab("/?screen=rules", browser: "tablet")
  load(tablet, tab.downloads()[0].text())
  tablet.click("Replace the rules")
  expect tablet.texts(css(".home")) == ["Part of each unit: Device, Parts tray, and Pouch."]
}

test "a spreadsheet can't run a lot or a serial, or change it as a number" {
  (typed, written) = each(("=1+1", "'=1+1"), ("007", "'007"), ("1E5", "'1E5"), ("12", "12"))
  tab = open_tab("/")
  for field in ["Lot", "Serial"] { tab.type(field, typed) }
  left(tab, ["Device", "Finish and see the report"])
  row = download(tab, "units").rows[1]
  expect row[3] == written and row[5] == written
}
