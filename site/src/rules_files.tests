// Saving a site's rules to a file, and loading one.
import json
import test_tabs { BrowserTab, css, open_tab }
import ./rules/site_rules { SiteRules }
import ./helpers { rules_before_units, with_cart_called }

with test_tabs

fn load(tab: BrowserTab, text: Str) {
  tab.add_file("rules.json", "application/json", text.bytes)
  tab.click("Load a file")
  tab.type(css("input[type=file]"), "rules.json")
}

test "a site's rules go to another tablet in a file" {
  tab = open_tab("/?screen=rules")
  tab.click("Phone")
  tab.click("Change gloves after")
  tab.click("Save")
  tab.click("Save to a file")

  tablet = open_tab("/?screen=rules", browser: "tablet")
  load(tablet, tab.downloads()[0].body.utf8_lossy())
  expect tablet.texts(css(".members"))[0] == "Face and Waste bin"
  tablet.click("Replace the rules")
  expect tablet.texts(css(".members"))[0] == "Face, Waste bin, and Phone"
}

test "a file that isn't a whole set of rules changes nothing" {
  text = each("", "hello", `{"things": []}`)
  tab = open_tab("/?screen=rules")
  load(tab, text)
  expect tab.is_visible("That isn't a file of site rules, so nothing has changed.")
  expect tab.is_disabled("Start over")
}

test "a file that gives two things one name changes nothing" {
  tab = open_tab("/?screen=rules")
  load(tab, with_cart_called("Device", json.encode(SiteRules())))
  expect tab.is_visible("Two things in that file are called “Device”, so nothing has changed.")
  expect not tab.is_visible("Replace the rules") and tab.is_disabled("Start over")
}

test "a file's names may be as long as the form's, and no longer" {
  tab = open_tab("/?screen=rules")
  load(tab, with_cart_called("x".repeat(each(25, 1000)), json.encode(SiteRules())))
  expect tab.is_visible(
    "The name “{"x".repeat(23)}…” in that file has over 24 characters, so nothing has changed."
  )
  expect not tab.is_visible("Replace the rules") and tab.is_disabled("Start over")

  load(tab, with_cart_called("x".repeat(24), json.encode(SiteRules())))
  tab.click("Replace the rules")
  tab.click("x".repeat(24))
  expect tab.attribute(css("input[maxlength]"), "maxlength") == "24"
}

test "a file can't name a thing as a glove is, or with nothing that shows" {
  (name, refusal) = each(
    ("right  GLOVE", "The name “right GLOVE” in that file is a glove's, so nothing has changed."),
    ("\u{200e}", "A thing in that file has no name, so nothing has changed."),
  )

  tab = open_tab("/?screen=rules")
  load(tab, with_cart_called(name, json.encode(SiteRules())))
  expect not tab.is_visible("Replace the rules") and tab.is_visible(refusal)
}

test "in a file from before there were units, only Device's and Pouch's places are part of each" {
  tab = open_tab("/?screen=rules")
  text = rules_before_units().replace(`"Device"`, `"Pump"`)
  load(tab, text.replace(`"cutters","role":"tool"`, `"cutters","role":"product"`))
  tab.click("Replace the rules")
  expect tab.texts(css(".home"))
    == ["Part of each unit: Pump and Pouch.", "Stays on the bench: Parts tray and Cutters."]
}

test "a file carries which products are part of each unit" {
  tab = open_tab("/?screen=rules")
  for target in ["Parts tray", "Part of each unit", "Save", "Save to a file"] { tab.click(target) }
  tablet = open_tab("/?screen=rules", browser: "tablet")
  load(tablet, tab.downloads()[0].text())
  tablet.click("Replace the rules")
  expect tablet.texts(css(".home")) == ["Part of each unit: Device, Parts tray, and Pouch."]
}
