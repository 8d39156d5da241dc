// Editing the site's rules, and which observations go by the new ones.
import test_tabs { BrowserTab, css, open_tab }
import ./helpers { download, figures, glove_states, left, logged }

with test_tabs

fn set_rule(tab: BrowserTab, thing: Str, rule: Str) {
  tab.click("Site rules")
  tab.click(thing)
  tab.click(rule)
  tab.click("Save")
}

test "the pad goes by the site's own rules" {
  tab = open_tab("/")
  set_rule(tab, "Cart", "Change gloves after")
  set_rule(tab, "Tweezers", "Shared surface")
  expect tab.texts(css(".members")) == [
    "Face, Cart, and Waste bin",
    "Gown, Phone, and Computer",
    "Device, Parts tray, and Pouch",
    "Microscope, Adhesive, Driver, and Cutters",
    "Tweezers, Logbook, and Bench top",
  ]

  tab.reload()
  tab.click("Observe")
  left(tab, ["Cart", "Tweezers"])
  tab.click("Clean left glove")
  expect glove_states(tab) == ["Needs changing", "Clear"] and figures(tab) == ["0", "0", "0"]
}

test "a thing can be swapped for another, or left off the pad" {
  tab = open_tab("/?screen=rules")
  tab.click("Cutters")
  tab.type("Name", " Crimp jig ")
  tab.type("Picture", "Fixture")
  tab.click("Save")
  tab.click("Phone")
  tab.click("Show it on the pad")
  tab.click("Save")
  expect tab.texts(css(".absent")) == ["Phone"]

  tab.click("Observe")
  left(tab, ["Crimp jig"])
  expect logged(tab) == ["Left glove → Crimp jig"] and not tab.is_visible("Phone")
  expect tab.attribute(css(".at-cutters img"), "src") == "/things/fixture.svg"
}

test "a blank name or a second use of one is refused, and Cancel changes nothing" {
  tab = open_tab("/?screen=rules")
  tab.click("Driver")
  tab.type("Name", "  ")
  tab.click("Save")
  expect tab.is_visible("Give it a name.")
  tab.type("Name", "TWEEZERS")
  tab.click("Save")
  expect tab.is_visible("Something else is already called that.")
  tab.click("Product")
  tab.click("Cancel")
  expect tab.is_disabled("Start over")
  tab.click("Driver")
  expect tab.value("Name") == "Driver" and tab.is_checked("Tool")
}

test "new rules leave a finished report alone" {
  tab = open_tab("/")
  left(tab, ["Gown", "Device"])
  tab.click("Finish and see the report")
  report = tab.address()
  set_rule(tab, "Gown", "Shared surface")
  tab.visit(report)
  expect figures(tab) == ["1", "0", "1"]
}

test "the list of reports and the spreadsheet go by the rules that an observation kept" {
  tab = open_tab("/")
  set_rule(tab, "Logbook", "Change gloves after")
  tab.click("Observe")
  left(tab, ["Logbook", "Device"])
  tab.click("Finish and see the report")
  set_rule(tab, "Logbook", "Tool")

  tab.click("Reports")
  expect tab.count(css("td", text: "0%")) == 1
  tab.click("Unnamed assembler")
  expect download(tab, "steps").column("Finding")
    == ["Calls for a change", "Miss 1: not changed first"]
}

test "an observation in progress takes new rules only when it's asked to" {
  tab = open_tab("/")
  left(tab, ["Gown", "Device"])
  set_rule(tab, "Gown", "Shared surface")
  tab.click("Observe")
  expect figures(tab) == ["1", "0", "1"]
  tab.click("Use the new rules for it")
  expect figures(tab) == ["0", "0", "0"] and not tab.is_visible("Use the new rules for it")
}

test "a touch still counts after its thing is taken off the pad" {
  tab = open_tab("/")
  left(tab, ["Phone", "Device"])
  set_rule(tab, "Phone", "Show it on the pad")
  tab.click("Observe")
  expect tab.texts(css(".thing .name")).has("Phone")
  tab.click("Use the new rules for it")
  expect not tab.texts(css(".thing .name")).has("Phone")
  expect logged(tab)[0] == "Left glove → Phone" and figures(tab) == ["1", "0", "1"]
  tab.click("Finish and see the report")
  expect tab.texts(css(".concern .node")) == ["Phone", "Left glove", "Device"]
}

test "starting over asks first" {
  tab = open_tab("/")
  set_rule(tab, "Face", "Clean gloves after")
  tab.click("Start over")
  tab.click("Cancel")
  expect tab.texts(css(".members"))[0] == "Waste bin"
  tab.click("Start over")
  tab.click("Replace the rules")
  expect tab.texts(css(".members"))[0] == "Face and Waste bin"
}

test "two tabs can't give one name to two things" {
  (tab, other) = (open_tab("/?screen=rules"), open_tab("/?screen=rules"))
  tab.click("Driver")
  tab.type("Name", "Jig")
  other.click("Cutters")
  other.type("Name", "Jig")
  other.click("Save")
  tab.click("Save")
  expect tab.is_visible("Something else is already called that.")
  expect tab.count(css(".thing .name", text: "Jig")) == 1
}

test "a thing can't be named as a glove is, or with nothing that shows" {
  (name, refusal) =
    each(("Left glove", "That's what a glove is called."), ("\u{ad}", "Give it a name."))

  tab = open_tab("/?screen=rules")
  tab.click("Phone")
  tab.type("Name", name)
  tab.click("Save")
  expect tab.texts(css("[role=alert]")) == [refusal]
  tab.click("Cancel")
  expect tab.is_disabled("Start over")
}

test "each product is part of each unit or stays on the bench, and nothing else is asked" {
  tab = open_tab("/")
  set_rule(tab, "Parts tray", "Part of each unit")
  set_rule(tab, "Pouch", "Stays on the bench")
  tab.reload()
  expect tab.texts(css(".home"))
    == ["Part of each unit: Device and Parts tray.", "Stays on the bench: Pouch."]

  tab.click("Cutters")
  expect not tab.is_visible(css("[name=home]"))
  tab.click("Product")
  expect tab.is_checked("Stays on the bench")
}

test "setting a product back as it was leaves the rules as they were" {
  tab = open_tab("/")
  left(tab, ["Device"])
  set_rule(tab, "Device", "Stays on the bench")
  expect not tab.is_disabled("Start over")
  set_rule(tab, "Device", "Part of each unit")
  expect tab.is_disabled("Start over")
  tab.click("Observe")
  expect not tab.is_visible("Use the new rules for it")
}
