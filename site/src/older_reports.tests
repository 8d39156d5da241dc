// What earlier versions of the page saved. A report's steps are written out here as they're stored,
// so that no later change can rescore them.
import json
import test_tabs { css }
import ./rules/example { example }
import ./rules/site_rules { SiteRules }
import ./helpers { download, figures, rules_before_units, stored_report, with_cart_called }

with test_tabs

// The last step is a day late, as moving a forgotten step once left it.
const entries = [
  `{"at":"2027-01-04T08:00:00Z","act":{"touch":["left","face"]}}`,
  `{"at":"2027-01-04T08:00:05Z","act":{"touch":["left","driver"]}}`,
  `{"at":"2027-01-04T08:00:10Z","act":{"touch":["left","cart"]}}`,
  `{"at":"2027-01-04T08:00:15Z","act":{"clean":"left"}}`,
  `{"at":"2027-01-04T08:00:20Z","act":{"touch":["right","gown"]}}`,
  `{"at":"2027-01-05T08:00:00Z","act":{"touch":["right","pouch"]}}`,
]

test "a report that was saved earlier opens with the same counts, misses, products and times" {
  text = `{"created":"2027-01-04T08:00:00Z","is_finished":true,"rules":`
    + json.encode(SiteRules())
    + `,"record":{"entries":[`
    + entries.join(",")
    + "]}}"
  tab = stored_report(text)
  expect figures(tab) == ["3", "1", "2"]
  expect tab.texts(css(".concern h3"))
    == ["Left glove wasn't changed", "Right glove wasn't cleaned"]
  expect tab.is_visible("Contamination may have reached product: Pouch.")
  expect download(tab, "steps").column("Seconds") == ["0", "5", "10", "15", "20", "86400"]
}

test "a report from before there were units says nothing of them, even if a product was replaced" {
  steps = [
    `{"at":"2027-01-04T08:00:00Z","act":{"touch":["left","cart"]}}`,
    `{"at":"2027-01-04T08:00:10Z","act":{"touch":["left","device"]}}`,
    `{"at":"2027-01-04T08:00:20Z","act":{"renew":"device"}}`,
    `{"at":"2027-01-04T08:00:30Z","act":{"touch":["left","device"]}}`,
  ]
  text = `{"created":"2027-01-04T08:00:00Z","is_finished":true,"rules":`
    + rules_before_units()
    + `,"record":{"entries":[`
    + steps.join(",")
    + "]}}"
  tab = stored_report(text)
  expect figures(tab) == ["1", "0", "1"]
  expect tab.is_visible("Contamination may have reached product: Device.")
  expect not tab.screen().lower_ascii().contains("unit")
}

test "rules and reports that were saved with a bad name still open, and the form mends the name" {
  (name, refusal) = each(
    ("Device", "Something else is already called that."),
    ("x".repeat(1000), "Keep the name to 24 characters."),
    ("Left glove", "That's what a glove is called."),
  )

  tab = stored_report(with_cart_called(name, json.encode(example(Clock.now()))))
  tab.store(:local, "site-rules", with_cart_called(name, json.encode(SiteRules())))
  tab.reload()
  expect figures(tab) == ["5", "3", "2"]

  tab.click("Site rules")
  expect tab.texts(css(".at-cart .name")) == [name]
  tab.click(css(".at-cart"))
  tab.click("Save")
  expect tab.is_visible(refusal)
  tab.type("Name", "Trolley")
  tab.click("Save")
  expect tab.texts(css(".at-cart .name")) == ["Trolley"]
}
