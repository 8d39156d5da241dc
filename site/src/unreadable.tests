// What's saved may have been damaged, or written by another version of the page.
import test_tabs { css, open_tab, role }
import ./helpers { stored_report }

with test_tabs

const rules_warning = "The site's saved rules couldn't be read, so the example rules stand in for them. Load or enter yours again."

test "the example rules never stand in for a site's own without a warning" {
  tab = open_tab("/")
  tab.store(:local, "site-rules", "damaged")
  tab.reload()
  expect tab.is_visible(rules_warning)
  tab.click("Site rules")
  expect tab.is_visible(rules_warning)

  tab.click("Phone")
  tab.click("Product")
  tab.click("Save")
  expect not tab.is_visible(rules_warning)
}

test "a report that can't be read isn't said to be gone" {
  tab = stored_report("damaged")
  expect tab.texts(css("h1")) == ["This report can't be read"]
  tab.click("Reports")
  expect tab.texts(css(".alert")) == ["1 report is saved in this browser, but can't be read."]
  expect not tab.has_text(css("main"), "There are no reports yet")
  expect not tab.has_text(css("main"), "Nothing here")
}

test "the example doesn't take the place of one that can't be read" {
  tab = open_tab("/")
  tab.store_file("observations/example", "damaged".bytes)
  tab.reload()
  tab.click("See an example report")
  expect tab.texts(css("h1")) == ["Example: Dana R."]
  expect tab.stored_file("observations/example")?.body.utf8_lossy() == "damaged"
}

test "nothing that writes a report touches one that can't be read, whichever way it was made" {
  tab = open_tab("/")
  if each(true, false) {
    tab.click("See an example report")
  } else {
    for target in ["Clean both", "Finish and see the report"] { tab.click(target) }
  }

  key = "observations/{tab.address().cut_last('=').1 else panic("a report's address has its id")}"
  tab.store_file(key, "damaged".bytes)
  tab.visit("/")
  for target in [
    "See an example report", "Reopen on the pad", "Clean both", "Undo", "Redo",
    "Finish and see the report", "Observe", "Gloves touch", "Reports", "Delete Example: Dana R.",
    role(:button, "Delete"), "Delete Unnamed assembler", role(:button, "Delete"),
  ] {
    tab.click(target)
    expect tab.stored_file(key)?.body.utf8_lossy() == "damaged"
  }
}
