// What a report says of the misses, and finishing and reopening one.
import test_tabs { BrowserTab, css, open_tab, wait }
import ./helpers { download, figures, left, logged, pad_after_100_steps, right }

with test_tabs

fn finish(tab: BrowserTab) { tab.click("Finish and see the report") }

test "a report gives each miss with the chain of touches behind it" {
  tab = open_tab("/")
  tab.type("Assembler", "Mara")
  wait(1m)
  left(tab, ["Face"])
  wait(5s)
  tab.click("Clean left glove")
  wait(5s)
  left(tab, ["Tweezers"])
  tab.click("Change left glove")
  left(tab, ["Cart"])
  tab.click("Clean left glove")
  wait(10s)
  right(tab, ["Tweezers"])
  wait(3s)
  right(tab, ["Device"])
  left(tab, ["Gown", "Cutters"])
  finish(tab)

  expect tab.texts(css("h1")) == ["Mara"] and tab.has_text(css("hgroup"), "10 steps in 0:23")
  expect figures(tab) == ["3", "1", "2"]
  expect tab.texts(css(".summary p")) == [
    "33% of the needed cleanings were done in time.",
    "Contamination may have reached product: Device.",
  ]
  expect tab.texts(css(".concern h3")) == ["Left glove wasn't changed", "Left glove wasn't cleaned"]
  expect tab.texts(css(".story")) == [
    "It may have carried contamination from Face, and needed changing before it touched Tweezers at +0:10. It was cleaned at +0:05, but the site's rules ask for a change.",
    "It may have carried contamination from Gown, and needed cleaning before it touched Cutters at +0:23.",
  ]
  expect tab.texts(css("[data-load=change] .node"))
    == ["Face", "Left glove", "Tweezers", "Right glove", "Device"]
  expect tab.texts(css("[data-load=change] .arrow span"))
    == ["+0:00", "+0:10", "missed", "+0:20", "+0:23"]
  expect tab.texts(css(".effect")) == [
    "It may have reached Tweezers and Device. It affected 2 later touches, and is counted once.",
    "It may have reached Cutters. No later touch was affected.",
  ]
  expect tab.texts(css(".jobs li")) == [
    "Clean the left glove.",
    "Change the right glove.",
    "Wipe down Tweezers and Cutters.",
    "Review the product that was reached: Device.",
  ]
}

test "a report with no misses says so" {
  tab = open_tab("/")
  expect tab.is_disabled("Finish and see the report")
  left(tab, ["Cart"])
  tab.click("Clean both")
  left(tab, ["Device"])
  finish(tab)
  expect tab.texts(css(".summary p")) == [
    "Every cleaning that was needed was done in time.",
    "No recorded touch brought contamination to product.",
  ]
  expect tab.count(css(".concern")) == 0
  expect tab.is_visible("The record ends with the gloves and the bench clear.")
}

test "a cleaning that's still due at the end is neither done nor missed" {
  tab = open_tab("/")
  right(tab, ["Device", "Face"])
  finish(tab)
  expect figures(tab) == ["0", "0", "0"]
    and tab.texts(css(".jobs li")) == ["Change the right glove."]
  expect tab.texts(css(".summary p")) == [
    "No cleaning was missed.",
    "No recorded touch brought contamination to product.",
    "The right glove was still due when the record ended, which isn't counted.",
  ]
}

test "a product that was replaced is still reported as reached" {
  tab = open_tab("/")
  right(tab, ["Cart", "Pouch"])
  tab.click("Wipe or replace")
  tab.click("Pouch")
  finish(tab)
  expect tab.is_visible("Contamination may have reached product: Pouch.")
  expect tab.texts(css(".jobs li"))
    == ["Clean the right glove.", "Review the product that was reached: Pouch."]
}

test "finishing clears the pad, and a report can be reopened on it" {
  tab = open_tab("/")
  left(tab, ["Face"])
  finish(tab)
  tab.type("Coaching notes", "Goggles slip.")
  tab.click("Observe")
  expect logged(tab).is_empty() and tab.is_disabled("Undo")
  right(tab, ["Cart"])
  tab.back()
  tab.reload()
  expect tab.value("Coaching notes") == "Goggles slip."
  tab.click("Reopen on the pad")
  expect logged(tab) == ["Left glove → Face"]
}

test "an address for a report that isn't here says so" {
  expect open_tab("/?screen=reports&report=gone").is_visible("No such report")
}

test "reopening an older report finishes the observation that was on the pad" {
  tab = open_tab("/")
  left(tab, ["Face"])
  finish(tab)
  older = tab.address()
  wait(1m)
  tab.click("Observe")
  expect tab.is_visible("Tap a hand, and then the thing that it touches.")
  right(tab, ["Cart"])
  tab.visit(older)
  tab.click("Reopen on the pad")
  expect logged(tab) == ["Left glove → Face"]
  tab.click("Reports")
  expect tab.count(css(".row-link")) == 2 and tab.count(css(".badge")) == 1
}

test "two gloves that pushed the cart miss two cleanings, even if they then met" {
  tab = open_tab("/")
  left(tab, ["Cart"])
  right(tab, ["Cart"])
  if each(true, false) {
    tab.click("Gloves touch")
  } else {
    right(tab, ["Bench top"])
    left(tab, ["Bench top"])
  }

  left(tab, ["Device"])
  right(tab, ["Pouch"])
  finish(tab)
  expect figures(tab) == ["2", "0", "2"]
  expect tab.texts(css(".concern h3"))
    == ["Left glove wasn't cleaned", "Right glove wasn't cleaned"]
  expect tab.texts(css(".effect"))[1] == "It may have reached Pouch. No later touch was affected."
  expect tab.texts(css(".concern:nth-of-type(2) .node")) == ["Cart", "Right glove", "Pouch"]
}

test "a glove that's changed before it touches anything is in time, though the other one wasn't" {
  tab = open_tab("/")
  right(tab, ["Face"])
  tab.click("Gloves touch")
  left(tab, ["Device"])
  tab.click("Change right glove")
  finish(tab)
  expect figures(tab) == ["2", "1", "1"]
}

test "a cleaning in time says so if the glove still needs a change, and keeps its credit" {
  still_unfit = "In time, but it still needs a change"
  tab = open_tab("/")
  left(tab, ["Face", "Driver", "Cart"])
  tab.click("Clean left glove")
  expect tab.texts(css(".log .verdict"))[0] == still_unfit and figures(tab) == ["2", "1", "1"]
  finish(tab)
  tab.type("Step", "3")
  expect tab.texts(css(".caption .verdict")) == [still_unfit]
  expect download(tab, "steps").column("Finding").last() == still_unfit

  tab.click("Reopen on the pad")
  right(tab, ["Cart"])
  tab.click("Clean right glove")
  expect tab.texts(css(".log .verdict"))[0] == "In time" and figures(tab) == ["3", "2", "1"]
}

test "a chain without the missed touch is under its own words, which show only if there is one" {
  tab = pad_after_100_steps([
    :touch(:right, :cart), :touch(:right, :driver), :touch(:right, :device),
  ])
  finish(tab)
  words = css(".chains :is(.node, .arrow span, h4)")
  marked: List<Text> = ["Cart", "+10:00", "Right glove", "+10:06", "missed", "Driver"]
  expect tab.texts(words)
    == marked + ["How else it spread", "Cart", "+10:00", "Right glove", "+10:12", "Device"]

  for target in ["Reopen on the pad", "Correct step 103", "Remove this step"] { tab.click(target) }
  finish(tab)
  expect tab.texts(words) == marked
}

test "every chain with the missed touch comes before the others" {
  tab = open_tab("/")
  left(tab, ["Cart", "Gown", "Driver", "Device"])
  finish(tab)
  expect tab.texts(css(".chains :is(.node, h4)")) == [
    "Cart", "Left glove", "Driver", "Gown", "Left glove", "Driver", "How else it spread", "Cart",
    "Left glove", "Device",
  ]
}

test "a source doesn't pass on what another left, and a site that wants more asks for a change" {
  is_strict = each(false, true)
  tab = open_tab("/?screen=rules")
  if is_strict {
    for target in ["Computer", "Change gloves after", "Save"] { tab.click(target) }
  }

  tab.click("Observe")
  left(tab, ["Face", "Computer"])
  tab.click("Change left glove")
  right(tab, ["Computer"])
  tab.click("Clean right glove")
  right(tab, ["Device"])
  finish(tab)
  if is_strict {
    expect figures(tab) == ["2", "1", "1"]
    expect tab.is_visible("Contamination may have reached product: Device.")
    expect tab.is_visible("Step 6 of 6, at +0:00")
  } else {
    expect figures(tab) == ["2", "2", "0"]
    expect tab.is_visible("No recorded touch brought contamination to product.")
    expect tab.is_visible("Step 1 of 6, at +0:00")
  }
}
