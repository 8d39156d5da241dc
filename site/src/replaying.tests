// A report's replay and timeline.
import test_tabs { BrowserTab, css, open_tab, wait }
import ./helpers { contaminated, glove_states, hints, left, pad_after_100_steps, report_of, right }

with test_tabs

fn report_of_five_steps() -> BrowserTab {
  tab = open_tab("/")
  right(tab, ["Device"])
  left(tab, ["Face", "Tweezers"])
  tab.click("Change left glove")
  right(tab, ["Tweezers"])
  tab.click("Finish and see the report")
  tab
}

fn attributes(tab: BrowserTab, target: Str, names: [Str]) -> List<Text> {
  names.map(name => tab.attribute(css(target), name) else "")
}

test "the replay shows the bench and the gloves as they were after each step" {
  tab = report_of_five_steps()
  tab.click("Replay miss 1")
  expect tab.texts(css(".caption p"))
    == ["Step 2 of 5, at +0:00", "Left glove → Face", "Calls for a change"]
  expect glove_states(tab) == ["Needs changing", "Clear"] and contaminated(tab).is_empty()
  tab.click("Next step")
  expect contaminated(tab) == ["Tweezers"]
  tab.type("Step", "4")
  expect glove_states(tab) == ["Clear", "Needs changing"] and tab.is_disabled("Next step")
}

test "playing can be paused, stops at the end, and starts over from there" {
  tab = report_of_five_steps()
  tab.type("Step", "0")
  tab.click("Play")
  wait(2500ms)
  tab.click("Pause")
  wait(5s)
  expect tab.value("Step") == "2"
  tab.click("Play")
  wait(5s)
  expect tab.value("Step") == "4"
  tab.click("Play")
  expect tab.value("Step") == "0"
}

test "the timeline draws each span and miss in its own lane and columns" {
  tab = report_of_five_steps()
  expect tab.texts(css(".labels li")) == ["Face", "Left glove", "Right glove", "Tweezers", "Device"]

  // Five columns have their middles at 10%, 30% and so on, and so do five lanes.
  expect tab.count(css(".span")) == 3
  expect attributes(tab, ".span[y1='30%']", ["x1", "x2", "data-load"]) == ["30%", "70%", "change"]
  expect attributes(tab, ".span[y1='50%']", ["x1", "x2"]) == ["90%", "100%"]
  expect attributes(tab, ".span[y1='70%']", ["x1", "x2"]) == ["50%", "100%"]
  expect attributes(tab, "circle.miss", ["cx", "cy"]) == ["50%", "70%"]
  expect attributes(tab, ".cleared.changed", ["cx", "cy"]) == ["70%", "30%"]
  expect attributes(tab, ".touch:not([data-load]) line", ["x1", "y1", "y2"])
    == ["10%", "50%", "90%"]
}

test "a click on the timeline goes to that step" {
  tab = report_of_five_steps()
  tab.type("Step", "0")
  tab.click(css(".chart > svg"))
  expect tab.value("Step") == "2"
}

test "the replay outlasts the record being shortened in another tab" {
  tab = report_of_five_steps()
  tab.type("Step", "4")
  other = open_tab(tab.address())
  other.click("Reopen on the pad")
  other.click("Correct step 5")
  other.click("Remove this step")
  expect tab.texts(css(".caption p"))[..2] == ["Step 4 of 4, at +0:00", "Left glove changed"]
}

test "the replay opens on the first of several misses, and a note doesn't send it back there" {
  tab = open_tab("/")
  left(tab, ["Device", "Cart", "Driver", "Face", "Pouch"])
  tab.click("Finish and see the report")
  expect tab.texts(css(".caption p"))
    == ["Step 3 of 5, at +0:00", "Left glove → Driver", "Miss 1: not cleaned first"]
  tab.click("Next step")
  tab.type("Coaching notes", "Cart first.")
  expect tab.value("Step") == "3"
}

fn expect_top_and_first_miss(tab: BrowserTab) {
  expect 0.0 < tab.bounding_box(css("h1")).y < 120.0
  expect tab.texts(css(".caption p"))[0] == "Step 102 of 103, at +10:06"
  (mark, labels) = (tab.bounding_box(css("circle.miss")), tab.bounding_box(css(".labels")))
  frame = tab.bounding_box(css(".scroller"))
  expect frame.x <= labels.x and labels.x + labels.width <= mark.x
  expect mark.x + mark.width <= frame.x + frame.width
}

test "a long report opens at its top, with the first miss in view in the timeline" {
  set_time_limit(120s)
  (width, height) = each((320, 640), (390, 800), (1180, 820))
  tab = pad_after_100_steps([
    :touch(:right, :cart), :touch(:right, :driver), :touch(:right, :device),
  ])
  tab.resize(width, height)
  tab.click("Finish and see the report")
  expect_top_and_first_miss(tab)
  tab.reload()
  expect_top_and_first_miss(tab)
  tab.click("Reports")
  tab.click("Unnamed assembler")
  expect_top_and_first_miss(tab)
}

test "the timeline marks each unit's start, and the products that were replaced there" {
  tab = report_of([
    :touch(:left, :cart), :touch(:left, :device), :next_unit, :touch(:left, :parts), :join,
  ])
  expect tab.texts(css(".starts li")) == ["Unit 1 +0:00", "Unit 2 +0:20"]
  expect tab.texts(css(".labels li"))[3..] == ["Device", "Parts tray"]
  expect attributes(tab, ".unit-start", ["x1", "x2"]) == ["50%", "50%"]
  expect attributes(tab, ".cleared", ["cx", "cy"]) == ["50%", "70%"]
  expect attributes(tab, ".span[y1='70%']", ["x1", "x2"]) == ["30%", "50%"]
}

test "the timeline shows on which sides it has more, and nothing if it all fits" {
  set_time_limit(120s)
  tab = report_of(List.filled(40, :touch(:left, :device)))
  tab.resize(390, 800)
  expect hints(tab) == ["later"]
  tab.type("Step", "15")
  expect hints(tab) == ["earlier", "later"]
  tab.type("Step", "39")
  expect hints(tab) == ["earlier"]
  tab.scroll_by(css(".scroller"), -2000.0, 0.0)
  expect hints(tab) == ["later"]
  tab.resize(1180, 820)
  expect hints(tab).is_empty()
}
