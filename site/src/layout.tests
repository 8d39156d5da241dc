// What has to fit on each size of screen, and on paper.
import json
import test_tabs { BoundingBox, BrowserTab, css, open_tab }
import ./rules/acts { Act }
import ./rules/site_rules { SiteRules, Spot, Thing, longest_name }
import ./helpers { add_before, figures, hints, left, pad_with, report_address, report_of }

with test_tabs

test "every screen fits a phone and a tablet, and the pad needs no scrolling" {
  set_time_limit(120s)
  (width, height) = each((360, 740), (1024, 700))
  tab = open_tab("/")
  tab.resize(width, height)
  left(tab, ["Face", "Device"])
  expect not tab.overflows_horizontally(css("html"))
  expect not tab.overflows_horizontally(css(".glove[data-load] .pick"))
  for controls in tab.bounding_boxes(css(".gloves, .unit-bar")) {
    expect controls.y + controls.height <= F64(height)
  }

  for link in ["Finish and see the report", "Reports", "Site rules"] {
    tab.click(link)
    expect not tab.overflows_horizontally(css("html"))
  }
}

// A browser rounds a box's edges, so this allows half a pixel.
fn is_inside(inner: BoundingBox, outer: BoundingBox) -> Bool {
  inner.x >= outer.x - 0.5
    and inner.y >= outer.y - 0.5
    and inner.x + inner.width <= outer.x + outer.width + 0.5
    and inner.y + inner.height <= outer.y + outer.height + 0.5
}

// No label is cut short, leaves its frame or covers another, and the page doesn't scroll sideways.
fn expect_readable(tab: BrowserTab, labels: Str, frame: Str) {
  expect not tab.overflows_horizontally(css(labels))
  expect not tab.overflows_horizontally(css("html"))
  (boxes, outer) = (tab.bounding_boxes(css(labels)), tab.bounding_box(css(frame)))
  for index, box in boxes {
    expect is_inside(box, outer)
    for other in boxes[..index] { expect not box.overlaps(other) }
  }
}

test "long names can be read in full on both benches and in the timeline" {
  set_time_limit(120s)
  (width, height) = each((390, 800), (820, 1180), (1180, 820))
  old_names = ["Driver", "Cutters", "Parts tray", "Adhesive"]
  names = [
    "Torque driver, 2 Nm",
    "Torque driver, 5 Nm",
    "Catheter hub, incoming",
    "CyanoacrylateDispenser12",
  ]
  tab = open_tab("/?screen=rules")
  tab.resize(width, height)
  for index, name in names {
    tab.click(old_names[index])
    tab.type("Name", name)
    tab.click("Save")
  }

  tab.click("Observe")
  left(tab, ["Cart"])
  left(tab, names)
  expect names.all(name => tab.texts(css(".name")).has(name))
  expect_readable(tab, ".name", ".scene")

  tab.click("Finish and see the report")
  expect names.all(name => tab.texts(css(".name")).has(name))
  expect_readable(tab, ".name", ".scene")
  expect names.all(name => tab.texts(css(".labels li")).has(name))
  expect_readable(tab, ".labels li", ".timeline")
}

// Each thing is named by repeating a pattern, with a last letter that tells it from the others.
fn rules_with_longest_names(pattern: Str) -> SiteRules {
  var rules = SiteRules()
  for index, spot in Spot.all {
    var name = ""
    for char in pattern.repeat(longest_name).chars {
      if name.utf16_size() < longest_name - 1 { name.push_char(char) }
    }

    rules.set(spot, Thing { ..rules.thing(spot), name: "{name}{Char(u8(65 + index))}" })
  }

  rules
}

// Each name is on its own thing's button, and neither it nor a hand's marker covers another.
fn expect_readable_bench(tab: BrowserTab) {
  expect_readable(tab, ".name, .hand", ".scene")
  (names, things) = (tab.bounding_boxes(css(".name")), tab.bounding_boxes(css(".thing")))
  expect names.size == Spot.all.size
  for index, name in names { expect is_inside(name, things[index]) }
}

test "the longest names fit everywhere at once, and leave the gloves on the screen" {
  set_time_limit(120s)

  // These are wide letters with no space to break at, words that leave lines short, and Chinese.
  rules = rules_with_longest_names(each("W", "W WWWWWW ", "W WWWWWWW ", "滅"))
  touches = Spot.all.map(spot => Act.touch(:left, spot))
  acts = touches + [Act.touch(:left, :cart), Act.touch(:right, :gown)]
  tab = pad_with(acts, rules: rules, apart: 0s)
  tab.set_reduced_motion(true)
  tab.store(:local, "site-rules", json.encode(rules))
  for (width, height) in [(360, 740), (390, 800), (820, 1180), (1024, 700), (1180, 820)] {
    tab.resize(width, height)
    tab.visit("/")

    // With no hand chosen, this puts the name in the prompt too.
    tab.click(css(".at-device"))
    expect_readable_bench(tab)
    window = BoundingBox { x: 0.0, y: 0.0, width: F64(width), height: F64(height) }
    (bench, gloves) = (tab.bounding_box(css(".scene")), tab.bounding_box(css(".gloves")))
    expect is_inside(bench, window) and is_inside(gloves, window) and not gloves.overlaps(bench)
    expect not gloves.overlaps(tab.bounding_box(css("nav")))
    next = tab.bounding_box("Next unit")
    expect is_inside(next, window) and not next.overlaps(tab.bounding_box(css("nav")))

    tab.visit("/?screen=rules")
    expect_readable_bench(tab)

    tab.visit(report_address)
    expect_readable_bench(tab)
    expect_readable(tab, ".labels li", ".timeline")
    lanes = tab.bounding_boxes(css(".lane"))
    for index, label in tab.bounding_boxes(css(".labels li")) {
      expect (middle(label) - middle(lanes[index])).abs() <= 1.0
    }
  }
}

fn middle(box: BoundingBox) -> F64 { box.y + box.height / 2.0 }

test "a far longer name that was saved before the limit doesn't push the others off the bench" {
  tab = open_tab("/")
  tab.resize(390, 800)
  rules = json.encode(SiteRules()).replace(`"Cart"`, "\"{"x".repeat(1000)}\"")
  tab.store(:local, "site-rules", rules)
  tab.click("Left glove")
  tab.click(css(".at-cart"))
  bench = tab.bounding_box(css(".scene"))
  expect tab.bounding_boxes(css(".name")).all(name => is_inside(name, bench))
  tab.click("Finish and see the report")
  expect tab.bounding_box(css(".labels")).height == 3.0 * 26.0
}

fn two_hundred_units() -> List<Act> {
  var acts = List<Act>()
  for unit in 1..=200 {
    if unit > 1 { acts.push(:next_unit) }
    if unit == 3 { acts.push(:touch(:right, :cart)) }
    if unit == 7 { acts.push(:touch(:right, :phone)) }
    acts.extend([:touch(:right, :driver), :touch(:right, :device)])
    if unit == 4 { acts.extend([:renew(:driver), :clean(:right)]) }
  }

  acts
}

test "a report of 200 units fits each screen, and prints whole, with a long serial in full" {
  set_time_limit(120s)
  tab = report_of(two_hundred_units())
  expect figures(tab)[2] == "2"
  expect tab.texts(css(".holds")) == ["Hold 196 of 200 units: 3, 4, and 7 to 200."]
  serial = "W".repeat(40)
  tab.type("Serial of unit 7", serial)
  tab.type("Step", "299")
  expect tab.has_text(css(".caption"), "Step 300 of")

  // The field is as large as the copy of its text that's under it.
  words = css(".units tr:nth-child(7) .serial span")
  for (width, height) in [(390, 800), (820, 1180), (1180, 820)] {
    tab.resize(width, height)
    field = tab.bounding_box("Serial of unit 7")
    expect field.height > 40.0 and is_inside(field, tab.bounding_box(css(".units")))
    expect not tab.overflows_horizontally(css(".units, .units td, .units textarea, html"))
    expect hints(tab) == ["earlier", "later"]
  }

  tab.resize(680, 1000)
  tab.set_printing(true)
  expect tab.texts(words) == [serial] and not tab.overflows_horizontally(words)
  (rows, sheet) = (tab.bounding_boxes(css(".units tbody tr")), tab.bounding_box(css("main")))
  expect rows.size == 200 and rows.all(row => is_inside(row, sheet))
  expect is_inside(rows[199], tab.bounding_box(css(".units"))) and rows[199].height < 60.0
}

test "each unit's label is at its line and covers no other, however short the units are" {
  set_time_limit(120s)
  short: List<Act> = [:next_unit, :next_unit, :next_unit, :touch(:left, :device), :next_unit]
  tab = report_of(short + List.filled(40, Act.touch(:left, :device)) + short + short)
  for (width, is_printing) in [(390, false), (1180, false), (680, true)] {
    tab.resize(width, 800)
    tab.set_printing(is_printing)
    expect_readable(tab, ".starts li", ".chart")
    labels = tab.bounding_boxes(css(".starts li"))
    for index, line in tab.bounding_boxes(css(".unit-start")) {
      expect (labels[index + 1].x - line.x).abs() <= 1.5
    }
  }
}

// The whole pad is in the window, with its notice, and the nav covers none of it.
fn expect_waiting_in_view(tab: BrowserTab, width: Int, height: Int) {
  window = BoundingBox { x: 0.0, y: 0.0, width: F64(width), height: F64(height) }
  nav = tab.bounding_box(css("nav"))
  for target in [css(".scene"), css(".gloves"), css(".adding p"), "Cancel", "Undo", "Next unit"] {
    box = tab.bounding_box(target)
    expect is_inside(box, window) and not box.overlaps(nav)
  }
}

test "on a phone, adding before a step far down the log brings the bench into view" {
  set_time_limit(120s)
  tab = pad_with([Act.touch(:left, :cart)] + List.filled(199, Act.touch(:right, :device)))
  tab.resize(390, 800)
  tab.click("Show earlier steps")
  expect tab.bounding_box(css(".scene")).y < 0.0
  add_before(tab, 150)
  expect_waiting_in_view(tab, 390, 800)

  tab.click("Gloves touch")
  expect tab.texts(css(`.step:has([aria-label="Correct step 150"]) :is(.time, .act)`))
    == ["+24:50", "Gloves touched each other"]
  expect tab.texts(css(`.step:has([aria-label="Correct step 151"]) .verdict`))
    == ["Miss 1: not cleaned first"]
  tab.click("Finish and see the report")
  expect figures(tab) == ["1", "0", "1"] and tab.has_text(css("hgroup"), " 201 steps in 33:10")
  expect tab.has_text(css(".concern"), " 50 later touches")
}

test "the notice has room for the longest name, and moves no button below the bench" {
  set_time_limit(120s)
  tab = pad_with([:touch(:right, :device)], rules: rules_with_longest_names("W"))
  tab.set_reduced_motion(true)
  for (width, height) in [(360, 740), (390, 900), (700, 800), (820, 1180), (1024, 700)] {
    tab.resize(width, height)
    add_before(tab, 1)
    expect_waiting_in_view(tab, width, height)
    expect_readable(tab, ".adding > *", ".adding")
    gloves = tab.bounding_box(css(".gloves"))
    tab.click("Cancel")
    expect tab.bounding_box(css(".gloves")) == gloves
  }
}

test "the Clean and Change buttons have room on each side of their icon and word" {
  tab = open_tab("/")
  for (width, height) in [(360, 740), (390, 800), (1024, 700)] {
    tab.resize(width, height)
    buttons = tab.bounding_boxes(css(".glove > :not(.pick)"))
    parts = tab.bounding_boxes(css(".glove > :not(.pick) > *"))
    expect buttons.size == 4 and parts.size == 8
    for index, part in parts {
      button = buttons[index / 2]
      expect is_inside(part, BoundingBox {
        ..button,
        x: button.x + 8.0,
        width: button.width - 16.0,
      })
    }
  }
}

test "a unit is headed with the word Unit just where its row is a card" {
  tab = report_of([:next_unit, :next_unit])
  for (width, is_card) in [(390, true), (768, true), (769, false), (1180, false)] {
    tab.resize(width, 800)
    cells = tab.bounding_boxes(css(".units td"))
    expect (cells[2].y > cells[0].y) == is_card
    expect tab.texts(css(".units td:first-child")).join(", ")
      == if is_card { "Unit 1, Unit 2, Unit 3" } else { "1, 2, 3" }
  }
}
