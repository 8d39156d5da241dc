import test_tabs { BoundingBox, BrowserTab, css, open_tab }
import ./steps { left }

with test_tabs

test "every screen fits a phone and a tablet, and the pad needs no scrolling" {
  set_time_limit(120s)
  (width, height) = each((360, 740), (1024, 700))
  tab = open_tab("/")
  tab.resize(width, height)
  left(tab, ["Face", "Device"])
  expect not tab.overflows_horizontally(css("html"))
  expect not tab.overflows_horizontally(css(".glove[data-load] .pick"))
  controls = tab.bounding_box(css(".gloves"))
  expect controls.y + controls.height <= F64(height)

  for link in ["Finish and see the report", "Reports", "Site rules"] {
    tab.click(link)
    expect not tab.overflows_horizontally(css("html"))
  }
}

// A browser rounds a box's edges, so this allows half a pixel.
fn is_inside(inner: BoundingBox, outer: BoundingBox) -> Bool {
  inner.x >= outer.x - 0.5
    and inner.y >= outer.y - 0.5
    and inner.x + inner.width <= outer.x + outer.width + 0.5
    and inner.y + inner.height <= outer.y + outer.height + 0.5
}

// No label is cut short, leaves its frame or covers another, and the page doesn't scroll sideways.
fn expect_readable(tab: BrowserTab, labels: Str, frame: Str) {
  expect not tab.overflows_horizontally(css(labels))
  expect not tab.overflows_horizontally(css("html"))
  (boxes, outer) = (tab.bounding_boxes(css(labels)), tab.bounding_box(css(frame)))
  for index, box in boxes {
    expect is_inside(box, outer)
    for other in boxes[..index] { expect not box.overlaps(other) }
  }
}

test "long names can be read in full on both benches and in the timeline" {
  set_time_limit(120s)
  (width, height) = each((390, 800), (820, 1180), (1180, 820))
  old_names = ["Driver", "Cutters", "Parts tray", "Adhesive"]
  names = [
    "Torque driver, 2 Nm",
    "Torque driver, 5 Nm",
    "Catheter hub, incoming",
    "CyanoacrylateDispenser12",
  ]
  tab = open_tab("/?screen=rules")
  tab.resize(width, height)
  for index, name in names {
    tab.click(old_names[index])
    tab.type("Name", name)
    tab.click("Save")
  }

  tab.click("Observe")
  left(tab, ["Cart"])
  left(tab, names)
  expect names.all(name => tab.texts(css(".name")).has(name))
  expect_readable(tab, ".name", ".scene")

  tab.click("Finish and see the report")
  expect names.all(name => tab.texts(css(".name")).has(name))
  expect_readable(tab, ".name", ".scene")
  expect names.all(name => tab.texts(css(".labels li")).has(name))
  expect_readable(tab, ".labels li", ".timeline")
}
