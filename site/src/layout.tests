import test_tabs { css, open_tab }
import ./steps { left }

with test_tabs

test "every screen fits a phone and a tablet, and the pad needs no scrolling" {
  set_time_limit(120s)
  (width, height) = each((360, 740), (1024, 700))
  tab = open_tab("/")
  tab.resize(width, height)
  left(tab, ["Face", "Device"])
  expect not tab.overflows_horizontally(css("html"))
  expect not tab.overflows_horizontally(css(".glove[data-load] .pick"))
  controls = tab.bounding_box(css(".gloves"))
  expect controls.y + controls.height <= F64(height)

  for link in ["Finish and see the report", "Reports", "Site rules"] {
    tab.click(link)
    expect not tab.overflows_horizontally(css("html"))
  }
}
