import test_tabs { css, open_tab }

test "the bench shows everything in the starting rules" with test_tabs {
  tab = open_tab("/")
  expect tab.count(css(".thing")) == 16
  expect tab.texts(css(".thing[data-role=change_after]")) == ["Waste bin", "Face"]
  expect tab.texts(css(".thing[data-role=product]")) == ["Device", "Parts tray", "Pouch"]
}
