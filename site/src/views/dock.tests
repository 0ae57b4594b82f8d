import test_tabs { css, open_tab }

with test_tabs

test "the dock doesn't cover the slider when she tabs to it" {
  tab = open_tab("/")
  tab.resize(390, 740)
  tab.focus("Date")
  for _ in 0..30 {
    if not tab.is_focused("Move through time") { tab.press("tab") }
  }

  expect tab.is_focused("Move through time")
  expect not tab.bounding_box("Move through time").overlaps(tab.bounding_box(css(".dock")))
}
