import test_tabs { css, open_tab, wait }

with test_tabs

test "the guide opens and closes" {
  tab = open_tab("/")
  tab.click("How precedent works here")
  expect tab.is_visible("Cases fall point by point.")
  expect tab.is_visible("Mark what she needs to win.")
  tab.click("Got it")
  expect not tab.is_visible("Cases fall point by point.")
}

test "the guide opens at its beginning, though it's longer than a phone's screen" {
  tab = open_tab("/")
  tab.resize(390, 740)
  tab.click("How precedent works here")
  wait(1s)
  expect tab.bounding_box(css(".guide h2")).y > 0.0 and tab.bounding_box("Got it").y > 740.0
}
