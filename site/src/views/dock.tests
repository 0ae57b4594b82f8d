import test_tabs { css, open_tab }

with test_tabs

test "the dock doesn't cover the slider when she tabs to it" {
  tab = open_tab("/")
  tab.resize(390, 740)
  tab.focus("Date")
  for _ in 0..30 {
    if not tab.is_focused("Move through time") { tab.press("tab") }
  }

  expect tab.is_focused("Move through time")
  expect not tab.bounding_box("Move through time").overlaps(tab.bounding_box(css(".dock")))
}

// The dock is at its tallest on the smallest phone.
test "nothing that she tabs to on the way to the dock is under it" {
  set_time_limit(2m)
  (width, height) = each((320, 568), (1024, 640))
  tab = open_tab("/?issue=eviction&favorable=true")
  tab.resize(width, height)
  tab.focus("Argue in the Supreme Court")
  for _ in 0..100 {
    tab.press("tab")
    if tab.is_focused(css(".dock")) { break }
    expect not tab.bounding_box(css(":focus")).overlaps(tab.bounding_box(css(".dock")))
  }

  expect tab.is_focused(css(".dock"))
}
