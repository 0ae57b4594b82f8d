import test_tabs { BrowserTab, css, open_tab, wait }
import ../testing/page { add_by_hand, fits_window, is_on_screen, save_shortlist }

with test_tabs

test "on a phone everything fits, and the case against her stays on the screen" {
  tab = open_tab("/?favorable=true&date=2008-01-01")
  tab.resize(360, 740)
  tab.click("Shortlist Marsh v Tolliver")
  tab.click("Shortlist Ibsen v Calloway")
  tab.click("Skip to latest")
  expect not tab.overflows_horizontally(css("html"))
  expect tab.texts(css(".dock span")) == [
    "Shortlist 1 of 3 in support",
    "Strongest against: Greyfriars 2 binding cases go the other way",
  ]
  expect is_on_screen(tab, ".dock", 360, 740) and tab.bounding_box(css(".dock")).y > 0.0
  tab.click(css(".dock"))
  wait(1s)
  expect 0.0 < tab.bounding_box(css(".against h3")).y < 740.0
}

test "the dock doesn't cover the slider when she tabs to it" {
  tab = open_tab("/")
  tab.resize(390, 740)
  tab.focus("Date")
  for _ in 0..30 {
    if not tab.is_focused("Move through time") { tab.press("tab") }
  }

  expect tab.is_focused("Move through time")
  expect not tab.bounding_box("Move through time").overlaps(tab.bounding_box(css(".dock")))
}

// The dock is at its tallest on the smallest phone, and when the strongest case has a note.
test "nothing that she tabs to on the way to the dock is under it" {
  set_time_limit(3m)
  (width, height) = each((320, 568), (1024, 640))
  tab = open_tab("/?issue=eviction&favorable=true&needs={each("", "sale")}")
  tab.resize(width, height)
  tab.focus("Argue in the Supreme Court")
  for _ in 0..100 {
    tab.press("tab")
    if tab.is_focused(css(".dock")) { break }
    expect not tab.bounding_box(css(":focus")).overlaps(tab.bounding_box(css(".dock")))
  }

  expect tab.is_focused(css(".dock"))
}

test "nor is anything in the shortlist or the case against her, while the dock stays over them" {
  tab = open_tab("/?issue=eviction&needs={each("", "sale")}")
  tab.resize(320, 568)
  save_shortlist(tab, :eviction, ["sable", "redfern", "haddad"])
  tab.focus(css(".dock"))
  last = css(".against li:last-child button")
  for _ in 0..30 {
    tab.press("tab")
    expect not tab.bounding_box(css(":focus")).overlaps(tab.bounding_box(css(".dock")))
    if tab.is_focused(last) { break }
  }

  expect tab.is_focused(last)
}

test "with no marks, the dock stays over the shortlist, and covers nothing at the end of the page" {
  tab = open_tab("/")
  tab.resize(390, 667)
  add_by_hand(tab, ["Harlow v Brandt Estates", "Castellan Rents v Moss", "Marsh v Tolliver"])
  tab.click(css(".dock"))
  wait(1s)
  expect is_on_screen(tab, ".progress", 390, 667) and is_on_screen(tab, ".against h3", 390, 667)

  heading = css("#shortlist-heading")
  tab.scroll_by(css(".dock"), 0.0, tab.bounding_box(heading).y - 320.0)
  wait(1s)
  expect 310.0 < tab.bounding_box(heading).y < 330.0
  expect tab.texts(css(".dock .versus"))
    == ["Strongest against: Greyfriars 2 binding cases go the other way"]
  expect is_on_screen(tab, ".dock", 390, 667) and tab.bounding_box(css(".dock")).y > 567.0

  tab.scroll_by(heading, 0, 10000)
  wait(1s)
  brief = tab.bounding_box(css(".brief"))
  expect is_on_screen(tab, ".dock", 390, 667)
  expect brief.y + brief.height <= tab.bounding_box(css(".dock")).y
}

test "with all four points marked, the case against her stays on a phone's screen throughout" {
  set_time_limit(2m)
  (width, height) = each((320, 568), (390, 740))
  tab = open_tab("/?court=fenwick&date=2018-01-01&needs=withholding.notice.damp.spending")
  tab.resize(width, height)
  save_shortlist(tab, :repairs, ["marsh", "harlow", "castellan"])
  expect not tab.overflows_horizontally(css("html"))
  expect not tab.overflows_horizontally(css(".answers"))
  expect tab.texts(css(".dock .versus"))
    == ["Strongest against: Greyfriars 3 binding cases go the other way"]
  expect is_on_screen(tab, ".dock", width, height)

  // The shortlist is now all that the screen has room for.
  tab.click(css(".dock"))
  wait(1s)
  expect tab.bounding_box(css(".against footer b")).y > F64(height)
  for selector in [".progress", ".needs", ".dock"] {
    expect is_on_screen(tab, selector, width, height)
  }

  // At the foot of the page, the dock covers none of the cases against her.
  tab.scroll_by(css(".needs"), 0, 10000)
  wait(1s)
  expect is_on_screen(tab, ".dock", width, height) and is_on_screen(tab, ".against", width, height)
  expect not tab.bounding_box(css(".against")).overlaps(tab.bounding_box(css(".dock")))
}

test "the message about a full shortlist leaves the case against her to be read" {
  (width, height) = each((390, 667), (360, 640))
  tab = open_tab("/")
  tab.resize(width, height)
  tab.click("Suggest cases")
  tab.click("Shortlist Adeyemi v Longacre")
  wait(1s)
  expect tab.is_visible("Your shortlist has its three cases. Remove one to make room.")
  expect tab.texts(css(".dock .versus"))
    == ["Strongest against: Greyfriars 2 binding cases go the other way"]
  expect is_on_screen(tab, ".toast", width, height) and is_on_screen(tab, ".dock", width, height)
  expect not tab.bounding_box(css(".toast")).overlaps(tab.bounding_box(css(".dock")))
}

// The last three are Stet's own notices, and not toasts.
type Message =
  | list_full
  | list_full_thrice
  | citation_copied
  | memo_copied
  | not_saved
  | not_saved_under_memo
  | bad_date

fn provoke(tab: BrowserTab, message: Message) {
  match message {
    :list_full => tab.click("Shortlist Eastlake v Brannigan")
    :list_full_thrice => for _ in 0..3 { tab.click("Shortlist Eastlake v Brannigan") }
    :citation_copied => {
      tab.click(css(".against h3 button"))
      tab.click("Copy citation")
    }
    :memo_copied => for label in ["Write memo", "Copy"] { tab.click(label) }
    :not_saved => {
      tab.set_storage_full(true)
      tab.click("Remove Haddad v Pryce")
    }
    :not_saved_under_memo => {
      provoke(tab, :not_saved)
      tab.click("Write memo")
    }
    :bad_date => {
      tab.press_in("Date", "backspace")
      tab.focus("Issue")
    }
  }
}

test "every message is on the screen, and clear of the dock and of the memo's buttons" {
  set_time_limit(3m)
  (width, height) = each((320, 568), (360, 640), (1100, 600))
  tab = open_tab("/?issue=eviction&needs=sale")
  tab.resize(width, height)
  save_shortlist(tab, :eviction, ["sable", "redfern", "haddad"])
  provoke(tab, each(Message.all))
  wait(1s)
  for message in tab.bounding_boxes(css(".toast, #notices")) {
    expect fits_window(message, width, height)
    for kept in tab.bounding_boxes(css(".dock, .memo footer")) { expect not message.overlaps(kept) }
  }
}
