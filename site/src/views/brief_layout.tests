// On a laptop and on paper, the shortlist leaves room for the case against her.
import test_tabs { BrowserTab, css, open_tab, wait }
import ../law/topics { Issue }
import ../testing/page { add_by_hand, fits_window, is_on_screen, save_shortlist }

with test_tabs

test "on a laptop, the case against her stays in view by a full shortlist as she scrolls" {
  // In Fenwick, each of the three has a warning that a binding case overrides it.
  tab = open_tab(each("/", "/?court=fenwick&date=2018-01-01"))
  tab.resize(1280, 680)
  add_by_hand(tab, ["Marsh v Tolliver", "Harlow v Brandt Estates", "Castellan Rents v Moss"])
  tab.hover(css("[data-case=dunmore] h3"))
  expect tab.bounding_box(css(".map")).y < -100.0
  for selector in [".progress", ".against h3", ".against footer b"] {
    expect is_on_screen(tab, selector, 1280, 680)
  }

  expect not tab.bounding_box(css(".against h3"))
    .overlaps(tab.bounding_box(css(".against footer b")))
}

// Each issue has a list with many warnings. On evictions, the case against her has two rulings.
test "no shortlist pushes the case against her out of a laptop's window, at the top or the foot" {
  set_time_limit(3m)
  (width, height) = each((1120, 560), (1366, 680))
  (issue, question, ids) = each(
    (topics.Issue.repairs, "court=fenwick&date=2018-01-01", ["marsh", "harlow", "castellan"]),
    (topics.Issue.deposit, "facts=cleaning_clause", ["brightwater", "ferris", "delacroix"]),
    (topics.Issue.eviction, "date=2017-01-01", ["sable", "redfern", "haddad"]),
  )
  needs = each("", issue.points().map(point => point.name).join("."))
  tab = open_tab("/?issue={issue.name}&{question}&needs={needs}")
  tab.resize(width, height)
  save_shortlist(tab, issue, ids.map(id => Text(id)))
  expect tab.count(css(".pick")) == 3 and tab.bounding_box(css(".masthead")).y == 0.0
  expect tab.count(css(".needs li")) == if needs.is_empty() { 0 } else { 4 }
  expect out_of_view(tab, width, height) == []

  // She can still reach the last warning, and the last of the cases against her.
  tab.scroll_by(css(".picks"), 0, 1000)
  wait(1s)
  expect is_within(tab, "li:last-child .pick p:last-child", ".picks")
  tab.focus(css(".against li:last-child button"))
  expect is_within(tab, ".against li:last-child", ".against")
  expect out_of_view(tab, width, height) == []

  tab.scroll_by(css("h1"), 0, 10000)
  wait(1s)
  expect tab.bounding_box(css(".page")).y + tab.bounding_box(css(".page")).height < F64(height + 1)
  expect out_of_view(tab, width, height) == []
}

test "a note on the case against her leaves room for its ruling, and for a list that's stuck" {
  tab = open_tab("/?issue=eviction&court=fenwick&needs=motive.protection.sale&facts=sale_planned")
  tab.resize(1120, 560)
  tab.click("Suggest cases")
  expect tab.count(css(".shortfall")) == 1 and out_of_view(tab, 1120, 560) == []
  expect is_within(tab, ".against .aside", ".against")
  expect not tab.bounding_box(css(".against .rule"))
    .overlaps(tab.bounding_box(css(".against footer b")))
}

test "paper that's as wide as a laptop has all of both panels, since it can't scroll" {
  tab = open_tab("/?court=fenwick&date=2018-01-01&needs=withholding.notice.damp.spending")
  tab.resize(1280, 560)
  save_shortlist(tab, :repairs, ["marsh", "harlow", "castellan"])
  tab.set_printing(true)
  expect is_within(tab, "li:last-child .pick p:last-child", ".picks")
  expect is_within(tab, ".against li:last-child", ".against")
  expect is_within(tab, ".against", ".brief")
}

// Lists the parts that should always show, but are off the screen, cut off or covered.
fn out_of_view(tab: BrowserTab, width: Int, height: Int) -> List<Text> {
  var missing = List<Text>(), floor = 0.0
  for (selector, panel) in [
    (".progress", ".shortlist"),
    (".shortlist footer", ".shortlist"),
    (".against h3", ".against"),
    (".against footer b", ".against"),
  ] {
    box = tab.bounding_box(css(selector))
    if not (fits_window(box, width, height)
        and floor <= box.y
        and is_within(tab, selector, panel)
        and is_within(tab, selector, ".brief")) {
      missing.push(selector)
    }

    floor = box.y + box.height
  }

  missing
}

fn is_within(tab: BrowserTab, selector: Str, frame: Str) -> Bool {
  (inner, outer) = (tab.bounding_box(css(selector)), tab.bounding_box(css(frame)))
  outer.y <= inner.y and inner.y + inner.height <= outer.y + outer.height
}
