import test_tabs { BrowserTab, css, open_blank_tab, open_tab, wait }
import ../testing/page { add_by_hand, cover_lines, fits_window, is_on_screen, listed, memo, parties, progress, save_shortlist }

with test_tabs

test "she lists three cases, and is told when there's no room for a fourth" {
  tab = open_tab("/")
  expect progress(tab) == "0 of 3 in support" and tab.count(css(".vacancy")) == 3
  add_by_hand(tab, [
    "Marsh v Tolliver",
    "Castellan Rents v Moss",
    "Yilmaz v Ashby",
    "Quayle v Lindqvist",
  ])
  expect tab.is_visible("Your shortlist has its three cases. Remove one to make room.")
  expect listed(tab) == "Marsh Castellan Yilmaz"
  expect progress(tab) == "3 of 3 in support"
  expect tab.texts(css(".worth"))
    == ["Binding on damp", "Binding on withholding", "Persuasive on notice and damp"]
  expect tab.texts(css(".caution"))
    == ["Don’t cite it on spending, where it has fallen.", "It’s against her on spending."]

  tab.click("Remove Marsh v Tolliver")
  tab.click("Shortlist Yilmaz v Ashby")
  expect listed(tab) == "Castellan"
}

test "only a case with a standing point for her can be listed" {
  tab = open_tab("/")
  expect parties(tab, ".case:has(.toggle) h3")
    == "Okafor Castellan Marsh Harlow Adeyemi Yilmaz Quayle"
}

test "each issue keeps its own list, in her order, after a reload and in another tab" {
  (tab, other) = (open_tab("/"), open_tab("/"))
  tab.click("Suggest cases")
  expect listed(tab) == "Okafor Marsh Harlow"
  tab.type("Issue", "a deposit that was kept")
  expect listed(tab) == ""
  other.click("Remove Marsh v Tolliver")
  tab.click("Suggest cases")
  tab.reload()
  expect listed(tab) == "Varga Abara Delacroix"
  tab.type("Issue", "rent withheld over disrepair")
  expect listed(tab) == "Okafor Harlow" and listed(other) == "Okafor Harlow"
}

test "a case can be dragged to another place" {
  tab = open_tab("/")
  tab.click("Suggest cases")
  tab.drag(
    css(".worth", text: "Binding on notice"),
    css(".caution", text: "Don’t cite it on notice, where it has fallen."),
  )
  expect listed(tab) == "Marsh Harlow Okafor"
}

test "a dragged order outlasts a reload, and is the order of a point's line and of the memo" {
  tab = open_tab("/")
  tab.click("She needs this: withholding")
  tab.click("Shortlist Harlow v Brandt Estates")
  tab.click("Shortlist Castellan Rents v Moss")
  tab.drag(
    css(".caution", text: "Don’t cite it on notice, where it has fallen."),
    css(".caution", text: "It’s against her on spending."),
  )
  tab.reload()
  line = "Withholding: Castellan (binding), Harlow (binding)"
  expect cover_lines(tab) == [line]
  expect memo(tab)
      .lines()
      .filter(it => ["Withholding:", "1. ", "2. "].any(start => it.starts_with(start)))
    == [line, "1. Castellan Rents v Moss [2017] NCA", "2. Harlow v Brandt Estates [1989] NCA"]
}

test "a tab that missed another's additions can't list a fourth case, or one twice" {
  (saved, clicked, expected) = each(
    (["marsh", "harlow", "okafor"], "Yilmaz v Ashby", "Marsh Harlow Okafor"),
    (["marsh", "harlow"], "Marsh v Tolliver", "Marsh Harlow"),
    (["marsh", "harlow"], "Yilmaz v Ashby", "Marsh Harlow Yilmaz"),
  )
  tab = open_tab("/")
  save_shortlist(tab, :repairs, saved.map(id => Text(id)), is_heard: false)
  expect listed(tab) == ""
  tab.click("Shortlist {clicked}")
  expect listed(tab) == expected
  expect listed(open_tab("/")) == expected
}

test "a saved list that breaks the rules isn't shown, and she can start another" {
  tab = open_blank_tab()
  broken: List<Text> = each(["marsh", "marsh"], ["marsh", "harlow", "okafor", "yilmaz"])
  save_shortlist(tab, :repairs, broken)
  tab.visit("/")
  expect listed(tab) == "" and progress(tab) == "0 of 3 in support"
  tab.click("Shortlist Quayle v Lindqvist")
  expect listed(tab) == "Quayle"
}

test "saved text that's cut short leaves every place empty, and she can start again" {
  tab = open_blank_tab()
  tab.store(:local, "shortlists", `{"by_issue":[["repairs",{"ids":["marsh"`)
  tab.visit("/")
  expect tab.count(css(".vacancy")) == 3 and progress(tab) == "0 of 3 in support"
  tab.click("Shortlist Quayle v Lindqvist")
  tab.reload()
  expect listed(tab) == "Quayle"
}

test "a damaged list for one issue doesn't cost her another's" {
  tab = open_blank_tab()
  tab.store(
    :local,
    "shortlists",
    `{"by_issue": [["repairs", {"ids": ["marsh", "marsh"]}], ["deposit", {"ids": ["varga"]}]]}`,
  )
  tab.visit("/?issue=deposit")
  expect listed(tab) == "Varga"
  tab.click("Shortlist Abara v Finch")
  tab.reload()
  expect listed(tab) == "Varga Abara"
}

test "on a laptop, the case against her stays in view by a full shortlist as she scrolls" {
  // In Fenwick, each of the three has a warning that a binding case overrides it.
  tab = open_tab(each("/", "/?court=fenwick&date=2018-01-01"))
  tab.resize(1280, 680)
  add_by_hand(tab, ["Marsh v Tolliver", "Harlow v Brandt Estates", "Castellan Rents v Moss"])
  tab.hover(css("[data-case=dunmore] h3"))
  expect tab.bounding_box(css(".map")).y < -100.0
  for selector in [".progress", ".against h3", ".against footer b"] {
    expect is_on_screen(tab, selector, 1280, 680)
  }

  expect not tab.bounding_box(css(".against h3"))
    .overlaps(tab.bounding_box(css(".against footer b")))
}

// Each issue has a list with many warnings. On evictions, the case against her has two rulings.
test "no shortlist pushes the case against her out of a laptop's window, at the top or the foot" {
  set_time_limit(3m)
  (width, height) = each((1120, 560), (1366, 680))
  (issue, question, ids) = each(
    (topics.Issue.repairs, "court=fenwick&date=2018-01-01", ["marsh", "harlow", "castellan"]),
    (topics.Issue.deposit, "facts=cleaning_clause", ["brightwater", "ferris", "delacroix"]),
    (topics.Issue.eviction, "date=2017-01-01", ["sable", "redfern", "haddad"]),
  )
  needs = each("", issue.points().map(point => point.name).join("."))
  tab = open_tab("/?issue={issue.name}&{question}&needs={needs}")
  tab.resize(width, height)
  save_shortlist(tab, issue, ids.map(id => Text(id)))
  expect tab.count(css(".pick")) == 3 and tab.bounding_box(css(".masthead")).y == 0.0
  expect tab.count(css(".needs li")) == if needs.is_empty() { 0 } else { 4 }
  expect out_of_view(tab, width, height) == []

  // She can still reach the last warning, and the last of the cases against her.
  tab.scroll_by(css(".picks"), 0, 1000)
  wait(1s)
  expect is_within(tab, "li:last-child .pick p:last-child", ".picks")
  tab.focus(css(".against li:last-child button"))
  expect is_within(tab, ".against li:last-child", ".against")
  expect out_of_view(tab, width, height) == []

  tab.scroll_by(css("h1"), 0, 10000)
  wait(1s)
  expect tab.bounding_box(css(".page")).y + tab.bounding_box(css(".page")).height < F64(height + 1)
  expect out_of_view(tab, width, height) == []
}

test "a note on the case against her leaves room for its ruling, and for a list that's stuck" {
  tab = open_tab("/?issue=eviction&court=fenwick&needs=motive.protection.sale&facts=sale_planned")
  tab.resize(1120, 560)
  tab.click("Suggest cases")
  expect tab.count(css(".shortfall")) == 1 and out_of_view(tab, 1120, 560) == []
  expect is_within(tab, ".against .aside", ".against")
  expect not tab.bounding_box(css(".against .rule"))
    .overlaps(tab.bounding_box(css(".against footer b")))
}

test "paper that's as wide as a laptop has all of both panels, since it can't scroll" {
  tab = open_tab("/?court=fenwick&date=2018-01-01&needs=withholding.notice.damp.spending")
  tab.resize(1280, 560)
  save_shortlist(tab, :repairs, ["marsh", "harlow", "castellan"])
  tab.set_printing(true)
  expect is_within(tab, "li:last-child .pick p:last-child", ".picks")
  expect is_within(tab, ".against li:last-child", ".against")
  expect is_within(tab, ".against", ".brief")
}

test "a long memo's buttons are in view on the screen, and paper has only its text" {
  (width, height) = each((360, 640), (1280, 720))
  tab = open_tab("/?needs=withholding.notice.damp.spending")
  tab.resize(width, height)
  tab.click("Suggest cases")
  tab.click("Write memo")
  wait(1s)
  expect is_on_screen(tab, ".memo footer", width, height) and tab.is_visible("Copy")

  tab.set_printing(true)
  expect tab.is_visible(css(".memo pre")) and tab.texts(css("button, h1")) == []
}

// Lists the parts that should always show, but are off the screen, cut off or covered.
fn out_of_view(tab: BrowserTab, width: Int, height: Int) -> List<Text> {
  var missing = List<Text>(), floor = 0.0
  for (selector, panel) in [
    (".progress", ".shortlist"),
    (".shortlist footer", ".shortlist"),
    (".against h3", ".against"),
    (".against footer b", ".against"),
  ] {
    box = tab.bounding_box(css(selector))
    if not (fits_window(box, width, height)
        and floor <= box.y
        and is_within(tab, selector, panel)
        and is_within(tab, selector, ".brief")) {
      missing.push(selector)
    }

    floor = box.y + box.height
  }

  missing
}

fn is_within(tab: BrowserTab, selector: Str, frame: Str) -> Bool {
  (inner, outer) = (tab.bounding_box(css(selector)), tab.bounding_box(css(frame)))
  outer.y <= inner.y and inner.y + inner.height <= outer.y + outer.height
}
